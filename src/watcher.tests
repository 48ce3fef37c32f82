// These tests leave the real main running on a simulated machine.
import server/scenarios {
  HostProcess, becomes_true, consistently, run_command, set_disk_fault, start_command, wait,
  write_file,
}
import ./samples { at }
import ./studio {
  bookings, delivered, first_set, in_studio, list, once, record_text, remove_folder, upload,
  watching,
}

with scenarios

fn while_watching(scene: fn(HostProcess)) {
  in_studio(() => {
    process = start_command(watching)
    wait(10s)
    scene(process)
    expect process.exit_code() is none
    process.signal(:term)
  })
}

test "a set is delivered soon after its last image has settled, and not before" {
  while_watching(_ => {
    upload("one", "d1@0 n2@1 b3@2")
    for pixels in ["", "A", "A3"] {
      write_file("in/one/IMG_3.JPG", pixels)
      expect consistently(4s, () => delivered().is_empty())
    }

    expect becomes_true(5s, () => delivered() == [first_set])
  })
}

test "an image waits for its record to settle too" {
  while_watching(process => {
    upload("one", "d1@0 n2@1 b3@2")
    for stops in ["0", "0.", "0.7"] {
      write_file("in/one/IMG_3.txt", record_text("a", 3, at(2), stops))
      wait(4s)
    }

    wait(5s)
    expect delivered() == [first_set] and process.stderr().lines().size == 1
  })
}

test "a calendar that's still being saved withdraws nothing" {
  while_watching(process => {
    upload("one", "d1@0 n2@1 b3@2")
    wait(10s)
    for editor in ["m", "ma", "may"] {
      write_file("bookings.csv", bookings.cut_text("maya").0 + editor)
      wait(3s)
    }

    write_file("bookings.csv", bookings)
    wait(10s)
    expect delivered() == [first_set] and process.stderr().lines().size == 1
  })
}

test "cards that are uploaded at the same time, one of them twice, give each set once" {
  while_watching(process => {
    _ = tasks.map_index(
      3,
      number => for word in ["b3@2", "d1@0", "n2@1"] {
        upload("card {number}", word, if number == 2 { "B" } else { "A" })
        wait(3s * (number + 1))
      },
    )
    wait(10s)
    expect delivered() == [first_set, "raj/fir/set-000002: B1 B2 B3"]
    expect process.stderr().lines().size == 2
  })
}

test "a faulty calendar is reported once and changes nothing, and a good one is followed" {
  while_watching(process => {
    write_file("bookings.csv", "")
    upload("one", "d1@0 n2@1 b3@2")
    wait(3m)
    problem = "using the last good calendar: the calendar is faulty: there's no booking column"
    expect delivered() == [first_set] and list("problems") == [problem]
    expect process.stderr().count("{problem}\n") == 1

    write_file("bookings.csv", bookings.replace("maya", "raj"))
    expect becomes_true(10s, () => delivered() == ["raj/elm/set-000002: A1 A2 A3"])
    expect becomes_true(1s, () => list("problems").is_empty())
  })
}

test "it carries on after the inbox has been removed and made again" {
  while_watching(_ => {
    remove_folder("in")
    wait(5s)
    upload("one", "d1@0 n2@1 b3@2")
    expect becomes_true(10s, () => delivered() == [first_set])
  })
}

test "it catches up by itself once a full disk has room" {
  while_watching(process => {
    upload("one", "d1@0 n2@1 b3@2")
    set_disk_fault(:full)
    wait(20s)
    expect delivered().is_empty() and process.stderr().contains("will try again")
    set_disk_fault(:ok)
    expect becomes_true(70s, () => delivered() == [first_set])
  })
}

test "a second watcher is refused" {
  while_watching(_ => {
    second = run_command(once)
    expect second.exit_code == 2
    expect second.stderr == "exposures: another watcher is using the output folder\n"
  })
}
