// Tests that problems.txt can be relied on when the inbox is cleared, whatever has failed.
import server/scenarios {
  becomes_true, consistently, main_host, power_loss, remove_file, run_command, start_command, wait,
  write_file,
}
import ./studio {
  bookings, delivered, files_below, in_studio, list, named, once, run_once, upload, watching,
}

with scenarios

fn limit_files_to(bytes: Int) {
  main_host().edit_disk(disk => { disk.max_file_size = bytes })
}

test "with no room for the state, problems.txt gives the failure and names the new uploads" {
  in_studio(() => {
    for view in 1..=3 {
      upload("{view}", "d{view}1@{view}00 n{view}2@{view}01 b{view}3@{view}02")
    }

    _ = run_once()
    upload("4", "d41@400 n42@401 b43@402")
    limit_files_to(1024)
    expect run_command(once).exit_code == 1
    expect named() == ["will try again", "4/IMG_41.JPG", "4/IMG_42.JPG", "4/IMG_43.JPG"]
    expect list("problems")[0].contains(".exposures/state")

    limit_files_to(1 << 30)
    expect run_once() == "delivered editors/maya/elm/set-000004\n" and named().is_empty()
    expect delivered().last() == "maya/elm/set-000004: A41 A42 A43"
  })
}

const out_of_date = "problems.txt: this list is out of date, so don't clear the inbox"

// Removes each upload that problems.txt doesn't name, as README.md allows.
fn clear_inbox() {
  for path in files_below("in").filter(path => path.ends_with(".JPG")) {
    if not named().any(subject => path == "in/{subject}" or path.starts_with("in/{subject}/")) {
      remove_file(path)
      remove_file(path.replace(".JPG", ".txt"))
    }
  }
}

// After a first run, this leaves a new booking, a set to withdraw, two to deliver, one that's
// incomplete, and two images that are no use.
fn prepare_all_kinds_of_work() {
  upload("one", "n2@1 b3@2 d4@8")
  _ = run_once()
  write_file("bookings.csv", "{bookings}\nash,a,2027-01-08 12:00,2027-01-08 12:30,raj")
  upload("two", "d1@0 d5@7200 n6@7201 b7@7202 d8@9000")
  write_file("in/two/IMG_8.JPG", "")
  write_file("in/two/lone.JPG", "pixels")
}

fn expect_nothing_lost() {
  power_loss()
  _ = run_once()
  expect named() == ["two/lone.JPG", "two/IMG_8.JPG"]

  // If the first delivery failed, the second has its number.
  expect delivered() == ["maya/elm/set-000002: A1 A2 A3", "raj/ash/set-000003: A5 A6 A7"]
    or delivered() == ["maya/elm/set-000003: A1 A2 A3", "raj/ash/set-000002: A5 A6 A7"]
}

test "whatever fails, clearing what problems.txt doesn't name loses nothing" {
  set_time_limit(120s)
  in_studio(() => {
    prepare_all_kinds_of_work()
    result = simulate(() => run_command("{once} --settle 0s"))
    if result.exit_code is 0 | 1 and not result.stderr.contains(out_of_date) { clear_inbox() }
    expect_nothing_lost()
  })
}

fn deny(paths: List<Text>) {
  main_host().edit_disk(disk => { disk.denied = paths })
}

test "whichever of its files a watcher can't use, problems.txt names just what isn't taken" {
  (file, is_taken) = each(
    (".exposures/bookings", false),
    (".exposures/state", false),
    (".exposures/staging", true),
    ("incomplete.txt", true),
    ("unassigned.txt", true),
  )
  in_studio(() => {
    prepare_all_kinds_of_work()
    process = start_command(watching)
    wait(1s)
    deny(["out/{file}"])
    wait(10s)
    expect list("problems").any(line => line.starts_with("will try again") and line.contains(file))
    expect named().has("two/lone.JPG") and named().has("two/IMG_8.JPG")
    expect [1, 5, 6, 7].all(counter => named().has("two/IMG_{counter}.JPG") != is_taken)
    clear_inbox()

    deny([])
    expect becomes_true(70s, () => named() == ["two/lone.JPG", "two/IMG_8.JPG"])
    process.signal(:term)
    expect_nothing_lost()
  })
}

test "uploads are named while they wait for the calendar at the start" {
  command = each(once, watching)
  in_studio(() => {
    upload("one", "d1@0")
    process = start_command(command)
    for _ in 0..4 {
      wait(3s)
      write_file("bookings.csv", bookings)
    }

    expect named() == ["the calendar", "one/IMG_1.JPG"]
    if command == watching {
      expect becomes_true(10s, () => named().is_empty())
      process.signal(:term)
    }
  })
}

test "if the list can't be written, the log says so, and so does the list if it has room" {
  (command, limit) = (each(once, watching), each(0, 200))
  in_studio(() => {
    _ = run_once()
    upload("one", "d1@0 n2@1 b3@2 d4@60 n5@61 b6@62")
    limit_files_to(limit)
    process = start_command(command)
    wait(3m)
    expect process.stderr().count(out_of_date) == 1
    expect if limit == 0 {
      named().is_empty()
    } else {
      list("problems")[0].starts_with(out_of_date)
    }

    if command == once { expect process.exit_code() == 1 } else { process.signal(:term) }
  })
}

test "a watcher that starts again never drops what's still untaken from the list" {
  settle = each("0s", "200ms", "1s", "5s", "5.5s")
  in_studio(() => {
    prepare_all_kinds_of_work()
    _ = run_once()
    upload("three", "d11@60 n12@61 b13@62")
    process = start_command("{watching} --settle {settle}")
    expect consistently(10s, () => named() == ["two/lone.JPG", "two/IMG_8.JPG"])
    expect delivered().size == 3
    process.signal(:term)
  })
}
