// These tests save the calendar slowly, while the real main starts or runs.
import file_details
import io
import tasks
import server/scenarios { main_host, remove_file, start_command, wait, write_file }
import ./studio { bookings, delivered, first_set, in_studio, once, run_once, upload, watching }

with scenarios

// Cut here, the calendar is still well formed, but gives elm to an editor called ma.
const inside_maya = bookings.cut_text("maya").0.size + 2

// Writes the calendar's first bytes, and keeps it open for a while before writing the rest.
fn save_with_stall(first: Int, stall: Duration) {
  main_host().run_function(() => {
    {
      file = io.open_to_write("bookings.csv")
      file.resize(first)
      _ = tasks.sleep(stall)
      file.add(bookings[first..])
    } catch e {
      panic("it can't be saved: {e}")
    }
  })
}

// Moves the calendar, and leaves a chain of this many links to it.
fn link_calendar(links: Int) {
  main_host().run_function(
    () => for number in 0..links {
      {
        io.rename("bookings.csv", "./{number}.csv")
        file_details.make_symlink_below(io.Folder.open_to_edit("."), "bookings.csv", "{number}.csv")
      } catch e {
        panic("it can't be linked: {e}")
      }
    }
  )
}

test "a calendar isn't read while its writer has it open, even through links" {
  links = each(0..=2)
  in_studio(() => {
    link_calendar(links)
    upload("one", "d1@0 n2@1 b3@2")
    process = start_command(watching)
    wait(10s)
    save_with_stall(inside_maya, 30s)
    wait(10s)
    expect delivered() == [first_set]
    expect process.stderr().count("last good calendar: a program has the file open") == 1
    process.signal(:term)
  })
}

test "the watcher waits at the start for a calendar that stops in the middle of a line" {
  in_studio(() => {
    upload("one", "d1@0 n2@1 b3@2")
    write_file("bookings.csv", bookings.cut_text("10:00").0)
    process = start_command(watching)
    wait(3s)
    write_file("bookings.csv", bookings)
    wait(10s)
    expect delivered() == [first_set]
    process.signal(:term)
  })
}

test "a calendar that's half saved as the program starts withdraws nothing" {
  command = each(once, watching)
  in_studio(() => {
    upload("one", "d1@0 n2@1 b3@2")
    _ = run_once()
    upload("one", "d4@60 n5@61 b6@62")
    write_file("bookings.csv", bookings.cut_text("maya").0 + "ma")
    process = start_command(command)
    wait(3s)
    write_file("bookings.csv", bookings)
    wait(10s)
    if command == once {
      expect process.stderr() == "exposures: the calendar: it's still being saved\n"
      expect process.exit_code() == 1
    } else {
      expect process.stderr() == "delivered editors/maya/elm/set-000002\n"
      process.signal(:term)
    }
  })
}

test "a calendar that was half saved at the start doesn't count as the last good one" {
  in_studio(() => {
    upload("one", "d1@0 n2@1 b3@2")
    _ = run_once()
    write_file("bookings.csv", bookings[..inside_maya])
    process = start_command(watching)
    wait(3s)
    if each(true, false) { remove_file("bookings.csv") } else { write_file("bookings.csv", "junk") }
    wait(10s)
    expect delivered() == [first_set] and process.exit_code() == 2
  })
}

type Cut = Int where 0 <= it < bookings.size
type Seconds = Int where 2 <= it <= 20
type Links = Int where 0 <= it <= 2
type Ending = whole | faulty | removed

test "no part of a calendar is acted on, wherever its save stalls and however that ends" (
  cut: Cut,
  stall: Seconds,
  starts_meanwhile: Bool,
  ending: Ending,
  links: Links,
) {
  set_time_limit(120s)
  in_studio(() => {
    link_calendar(links)
    upload("one", "d1@0 n2@1 b3@2")
    (process, _) = tasks.all(
      () => {
        if starts_meanwhile { wait(11s) }
        start_command(watching)
      },
      () => {
        wait(10s)
        save_with_stall(cut, Duration.from_seconds(stall))
        real_file = if links == 0 { "bookings.csv" } else { "0.csv" }
        if ending is :faulty { write_file(real_file, "junk") }
        if ending is :removed { remove_file(real_file) }
      },
    )

    wait(10s)
    if starts_meanwhile and ending is not :whole {
      expect delivered().is_empty() and process.exit_code() == 2
    } else {
      expect delivered() == [first_set] and process.exit_code() is none
      process.signal(:term)
    }
  })
}
