// Tests what the real main does with a set whose booking has left the calendar.
import server/scenarios {
  power_loss, remove_file, run_command, set_disk_fault, start_command, wait, write_file,
}
import ./model { Booking, Diary, Tick, tick_seconds }
import ./studio {
  bookings, delivered, files_below, in_studio, list, once, remove_folder, run_once, upload,
  watching,
}

with scenarios

const elm = "elm,A,2027-01-08 10:00,2027-01-08 11:00,maya\n"
const oak = "oak,A,2027-01-08 11:20,2027-01-08 12:20,li\n"

const unassigned = "2027-01-08 10:55:00 A jpg #1 #2 #3 (no booking)"

fn book(rows: Str) {
  write_file("bookings.csv", "booking,camera,start,end,editor\n{rows}")
}

test "a set that's completed after its booking was cleared waits until its time is covered" {
  booking = each("elm", "ash")
  in_studio(() => {
    book(elm + oak)
    upload("card", "d1@3300 n2@3301")
    expect run_once() == ""
    expect list("incomplete") == ["2027-01-08 10:55:00 A jpg #1 #2 (elm): lacks bright"]

    book(oak)
    upload("late", "b3@3302")
    expect run_once() == ""
    expect list("incomplete").is_empty() and list("unassigned") == [unassigned]

    book(elm.replace("elm", booking) + oak)
    _ = run_once()
    expect delivered() == ["maya/{booking}/set-000001: A1 A2 A3"]
    expect files_below("out/editors").size == 4
    expect list("incomplete").is_empty() and list("unassigned").is_empty()
  })
}

test "a set that's corrected after its booking was cleared doesn't go to the next house" {
  in_studio(() => {
    next_house = "ash,a,2027-01-08 11:10,2027-01-08 12:00,raj"
    write_file("bookings.csv", "{bookings}\n{next_house}")
    upload("one", "d1@3000 n2@3001 b3@3002")
    _ = run_once()
    write_file("bookings.csv", "{bookings.lines()[0]}\n{next_house}")
    upload("corrections", "b3@3003")
    expect run_once() == "withdrew editors/maya/elm/set-000001\n" and run_once() == ""
    expect list("unassigned") == ["2027-01-08 10:50:00 A jpg #1 #2 #3 (no booking)"]

    write_file("bookings.csv", "{bookings}\n{next_house}")
    expect run_once() == "delivered editors/maya/elm/set-000002\n"
  })
}

test "an incomplete set isn't listed for the next house once its booking is cleared" {
  in_studio(() => {
    upload("card", "d1@3300 n2@3301")
    for rows in [elm + oak, oak] {
      book(rows)
      _ = run_once()
    }

    expect list("incomplete") == ["2027-01-08 10:55:00 A jpg #1 #2 (no booking): lacks bright"]
  })
}

test "a booking that's renamed keeps its sets, and gets new ones that were shot early" {
  in_studio(() => {
    book(elm + oak)
    upload("third", "d4@4500 n5@4501 b6@4502")
    _ = run_once()

    book(elm + oak.replace("oak", "oak-ave"))
    upload("fourth", "d7@4620 n8@4621 b9@4622")
    expect run_once() == "delivered editors/li/oak-ave/set-000002\n"
    expect delivered() == ["li/oak-ave/set-000002: A7 A8 A9", "li/oak/set-000001: A4 A5 A6"]
  })
}

fn covers(diary: Diary, booking: Booking, tick: Tick) -> Bool {
  diary.lines.filter_map(line => line).any(line => {
    line.booking == booking and line.camera is :a and line.tick <= tick < line.tick + line.length
  })
}

test "whatever the calendar has been, a set shot at a cleared booking only goes to one that was on" (
  diaries: [Diary; 3],
  cleared: Booking,
) {
  set_time_limit(120s)
  in_studio(() => {
    var last = diaries[2]
    for edit line in last.lines {
      if line?.booking == cleared { line = none }
    }

    for diary in diaries {
      write_file("bookings.csv", diary.csv())
      _ = run_once()
    }

    write_file("bookings.csv", last.csv())
    for tick in 0..=5 {
      second = tick * tick_seconds
      upload("card", "d{tick}1@{second} n{tick}2@{second} b{tick}3@{second}")
    }

    _ = run_once()
    before = diaries.last_where(diary => diary.has(cleared)) else return
    for tick in 0..=5 {
      set = delivered().first_where(set => set.ends_with(" A{tick * 10 + 3}")) else continue
      if not covers(before, cleared, tick) { continue }
      expect Booking.all.any(booking => set.contains("/{booking}/") and covers(last, booking, tick))
    }
  })
}

type Trouble = nothing | no_inbox | full_disk

test "a booking that was read counts in later runs, even if no pass could use it" {
  trouble = each(Trouble.all)
  settle = each("0s", "5s")
  is_there_at_start = each(true, false)
  is_cleared_while_watching = each(true, false)
  in_studio(() => {
    book(if is_there_at_start { elm + oak } else { oak })
    process = start_command("{watching} --settle {settle}")
    wait(2s)
    if trouble is :no_inbox { remove_folder("in") }
    book(elm + oak)
    is_already_saved = is_there_at_start and settle == "0s"
    if trouble is :full_disk { set_disk_fault(:full, optional: is_already_saved) }
    wait(10s)
    if is_cleared_while_watching { book(oak) }
    wait(10s)
    set_disk_fault(:ok)
    wait(70s)
    process.signal(:term)

    book(oak)
    upload("card", "d1@3300 n2@3301 b3@3302")
    expect run_once() == "" and list("unassigned") == [unassigned]
  })
}

test "whatever fails as the calendar changes, no booking is forgotten" {
  set_time_limit(120s)
  in_studio(() => {
    book(elm)
    _ = run_once()
    book(oak)
    _ = simulate(() => run_command(once))
    _ = run_once()
    power_loss()

    book("ash,A,2027-01-08 11:05,2027-01-08 11:15,raj\n")
    upload("card", "d1@3300 n2@3301 b3@3302 d4@4800 n5@4801 b6@4802")
    expect run_once() == "" and list("unassigned").count(line => line.contains("(no booking)")) == 2
  })
}

test "an output folder from before bookings were remembered keeps its sets" {
  in_studio(() => {
    book(elm + oak)
    upload("card", "d1@3300 n2@3301 b3@3302 d4@4500 n5@4501 b6@4502")
    _ = run_once()
    remove_file("out/.exposures/bookings")
    book(oak)
    expect run_once() == "" and delivered().size == 2
  })
}
