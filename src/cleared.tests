// Tests what the real main does with a set whose booking has left the calendar.
import server/scenarios { read_file, write_file }
import ./studio { delivered, files_below, in_studio, run_once, upload }

with scenarios

const elm = "elm,A,2027-01-08 10:00,2027-01-08 11:00,maya\n"
const oak = "oak,A,2027-01-08 11:20,2027-01-08 12:20,li\n"

const unassigned = "2027-01-08 10:55:00 A jpg #1 #2 #3 (no booking)\n"

fn book(rows: Str) {
  write_file("bookings.csv", "booking,camera,start,end,editor\n{rows}")
}

test "a set that's completed after its booking was cleared waits until its time is covered" {
  booking = each("elm", "ash")
  in_studio(() => {
    book(elm + oak)
    upload("card", "d1@3300 n2@3301")
    expect run_once() == ""
    expect read_file("out/incomplete.txt")
      == "2027-01-08 10:55:00 A jpg #1 #2 (elm): lacks bright\n"

    book(oak)
    upload("late", "b3@3302")
    expect run_once() == ""
    expect read_file("out/incomplete.txt") == "" and read_file("out/unassigned.txt") == unassigned

    book(elm.replace("elm", booking) + oak)
    _ = run_once()
    expect delivered() == ["maya/{booking}/set-000001: A1 A2 A3"]
    expect files_below("out/editors").size == 4
    expect read_file("out/incomplete.txt") == "" and read_file("out/unassigned.txt") == ""
  })
}

test "an incomplete set isn't listed for the next house once its booking is cleared" {
  in_studio(() => {
    upload("card", "d1@3300 n2@3301")
    for rows in [elm + oak, oak] {
      book(rows)
      _ = run_once()
    }

    expect read_file("out/incomplete.txt")
      == "2027-01-08 10:55:00 A jpg #1 #2 (no booking): lacks bright\n"
  })
}

test "a booking that's renamed keeps its sets, and gets new ones that were shot early" {
  in_studio(() => {
    book(elm + oak)
    upload("third", "d4@4500 n5@4501 b6@4502")
    _ = run_once()

    book(elm + oak.replace("oak", "oak-ave"))
    upload("fourth", "d7@4620 n8@4621 b9@4622")
    expect run_once() == "delivered editors/li/oak-ave/set-000002\n"
    expect delivered() == ["li/oak-ave/set-000002: A7 A8 A9", "li/oak/set-000001: A4 A5 A6"]
  })
}
