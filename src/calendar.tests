import ./samples { at }

const header = "booking,camera,start,end,editor\n"

fn read(rows: Str) -> Calendar { parse(header + rows, Zone.new_utc()) }

const day = """
  elm,a,2027-01-08 10:00,2027-01-08 11:00,maya
  oak,a,2027-01-08 11:00,2027-01-08 12:00,raj
  ash,a,2027-01-08 12:20,2027-01-08 13:00,raj
  oak,b,2027-01-08 10:00,2027-01-08 12:00,raj
  fir,b,2027-01-08 11:30,2027-01-08 12:00,maya
  """

fn found(camera: Str, minute: Int) -> Text {
  match read(day).find(camera, at(minute * 60), 30m) {
    :booked(appointment) => "{appointment.editor}/{appointment.booking}"
    :unbooked => "unbooked"
    :ambiguous(all) => all.map(appointment => appointment.booking).join(" or ")
  }
}

test "a set goes to its own camera's appointment" {
  expect found("A", 30) == "maya/elm" and found("B", 30) == "raj/oak"
  expect found("C", 30) == "unbooked"
}

test "when one appointment ends as the next begins, that instant is the next one's" {
  expect found("A", 59) == "maya/elm" and found("A", 60) == "raj/oak"
}

test "a set that's early or late goes to the nearest appointment within the slack" {
  expect found("A", -30) == "maya/elm" and found("A", -31) == "unbooked"
  expect found("A", 129) == "raj/oak" and found("A", 131) == "raj/ash"
  expect found("A", 209) == "raj/ash" and found("A", 210) == "unbooked"
}

test "a set that's exactly halfway between two appointments waits" {
  expect found("A", 130) == "oak or ash"
}

test "a double booking is ambiguous, but a repeated line isn't" {
  expect found("B", 100) == "oak or fir"
  expect read("{day}\n{day}").find("A", at(0), 0s) is :booked(_)
}

test "columns may come in any order or case, beside others" {
  text = "Editor, Address,End,Start,Camera,Booking\r\n"
    + "maya,\"1 Elm St, Leeds\",2027-01-08T11:00Z,2027-01-08T10:00Z,a, elm\r\n"
  expect parse(text, Zone.new_utc()).find("A", at(0), 0s)
    == :booked(Appointment { booking: "elm", editor: "maya" })
}

test "a faulty line is refused by its number" {
  good = "elm,a,2027-01-08 10:00,2027-01-08 11:00,maya\n"
  (part, mistake) = each(
    ("elm", "../elm"),
    ("elm", "a/b"),
    ("maya", ""),
    ("maya", "raj"),
    (",a,", ",,"),
    ("11:00", "10:00"),
    ("11:00", "noon"),
    (",maya", ""),
  )
  expect read(good + good.replace(part, mistake)) fails e and e.message.contains("line 3")
}

test "an empty file isn't an empty calendar" {
  expect parse("", Zone.new_utc()) fails BadCalendar { message: "there's no booking column" }
  expect not read("").has_booking("elm")
}
