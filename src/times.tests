import time

fn new_york() -> Zone {
  zone.parse_posix("EST5EDT,M3.2.0,M11.1.0") else panic("that's a zone")
}

test "a time is local unless it has an offset" {
  expect parse("2027-01-08 10:00", new_york()) == time.parse("2027-01-08T15:00:00Z")
  expect parse("2027-01-08T10:00:00.25Z", new_york()) == time.parse("2027-01-08T10:00:00.250Z")
}

test "a time that the clocks skip or repeat takes the offset from before the change" {
  expect parse("2027-03-14 02:30", new_york()) == time.parse("2027-03-14T02:30:00-05:00")
  expect parse("2027-11-07 01:30", new_york()) == time.parse("2027-11-07T01:30:00-04:00")
}
