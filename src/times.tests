import io
import system { FakeDisk }
import time
import ./watcher { Settings, Watcher }

fn new_york() -> Zone {
  zone.parse_posix("EST5EDT,M3.2.0,M11.1.0") else panic("that's a zone")
}

test "a time is local unless it has an offset" {
  expect parse("2027-01-08 10:00", new_york()) == time.parse("2027-01-08T15:00:00Z")
  expect parse("2027-01-08T10:00:00.25Z", new_york()) == time.parse("2027-01-08T10:00:00.250Z")
}

test "a time that the clocks skip or repeat takes the offset from before the change" {
  expect parse("2027-03-14 02:30", new_york()) == time.parse("2027-03-14T02:30:00-05:00")
  expect parse("2027-11-07 01:30", new_york()) == time.parse("2027-11-07T01:30:00-04:00")
}

fn can_start_in(rule: Str) -> Bool {
  settings = Settings {
    inbox: "in",
    calendar: "bookings.csv",
    out: "out",
    settle: 0s,
    gap: 10s,
    slack: 30m,
    camera_brackets: Map(),
    local: zone.parse_posix(rule) else panic("that's a zone"),
  }

  _ = Watcher.start(settings) catch _ { return false }
  true
}

// The rules in each of these read every time in the same way.
const zones = [
  ["UTC0", "GMT0"],
  ["GMT0BST,M3.5.0/1,M10.5.0", "WET0WEST,M3.5.0/1,M10.5.0"],
  ["AEST-10", "PGT-10"],
  ["AEST-10AEDT,M10.1.0,M4.1.0/3", "EST-10EDT,M10.1.0,M4.1.0/3"],
]

test "the watcher starts again only in a zone that reads times as the first did"
    with Fs, Disk, FileInfo, FileControl = FakeDisk.new() {
  (first, second) = (each(0..zones.size), each(0..zones.size))
  io.make_folders("in")
  io.save("bookings.csv", "booking,camera,start,end,editor")
  expect can_start_in(zones[first][0])
  expect can_start_in(zones[second][1]) == (first == second)
  expect can_start_in(zones[first][0])
}
