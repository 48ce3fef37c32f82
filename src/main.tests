// Tests the real main's daily work, and its options. Each other subject has a file of its own.
import server/scenarios { CommandResult, read_file, remove_file, run_command, write_file }
import ./studio {
  are_lists_empty, bookings, delivered, files_below, first_set, in_studio, list, manifest, named,
  once, read_folder, run_once, upload, upload_pixels,
}

with scenarios

test "complete sets go to their appointments' editors" {
  in_studio(() => {
    upload("one", "d9998@0 n9999@1 b1@2 d2@60 d3@10800 n4@10801 b5@10802")
    upload("two", "n1@0 d2@1 b3@2", "B")
    _ = run_once()
    expect delivered() == [
      "maya/elm/set-000001: A9998 A9999 A1",
      "raj/fir/set-000003: B2 B1 B3",
      "raj/oak/set-000002: A3 A4 A5",
    ]
  })
}

test "a card that's uploaded again makes no work, even after the editor has taken its set" {
  in_studio(() => {
    upload("one", "d1@0 n2@1 b3@2")
    expect run_once() == "delivered editors/maya/elm/set-000001\n"
    for path in files_below("in/one") + files_below("out/editors") { remove_file(path) }
    expect run_once() == ""

    upload("one", "d1@0 n2@1 b3@2")
    upload("again", "d1@0 n2@1 b3@2")
    expect run_once() == "" and delivered().is_empty()
  })
}

test "checksums beside the images make no set, and aren't listed" {
  in_studio(() => {
    upload("card", "d1@900 n2@901 b3@902")
    write_file("in/card/card.mhl", "hashes")
    for counter in 1..=3 {
      for kind in ["md5", "JSON"] {
        write_file("in/card/IMG_{counter}.{kind}", "{kind} of {counter}")
      }
    }

    expect run_once() == "delivered editors/maya/elm/set-000001\n"
    expect delivered() == ["maya/elm/set-000001: A1 A2 A3"]
    expect are_lists_empty()
  })
}

test "a set is completed after its first images have left the inbox" {
  in_studio(() => {
    upload("one", "d1@0 b3@2")
    expect run_once() == ""
    for path in files_below("in/one") { remove_file(path) }
    upload("two", "n2@1")
    _ = run_once()
    expect delivered() == ["maya/elm/set-000001: A1 A2 A3"]
  })
}

test "a delivery that fails is made later, or goes to another editor without a notice" {
  in_studio(() => {
    upload("one", "d1@0 n2@1")
    _ = run_once()
    write_file("out/editors/maya", "a file that's in the way")
    upload("one", "b3@2")
    expect run_command(once).exit_code == 1

    if each(true, false) {
      remove_file("out/editors/maya")
      expect run_once() == "delivered editors/maya/elm/set-000001\n"
    } else {
      write_file("bookings.csv", bookings.replace("maya", "raj"))
      expect run_once() == "delivered editors/raj/elm/set-000002\n"
    }

    expect files_below("out/.exposures/staging").is_empty()
  })
}

test "whatever isn't delivered is listed, until it is" {
  in_studio(() => {
    upload("one", "d1@0 b3@2 d4@60 d5@7200 n6@7201 b7@7202")
    write_file("in/one/odd\nname.JPG", "pixels")
    _ = run_once()
    expect list("incomplete") == [
      "2027-01-08 10:01:00 A jpg #4 (elm): lacks normal and bright",
      "2027-01-08 10:00:00 A jpg #1 #3 (elm): lacks normal",
    ]
    expect list("unassigned") == ["2027-01-08 12:00:00 A jpg #5 #6 #7 (no booking)"]
    expect list("problems") == ["one/odd\u{fffd}name.JPG: this image has no record"]

    upload("one", "n2@1")
    write_file("bookings.csv", "{bookings}\nash,a,2027-01-08 12:00,2027-01-08 12:30,raj")
    remove_file("in/one/odd\nname.JPG")
    _ = run_once()
    expect delivered().size == 2 and list("incomplete").size == 1
    expect list("unassigned").is_empty() and list("problems").is_empty()
  })
}

test "a set that's in doubt is listed with the bookings that it could be for" {
  in_studio(() => {
    write_file("bookings.csv", "{bookings}\nash,a,2027-01-08 11:20,2027-01-08 12:00,raj")
    upload("one", "d1@4200 n2@4201 b3@4202")
    expect run_once() == ""
    expect list("unassigned") == ["2027-01-08 11:10:00 A jpg #1 #2 #3 (elm or ash)"]
  })
}

test "a set follows a late image and a new editor, and a faulty calendar between changes nothing" {
  in_studio(() => {
    upload("card", "n2@901 b3@902 d4@908")
    write_file("in/card/IMG_9.JPG", "A9")
    write_file("in/card/IMG_1.JPG.part", "A")
    _ = run_once()
    expect delivered() == ["maya/elm/set-000001: A4 A2 A3"] and named() == ["card/IMG_9.JPG"]

    upload("again", "d1@900 n2@901 b3@902 d4@908")
    expect run_once().starts_with("withdrew editors/maya/elm/set-000001\n")
    expect delivered() == ["maya/elm/set-000002: A1 A2 A3"] and named() == ["card/IMG_9.JPG"]
    expect manifest(2).last() == "replaces: set-000001"
    expect list("incomplete") == ["2027-01-08 10:15:08 A jpg #4 (elm): lacks normal and bright"]

    // A watcher that can't start leaves even problems.txt as it was.
    before = read_folder("out/editors")
    write_file("bookings.csv", bookings.replace("11:00", "09:00"))
    upload_pixels("card", "n10@1800", "")
    result = run_command(once)
    expect result.exit_code == 2 and result.stderr.contains("faulty")
    expect read_folder("out/editors") == before and named() == ["card/IMG_9.JPG"]

    write_file("bookings.csv", bookings.replace("maya", "raj"))
    expect run_once()
      == "withdrew editors/maya/elm/set-000002\ndelivered editors/raj/elm/set-000003\n"
    expect list("editors/raj/elm/set-000003/set").last() == "replaces: set-000002"
    expect named() == ["card/IMG_9.JPG", "card/IMG_10.JPG"]
  })
}

test "each format makes a set, and sets that tie or are past the slack wait" {
  in_studio(() => {
    write_file("bookings.csv", bookings.replace("13:00", "11:20").replace("14:00", "12:20"))
    upload("card", "d1@900 n2@920 b3@940 d4@4200 n5@4201 b6@4202 d7@9300 n8@9301 b9@9302")
    for counter in 1..=3 { write_file("in/card/IMG_{counter}.NEF", "raw{counter}") }
    expect run_once("--gap 20s --slack 15m")
      == "delivered editors/maya/elm/set-000001\ndelivered editors/maya/elm/set-000002\n"
    raw = read_folder("out/editors/maya/elm/set-000002")
    expect ["dark", "normal", "bright"].filter_map(name => raw.get("{name}.nef"))
      == ["raw1", "raw2", "raw3"]
    expect delivered()[0] == first_set and list("incomplete").is_empty() and named().is_empty()
    expect list("unassigned") == [
      "2027-01-08 12:35:00 A jpg #7 #8 #9 (no booking)",
      "2027-01-08 11:10:00 A jpg #4 #5 #6 (elm or oak)",
    ]
  })
}

test "--gap is the longest pause within a set, and is 10s unless it's given" {
  (option, longest) = each(("", 10), ("--gap 3s", 3), ("--gap 1m", 60))
  in_studio(() => {
    upload("one", "d1@0 n2@0 b3@{longest} d4@600 n5@600 b6@{601 + longest}")
    _ = run_once(option)
    expect delivered() == ["maya/elm/set-000001: A1 A2 A3"]
    expect list("incomplete").map(line => line.cut('#').1)
      == ["6 (elm): lacks dark and normal", "4 #5 (elm): lacks bright"]
  })
}

test "--slack is how early or late a set may be, and is 30m unless it's given" {
  (option, slack) = each(("", 1800), ("--slack 0s", 0), ("--slack 45m", 2700))
  in_studio(() => {
    for view, second in [-slack - 1, -slack, 3599 + slack, 3600 + slack] {
      upload("one", "d{view}1@{second} n{view}2@{second} b{view}3@{second}")
    }

    _ = run_once(option)
    expect delivered() == ["maya/elm/set-000001: A11 A12 A13", "maya/elm/set-000002: A21 A22 A23"]
    expect list("unassigned").count(line => line.contains("(no booking)")) == 2
  })
}

test "a change to --gap or --slack applies to the sets that were already delivered" {
  (option, reason) = each(("--gap 4s", "regrouped"), ("--slack 59s", "the calendar"))
  in_studio(() => {
    upload("one", "d1@-60 n2@-55 b3@-50")
    _ = run_once()
    expect run_once(option) == "withdrew editors/maya/elm/set-000001\n"
    expect read_file("out/editors/maya/elm/set-000001.WITHDRAWN.txt")?.contains(reason) == true
    expect run_once() == "delivered editors/maya/elm/set-000002\n"
  })
}

test "--settle is how long a run waits for the files, and is 5s unless it's given" {
  (option, settle) = each(("", 5s), ("--settle 0s", 0s), ("--settle 20s", 20s))
  in_studio(() => {
    upload("one", "d1@0 n2@1 b3@2")
    started = Clock.monotonic()
    expect run_once(option) == "delivered editors/maya/elm/set-000001\n"
    expect settle <= Clock.monotonic() - started < settle + 1s
  })
}

test "a negative duration is refused" {
  option = each("--gap", "--slack", "--settle")
  in_studio(() => {
    result = run_command("{once} {option}=-1s")
    expect result.exit_code == 2 and result.stderr.contains(option)
  })
}

fn refusal(message: Str) -> CommandResult {
  CommandResult { exit_code: 2, stderr: "exposures: {message}\n" }
}

test "it doesn't start with folders or a calendar that it can't use" {
  in_studio(() => {
    expect run_command("--inbox in --calendar bookings.csv --out in/out")
      == refusal("the inbox and the output folder must be separate")
    expect run_command("--inbox gone --calendar bookings.csv --out out")
      == refusal("\"gone\": no such file or folder")
    write_file("bookings.csv", "{bookings}\nash,a,noon,noon,raj")
    expect run_command(once) == refusal(
      "the calendar is faulty: line 5: the start and the end must be times such as 2027-01-08 10:00"
    )
  })
}
