// Tests what the real main makes of records that have a bracket line.
import codec
import sha256
import server/scenarios { write_file }
import ./samples { shots, shots_in }
import ./studio {
  are_lists_empty, delivered, in_studio, list, manifest, run_once, upload, upload_all, upload_image,
  upload_spelled,
}

with scenarios

fn checksum(pixels: Str) -> Text { "SHA-256 {codec.hex(sha256.sha256(pixels))}" }

test "five frames across a wrap are listed until the late ones come, and then delivered whole" {
  in_studio(() => {
    upload_all("card", shots_in("0 -4 -2 +2 +4", "A9998@900 B9999@901 E3@925"))
    expect run_once() == ""
    expect list("incomplete")
      == ["2027-01-08 10:15:00 A jpg #9998 #9999 #3 (elm): lacks dark (-2) and bright (+2)"]

    upload_all("late", shots_in("0 -4 -2 +2 +4", "C1@909 D2@917"))
    expect run_once() == "delivered editors/maya/elm/set-000001\n" and are_lists_empty()
    expect delivered() == ["maya/elm/set-000001: A9999 A1 A9998 A2 A3"]
    expect manifest(1) == [
      "booking: elm",
      "camera: A",
      "normal.jpg: #9998, 2027-01-08 10:15:00, 0 EV, {checksum("A9998")}",
      "dark2.jpg: #9999, 2027-01-08 10:15:01, -4 EV, {checksum("A9999")}",
      "dark.jpg: #1, 2027-01-08 10:15:09, -2 EV, {checksum("A1")}",
      "bright.jpg: #2, 2027-01-08 10:15:17, +2 EV, {checksum("A2")}",
      "bright2.jpg: #3, 2027-01-08 10:15:25, +4 EV, {checksum("A3")}",
    ]
  })
}

test "brackets that are centered above 0 are delivered, however each record spells its values" {
  in_studio(() => {
    upload_spelled("card", 1, 900, "-1.3", "-4/3, +2/3, +8/3")
    upload_spelled("card", 2, 908, "+2/3", "-1.3 0.7 2.7")
    upload_spelled("card", 3, 909, "+2.7 EV", "-4/3, +2/3, +8/3")
    upload_spelled("card", 4, 912, "-1.33", "-1.3 0.7 2.7")
    upload_spelled("card", 5, 920, "0.67", "-4/3, +2/3, +8/3")
    upload_spelled("card", 6, 921, "8/3", "-1.25,0.65,2.67")
    _ = run_once()
    expect delivered() == ["maya/elm/set-000001: A1 A2 A3", "maya/elm/set-000002: A4 A5 A6"]
    expect are_lists_empty()
    for number in 1..=2 {
      values = manifest(number).filter_map(line => Text(try line.split(',').get(2)))
      expect values == [" -1.3 EV", " +0.7 EV", " +2.7 EV"]
    }
  })
}

test "three frames of an abandoned seven aren't delivered" {
  in_studio(() => {
    frames = "A1@900 B2@900 C3@901 A4@901 B5@902 C6@902 D7@903 E8@903 F9@904 G10@904"
    upload_all("card", shots_in("0 -1 +1 -2 +2 -3 +3", frames))
    _ = run_once()
    expect delivered() == ["maya/elm/set-000001: A9 A7 A5 A4 A6 A8 A10"]
    lacks = "lacks dark3 (-3) and dark2 (-2) and bright2 (+2) and bright3 (+3)"
    expect list("incomplete") == ["2027-01-08 10:15:00 A jpg #1 #2 #3 (elm): {lacks}"]
  })
}

test "sets are numbered as they were shot, and only those with a line give their stops" {
  in_studio(() => {
    upload_all("card", shots_in("0 -2 2", "A1@0 B2@1 C3@2") + shots("d4@3 n5@4 b6@5"))
    _ = run_once()
    expect delivered() == ["maya/elm/set-000001: A2 A1 A3", "maya/elm/set-000002: A4 A5 A6"]
    expect manifest(2)[2] == "dark.jpg: #4, 2027-01-08 10:00:03, {checksum("A4")}"
  })
}

test "a long pause ends a set, and each faulty record is listed with what's wrong" {
  in_studio(() => {
    upload_all("card", shots_in("-2 0 +2", "A1@900 B2@910 C3@921"))
    upload_spelled("card", 11, 1000, "0", "-2 0 +2 +4")
    upload_spelled("card", 12, 1100, "0", "0 0.7 2/3")
    upload_spelled("card", 13, 1200, "+1", "-2 0 +2")
    upload_spelled("card", 14, 1300, "dark", "-2 0 +2")
    upload_spelled("card", 15, 1400, "0", "-21 0 +2")
    expect run_once() == ""
    expect list("incomplete") == [
      "2027-01-08 10:15:21 A jpg #3 (elm): lacks dark (-2) and normal (0)",
      "2027-01-08 10:15:00 A jpg #1 #2 (elm): lacks bright (+2)",
    ]

    must_have = "the record's bracket must have"
    expect list("problems") == [
      "card/IMG_11.JPG: {must_have} 3, 5, 7 or 9 values",
      "card/IMG_12.JPG: {must_have} different values, when they're rounded to a tenth of a stop",
      "card/IMG_13.JPG: the record's exposure must be one of its bracket's values",
      "card/IMG_14.JPG: the record has a bracket, so its exposure must be in stops, not a name",
      "card/IMG_15.JPG: {must_have} only decimals or fractions from -20 to +20",
    ]
  })
}

const rising = "-4 -2 0 +2 +4"
const five_frames = "A1@900 B2@901 C3@902 D4@903 E5@904"

test "adding the line to a card that was taken is a problem, until it comes as a correction" {
  in_studio(() => {
    upload("card", "d1@900 d2@901 n3@902 b4@903 b5@904")
    _ = run_once()
    leftovers = list("incomplete")
    expect leftovers == [
      "2027-01-08 10:15:04 A jpg #5 (elm): lacks dark and normal",
      "2027-01-08 10:15:00 A jpg #1 (elm): lacks normal and bright",
    ]

    upload_all("again", shots_in(rising, five_frames))
    expect run_once() == "" and delivered() == ["maya/elm/set-000001: A2 A3 A4"]
    expect list("incomplete") == leftovers and list("problems").size == 5
    expect list("problems")[0]
      == "again/IMG_1.JPG: this image came earlier as A #1, dark, 2027-01-08 10:15:00, with no bracket"

    upload_all("corrections/one", shots_in(rising, five_frames))
    expect run_once()
      == "withdrew editors/maya/elm/set-000001\ndelivered editors/maya/elm/set-000002\n"
    expect delivered() == ["maya/elm/set-000002: A1 A2 A3 A4 A5"] and are_lists_empty()
    expect manifest(2).last() == "replaces: set-000001"
  })
}

test "a repaired view names each of the sets that had its images" {
  in_studio(() => {
    upload("card", "n1@0 d2@1 b3@2 d4@3 b5@4 n6@5 d7@20 b8@21 d9@22 b10@23")
    _ = run_once()
    expect delivered() == ["maya/elm/set-000001: A2 A1 A3", "maya/elm/set-000002: A4 A6 A5"]
    upload_all("corrections", shots_in("0 -1 1 -2 2", "A1@0 B2@1 C3@2 D4@3 E5@4"))
    expect run_once().lines().map(line => line.cut(' ').0) == ["withdrew", "withdrew", "delivered"]
    expect manifest(3).last_items(2) == ["replaces: set-000001", "replaces: set-000002"]
  })
}

test "spelling the same values another way is no change" {
  folder = each("card", "again", "corrections")
  in_studio(() => {
    upload_all("card", shots_in(rising, five_frames))
    _ = run_once()
    upload_spelled(folder, 2, 901, "-4/2 EV", "-4.0,-1.95, 0.04,2,8/2")
    expect run_once() == "" and are_lists_empty()
  })
}

test "outside corrections/, another line or place is a problem, whatever image it comes with" {
  pixels = each("A2", "A", "A2 and its rest", "another house")
  changed = each(shots("d2@901") + shots_in("-4 -2 0", "B2@901") + shots_in(rising, "C2@901"))
  in_studio(() => {
    upload_all("card", shots_in(rising, five_frames))
    _ = run_once()
    upload_image("in/again/IMG_2", pixels, changed.record)
    expect run_once() == "" and list("incomplete").is_empty()
    expect list("problems") is [only]
      and only.ends_with("A #2, dark (-2), 2027-01-08 10:15:01, with the bracket -4 -2 0 +2 +4")
  })
}

test "the rest of an image can't add a line, but completes it once the card has been repaired" {
  in_studio(() => {
    upload("card", "d1@900 d2@901 n3@902 b4@903 b5@904")
    _ = run_once()
    upload_spelled("again", 2, 901, "-2", rising)
    write_file("in/again/IMG_2.JPG", "A2+rest")
    expect run_once() == "" and list("problems") is [only] and only.ends_with("with no bracket")

    upload_all("corrections", shots_in(rising, five_frames))
    _ = run_once()
    expect delivered() == ["maya/elm/set-000002: A1 A2+rest A3 A4 A5"] and are_lists_empty()
  })
}

test "adding the line to an old card doesn't bring back what was corrected" {
  pixels = each("A2", "A", "A2 and its rest")
  in_studio(() => {
    upload("card", "d2@901")
    _ = run_once()
    upload("corrections/1", "d2@60")
    upload_image("in/corrections/2/IMG_2", "mended", shots("d2@60")[0].record)
    _ = run_once()

    upload_image("in/again/IMG_2", pixels, shots_in(rising, "B2@901")[0].record)
    expect run_once() == "" and list("problems").size == 1
    expect list("incomplete") == ["2027-01-08 10:01:00 A jpg #2 (elm): lacks normal and bright"]
  })
}
