// Tests that a correction overrides what came earlier, and lasts whatever is uploaded after it.
import sha256
import server/scenarios { main_host, read_file, remove_file, write_file }
import ./samples { PlainExposure, shots, shots_in }
import ./store { Store }
import ./studio {
  are_lists_empty, bookings, card, delivered, in_studio, list, manifest, named, read_folder,
  remove_folder, run_once, upload, upload_all, upload_image, upload_pixels, write_folder,
}

with scenarios

test "a correction overrides a record, and the old card doesn't undo it" {
  in_studio(() => {
    upload("one", "d1@0 n2@1 n3@2")
    expect run_once() == ""
    upload("corrections", "b3@2")
    _ = run_once()
    upload("again", "d1@0 n2@1 n3@2")
    expect run_once() == "" and delivered() == ["maya/elm/set-000001: A1 A2 A3"]
    expect list("problems")
      == ["again/IMG_3.JPG: this image came earlier as A #3, bright, 2027-01-08 10:00:02"]
  })
}

test "a correction overrides a delivered image, whose set is then replaced" {
  in_studio(() => {
    upload("one", "d1@0 n2@1 b3@2")
    write_file("in/one/IMG_3.JPG", "damaged")
    _ = run_once()
    upload("corrections", "b3@2")
    expect run_once().starts_with("withdrew") and delivered() == ["maya/elm/set-000002: A1 A2 A3"]
  })
}

test "an upload that was refused for a wrong record is taken once that's corrected" {
  folder = each("a card", "the card")  // These are listed before and after corrections/.
  in_studio(() => {
    upload(folder, "d1@0 n2@0 b3@0")
    write_file("in/{folder}/IMG_2.txt", read_file("in/{folder}/IMG_3.txt") else panic("it's there"))
    expect run_once() == "" and named() == ["{folder}/IMG_3.JPG"]

    upload("corrections", "n2@0")
    _ = run_once()
    expect delivered() == ["maya/elm/set-000001: A1 A2 A3"] and list("problems").is_empty()
  })
}

test "a correction that was cut short doesn't replace the whole image, or a later correction" {
  in_studio(() => {
    upload("one", "d1@0 n2@1 b3@2")
    _ = run_once()
    upload_pixels("corrections/short", "b3@2", "A")
    expect run_once() == "" and delivered() == ["maya/elm/set-000001: A1 A2 A3"]
    expect list("problems")
      == ["corrections/short/IMG_3.JPG: this is only a part of A #3, bright, 2027-01-08 10:00:02"]

    upload_pixels("corrections", "b3@2", "better")
    _ = run_once()
    expect run_once() == "" and delivered() == ["maya/elm/set-000002: A1 A2 better"]
  })
}

test "the old card doesn't bring back an image whose contents and time were both corrected" {
  in_studio(() => {
    upload("one", "d1@0 n2@1 b3@2")
    _ = run_once()
    for word in ["b3@2", "b3@3"] {
      upload_pixels("corrections", word, "better")
      _ = run_once()
    }

    upload("again", "d1@0 n2@1 b3@2")
    expect run_once() == "" and delivered() == ["maya/elm/set-000003: A1 A2 better"]
    expect list("problems")
      == ["again/IMG_3.JPG: this image came earlier, and has since been replaced"]
  })
}

test "a repeated card that's cut short doesn't bring back a corrected record" {
  in_studio(() => {
    upload("one", card)
    _ = run_once()
    upload("corrections", "b3@3")
    _ = run_once()

    upload("again", card)
    write_file("in/again/IMG_3.JPG", "A")
    expect run_once() == "" and delivered() == ["maya/elm/set-000002: A1 A2 A3"]
    expect list("problems")
      == ["again/IMG_3.JPG: this is only a part of an image that came earlier"]
  })
}

test "the rest of an image doesn't undo a correction to its record" {
  corrected = each("b3@3", "b3@2")
  in_studio(() => {
    for (folder, word) in [("one", "n3@2"), ("corrections", corrected)] {
      upload(folder, "d1@0 n2@1 {word}")
      write_file("in/{folder}/IMG_3.JPG", "A")
      _ = run_once()
    }

    upload("again", "n3@2")
    expect run_once() == ""
    expect list("problems")
      == ["again/IMG_3.JPG: this record came earlier, and has since been corrected"]
  })
}

test "a card that comes again doesn't undo a correction to one of its two formats" {
  in_studio(() => {
    upload("one", "d1@0 n2@1 n3@2")
    write_file("in/one/IMG_3.JPG", "A")
    write_file("in/one/IMG_3.NEF", "raw")
    _ = run_once()
    upload_pixels("corrections", "b3@2", "A")
    expect run_once() == "delivered editors/maya/elm/set-000001\n"

    upload("again", "n3@2")
    expect run_once() == ""
  })
}

test "a part doesn't replace a whole image just because another was cut to the same bytes" {
  in_studio(() => {
    upload("one", "{card} d4@60")
    write_file("in/one/IMG_4.JPG", "A")
    _ = run_once()
    upload_pixels("corrections", "b3@2", "A")
    expect_no_work()
  })
}

// Takes the inbox away, and then puts back a copy of it.
fn restore_inbox(meanwhile: fn()) {
  backup = read_folder("in")
  remove_folder("in")
  write_file("in/.keep", "")
  meanwhile()
  write_folder("in", backup)
}

test "an inbox that's restored from a copy doesn't bring back the older of two corrections" {
  in_studio(() => {
    upload("one", card)
    for attempt in ["first try", "better"] {
      upload_pixels("corrections/{attempt}", "b3@2", attempt)
      _ = run_once()
    }

    restore_inbox(() => {})
    expect run_once() == "" and delivered() == ["maya/elm/set-000002: A1 A2 better"]
  })
}

type FrameIndex = Int where 0 <= it < 3
type Change = pixels | camera | counter | time | exposure(PlainExposure)

// Uploads the card, and then each of these corrections in turn.
fn take_and_correct(changes: [(FrameIndex, Change)]) {
  upload("one", card)
  _ = run_once()
  var records = shots(card).map(image => image.record)
  var contents = records.map(record => "A{record.counter}")
  for number, (index, change) in changes {
    edit record = records[index]
    edit pixels = contents[index]
    match change {
      :pixels => pixels = "{number}-{pixels}"
      :camera => record.camera = "B"
      :counter => record.counter += 10
      :time => record.time += 1s
      :exposure(plain) => record.exposure = plain.exposure()
    }

    upload_image("in/corrections/{number}", pixels, record)
    _ = run_once()
  }
}

fn expect_no_work() {
  incomplete = list("incomplete")
  expect run_once() == "" and list("incomplete") == incomplete
}

type Repeat = whole | cut_short | zero_filled | cut_short_correction | overwritten

test "whatever was corrected, and however the card comes again, it makes no work" (
  changes: [(FrameIndex, Change); 3],
  repeats: [Repeat; 3],
) {
  set_time_limit(120s)
  in_studio(() => {
    take_and_correct(changes)
    for index, image in shots(card) {
      record = image.record
      match repeats[index] {
        :whole => upload_image("in/again/{index}", "A{record.counter}", record)
        :cut_short => upload_image("in/again/{index}", "A", record)
        :zero_filled => upload_image("in/again/{index}", "A\0", record)
        :cut_short_correction => upload_image("in/corrections/again/{index}", "A", record)
        :overwritten => write_file("in/one/IMG_{record.counter}.JPG", "another house {index}")
      }
    }

    expect_no_work()
  })
}

test "whatever was corrected, the same inbox makes no work when it comes again" (
  changes: [Change; 4],
  is_seen_empty: Bool,
) {
  set_time_limit(120s)
  in_studio(() => {
    take_and_correct(changes.map(change => (FrameIndex(2), change)))
    remove_file("in/corrections/3.JPG")  // The last correction has to outlast its file.
    restore_inbox(() => if is_seen_empty { expect_no_work() })
    expect_no_work()
  })
}

test "a correction mends an image that first came under another extension" {
  in_studio(() => {
    upload("mailed", "b3@2")
    remove_file("in/mailed/IMG_3.JPG")
    write_file("in/mailed/IMG_3.jpeg", "A3")
    _ = run_once()
    upload("one", card)
    expect run_once() == ""

    upload("corrections", "b3@2")
    _ = run_once()
    expect delivered() == ["maya/elm/set-000001: A1 A2 A3"]
    restore_inbox(() => {})
    expect_no_work()
  })
}

test "a correction restores a good image that a copy with junk replaced" {
  longer = each("A2 junk", "A2\0\0")
  in_studio(() => {
    upload("one", card)
    _ = run_once()
    upload_pixels("second", "n2@1", longer)
    _ = run_once()
    expect delivered() == ["maya/elm/set-000002: A1 {longer} A3"]

    upload_pixels("corrections/one", "n2@1", "A2")
    expect run_once()
      == "withdrew editors/maya/elm/set-000002\ndelivered editors/maya/elm/set-000003\n"
    expect manifest(3).last() == "replaces: set-000002"
    expect list("problems").is_empty()

    upload("third", "d4@10500 n5@10501 b6@10502")
    upload_pixels("third", "n2@1", longer)
    expect run_once() == "delivered editors/raj/oak/set-000004\n"
    expect delivered() == ["maya/elm/set-000003: A1 A2 A3", "raj/oak/set-000004: A4 A5 A6"]
    expect named() == ["third/IMG_2.JPG"]
  })
}

test "a restored image outlasts the longer copy, whichever record each comes with" {
  words = ["n2@1", "b2@1", "n2@2"]
  (corrected, repeated) = (each(words), each(words))
  in_studio(() => {
    upload("one", card)
    _ = run_once()
    upload_pixels("second", "n2@1", "A2 junk")
    _ = run_once()
    upload_pixels("corrections/image", "n2@1", "A2")
    expect run_once() != ""
    upload_pixels("corrections/record", corrected, "A2")
    _ = run_once()
    upload_pixels("third", repeated, "A2 junk")
    expect run_once() == ""

    upload_pixels("corrections/record again", "n2@1", "A2")
    _ = run_once()
    expect delivered() is [only] and only.ends_with(": A1 A2 A3")
  })
}

const needs_new_folder =
  "this correction was made earlier, and has since been replaced, so a change needs a new folder"

test "an interrupted copy of an old correction doesn't undo a later one" {
  is_zero_filled = each(false, true)
  in_studio(() => {
    upload_all("one", shots_in("-2 0 +2", "A1@0 B2@1 C3@2"))
    _ = run_once()
    older = shots_in("-2 0 +2", "A1@60 B2@61 C3@62")
    if is_zero_filled {
      upload_image("in/corrections/1/IMG_2", "\0\0", older[1].record)
      _ = run_once()
    }

    upload_all("corrections/1", older)
    _ = run_once()
    upload_all("corrections/2", shots_in("-2 0 +2", "A1@10800 B2@10801 C3@10802"))
    _ = run_once()

    if is_zero_filled {
      upload_image("in/corrections/1/IMG_2", "\0\0", older[1].record)
    } else {
      upload("corrections/1", "n2@61")
    }

    for _ in 0..2 {
      expect_no_work()
      expect list("problems") == ["corrections/1/IMG_2.JPG: {needs_new_folder}"]
      upload_all("corrections/1", [older[1]])
    }

    expect delivered() == ["raj/oak/set-000003: A1 A2 A3"]
  })
}

const drawn_pixels = ["", "A2", "A2+", "mended"]
const drawn_words = ["n2@1", "b2@1", "n2@10801"]

type Folder = Int where 0 <= it < 3
type PixelsIndex = Int where 0 <= it < drawn_pixels.size
type WordIndex = Int where 0 <= it < drawn_words.size

// With no folder, it isn't a correction.
data Writing { folder: Folder?, pixels: PixelsIndex, word: WordIndex }

// Returns each image that's on record, with the word of its record.
fn on_record() -> List<(Str, Str)> {
  all = main_host().run_function(() => {
    Store.open("out").load().catalog.all() catch e { panic("it can't be read: {e}") }
  })

  drawn_pixels.flat_map(pixels => {
    drawn_words
      .filter(
        word => all.any(
          image => image.digest == sha256.sha256(pixels) and image.record == shots(word)[0].record
        )
      )
      .map(word => (pixels, word))
  })
}

test "once a correction has been replaced, nothing that's written under its name changes anything" (
  writings: [Writing; 10],
) {
  set_time_limit(120s)
  in_studio(() => {
    _ = run_once()
    var standing = Map<Text, (Str, Str)>(), replaced = Set<Text>()
    for number, writing in writings {
      folder = if writing.folder is some(name) { "corrections/{name}" } else { "{number}" }
      written = (drawn_pixels[writing.pixels], drawn_words[writing.word])
      before = on_record()
      upload_pixels(folder, written.1, written.0)
      _ = run_once()
      now = on_record()
      remove_folder("in/{number}")  // If it was refused, a later correction would let it in.

      if replaced.has(folder) {
        is_listed = list("problems").has("{folder}/IMG_2.JPG: {needs_new_folder}")
        expect now == before
        expect is_listed != now.has(written)
      } else if writing.folder is not none {
        // Any other correction is made, unless it's empty or a part of another image.
        expect now.has(written) or written.0 is "" | "A2"
        if now.has(written) { standing[folder] = written }
      }

      for name, made in standing {
        if not now.has(made) { replaced.add(name) }
      }
    }
  })
}

test "refused images and an old correction stay out, through one correction after another" {
  in_studio(() => {
    write_file("bookings.csv", bookings.replace("13:00", "11:00").replace("14:00", "12:00"))
    at_minute = [15, 45, 75, 105].map(minute => {
      shots_in("-2 0 +2", "A1@{60 * minute} B2@{60 * minute + 1} C3@{60 * minute + 2}")
    })

    upload_all("card", at_minute[0])
    _ = run_once()
    expect delivered() == ["maya/elm/set-000001: A1 A2 A3"] and are_lists_empty()

    upload_all("corrections/1", at_minute[1])
    var refused = [1, 2, 3].map(counter => "card/IMG_{counter}.JPG")
    for path in refused { write_file("in/{path}", "another house's {path}") }
    _ = run_once()
    expect delivered() == ["maya/elm/set-000002: A1 A2 A3"] and named() == refused

    upload_all("corrections/2", at_minute[2])
    _ = run_once()
    expect delivered() == ["raj/oak/set-000003: A1 A2 A3"] and named() == refused
    expect list("editors/raj/oak/set-000003/set")[5..] == ["replaces: set-000002"]

    upload("corrections/1", "n2@2701")
    refused.insert(0, "corrections/1/IMG_2.JPG")
    expect run_once() == "" and list("incomplete").is_empty() and named() == refused

    upload_all("corrections/1", [at_minute[1][1]])
    for step in 3..=4 {
      for image in at_minute[step - 1] {
        counter = image.record.counter
        upload_image("in/corrections/{step}/IMG_{counter}", "mended{counter}", image.record)
      }
    }

    _ = run_once()
    expect delivered() == ["raj/oak/set-000004: mended1 mended2 mended3"]
    expect list("editors/raj/oak/set-000004/set")[5..] == ["replaces: set-000003"]
    expect list("incomplete").is_empty() and named() == refused
  })
}
