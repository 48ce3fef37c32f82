// Tests that an old set is withdrawn before its replacement appears, which then names it.
import server/scenarios { read_file, remove_file, run_command, write_file }
import ./samples { shots }
import ./studio {
  bookings, card, card_at_oak, delivered, files_below, in_studio, list, manifest, once,
  remove_folder, run_once, upload, upload_image,
}

with scenarios

test "a late image withdraws the old set before its replacement appears" {
  in_studio(() => {
    upload("one", "n2@1 b3@2 d4@8")
    _ = run_once()
    write_file("out/editors/maya/elm/set-000001/merged.psd", "an hour's work")

    upload("one", "d1@0")
    expect run_once()
      == "withdrew editors/maya/elm/set-000001\ndelivered editors/maya/elm/set-000002\n"
    expect delivered() == ["maya/elm/set-000002: A1 A2 A3"]
    expect read_file("out/editors/maya/elm/set-000001.WITHDRAWN.txt")
      == "Stop work on set-000001. It's withdrawn, because its images have changed or been regrouped.\n"
    expect manifest(2).last() == "replaces: set-000001"
    expect read_file("out/withdrawn/set-000001/merged.psd") == "an hour's work"
  })
}

test "an editor who has taken a set away is still told that it's withdrawn" {
  in_studio(() => {
    upload("one", "d1@0 n2@1 b3@2")
    _ = run_once()
    remove_folder("out/editors/maya")
    write_file("bookings.csv", bookings.replace("maya", "raj"))
    _ = run_once()
    expect files_below("out/editors/maya") == ["out/editors/maya/elm/set-000001.WITHDRAWN.txt"]
    expect delivered() == ["raj/elm/set-000002: A1 A2 A3"]
  })
}

test "a withdrawal that fails holds up its replacement, and nothing else" {
  in_studio(() => {
    upload("one", "n2@1 b3@2 d4@8")
    _ = run_once()
    write_file("out/withdrawn", "a file that's in the way")
    upload("one", "d1@0 d7@60 n8@61 b9@62")
    expect run_command(once).exit_code == 1
    expect delivered() == ["maya/elm/set-000001: A4 A2 A3", "maya/elm/set-000002: A7 A8 A9"]

    remove_file("out/withdrawn")
    _ = run_once()
    expect delivered() == ["maya/elm/set-000002: A7 A8 A9", "maya/elm/set-000003: A1 A2 A3"]
  })
}

test "a notice that can't be written holds up the replacement, even if the set has been taken" {
  in_studio(() => {
    upload("one", "d1@0 n2@1 b3@2")
    _ = run_once()
    remove_folder("out/editors/maya")
    write_file("out/editors/maya", "a file that's in the way")
    write_file("bookings.csv", bookings.replace("maya", "raj"))
    expect run_command(once).exit_code == 1 and delivered().is_empty()

    remove_file("out/editors/maya")
    expect run_once()
      == "withdrew editors/maya/elm/set-000001\ndelivered editors/raj/elm/set-000002\n"
  })
}

test "a set names the one that it replaces, even if all three images were cut short" {
  in_studio(() => {
    upload("one", "d11@0 n12@1 b13@2")
    for at, start in ["A", "A1", "A\0"] { write_file("in/one/IMG_{11 + at}.JPG", start) }
    _ = run_once()
    upload("one", "d11@0 n12@1 b13@2")
    _ = run_once()
    expect manifest(2).last() == "replaces: set-000001"
  })
}

// Puts the card in this folder of corrections/, with its images mended or not.
fn correct_card(folder: Str, words: Str, is_mended: Bool = false) {
  for image in shots(words) {
    counter = image.record.counter
    pixels = if is_mended { "mended{counter}" } else { "A{counter}" }
    upload_image("in/corrections/{folder}/IMG_{counter}", pixels, image.record)
  }
}

test "after a correction in two steps, the new set waits for the old one's withdrawal, and names it" {
  is_one_run = each(false, true)
  in_studio(() => {
    upload("one", card)
    _ = run_once()
    write_file("out/withdrawn", "a file that's in the way")
    correct_card("1", card, is_mended: true)
    if not is_one_run { expect run_command(once).exit_code == 1 }
    correct_card("2", card_at_oak, is_mended: true)
    expect run_command(once).exit_code == 1 and delivered() == ["maya/elm/set-000001: A1 A2 A3"]

    remove_file("out/withdrawn")
    expect run_once()
      == "withdrew editors/maya/elm/set-000001\ndelivered editors/raj/oak/set-000002\n"
    expect list("editors/raj/oak/set-000002/set").last() == "replaces: set-000001"
  })
}

type Step = mended | completed | delayed | renumbered
type StepIndex = Int where 0 <= it < 4

test "however many steps lie between two sets, the later one is the earlier one's replacement" (
  steps: [Step; 4],
  is_run_after: [Bool; 4],
  moves_at: StepIndex,
  is_elm_cleared: Bool,
) {
  set_time_limit(120s)
  in_studio(() => {
    upload("one", card)
    _ = run_once()
    write_file("out/withdrawn", "a file that's in the way")
    if is_elm_cleared {
      write_file("bookings.csv", bookings.replace("elm,a", "ash,c"))
    }

    // One of the steps moves the card to a quarter of an hour before oak.
    var photos = shots(card).map(image => ("A{image.record.counter}", image.record))
    for number, step in steps {
      is_completion = step is :completed and number != moves_at
      for edit photo in photos {
        match step {
          _ if number == moves_at => photo.1.time += 165m
          :mended => photo.0 = "{number}-{photo.0}"
          :completed => photo.0 += "+"
          :delayed => photo.1.time += 1m
          :renumbered => photo.1.counter += 10
        }

        folder = if is_completion { "{number}" } else { "corrections/{number}" }
        upload_image("in/{folder}/IMG_{photo.1.counter}", photo.0, photo.1)
      }

      // A run takes corrections first, so a completion needs one before the next step.
      if is_run_after[number] or is_completion {
        expect run_command(once).exit_code == 1
        expect delivered() == ["maya/elm/set-000001: A1 A2 A3"]
      }
    }

    remove_file("out/withdrawn")
    expect run_once().starts_with("withdrew editors/maya/elm/set-000001\n")
    if is_elm_cleared {
      expect delivered().is_empty() and list("unassigned").size == 1
      write_file("bookings.csv", bookings)
      _ = run_once()
    }

    expect delivered() == ["raj/oak/set-000002: {photos.map(photo => photo.0).join(" ")}"]
    expect list("editors/raj/oak/set-000002/set")[5..] == ["replaces: set-000001"]
  })
}
