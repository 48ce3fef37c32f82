// Tests that an image which is copied over a taken one never gets that one's record.
import server/scenarios { remove_file, write_file }
import ./studio {
  are_lists_empty, card, card_at_oak, delivered, first_set, in_studio, list, named, read_folder,
  remove_folder, run_once, upload, upload_pixels, write_folder,
}

with scenarios

fn overwrite_card() {
  for counter in 1..=3 { write_file("in/card/IMG_{counter}.JPG", "other{counter}") }
}

test "an image that's copied over the last card's doesn't take its corrected record" {
  in_studio(() => {
    upload("one", card)
    _ = run_once()
    upload("corrections", "b3@3")
    _ = run_once()

    write_file("in/one/IMG_3.JPG", "another house")
    expect run_once() == "" and delivered() == ["maya/elm/set-000002: A1 A2 A3"]
  })
}

test "images that were copied over a card's stay refused, whenever its times are corrected" {
  is_copied_first = each(false, true)
  in_studio(() => {
    upload("card", card)
    _ = run_once()
    for is_copy in [is_copied_first, not is_copied_first] {
      if is_copy { overwrite_card() } else { upload("corrections/1", card_at_oak) }
      _ = run_once()
    }

    upload("corrections/2", "n50@600")
    expect run_once() == "" and delivered() == ["raj/oak/set-000002: A1 A2 A3"]
    expect named() == ["card/IMG_1.JPG", "card/IMG_2.JPG", "card/IMG_3.JPG"]
  })
}

const other_images = ["other", "oth", "another", ""]
type ImageIndex = Int where 0 <= it < other_images.size

type Correction = time | counter | format | pixels | unrelated

type Event =
  | overwrite(ImageIndex)
  | correct(Correction)
  | restore_card(is_seen_gone: Bool)
  | upload_card_again
  | give_bracket

// A correction to the card's one image, as the last one left it.
data Corrected { counter: Int = 1, second: Int = 0, format: Text = "JPG", pixels: Text = "A1" }

fn Corrected.send(edit self, folder: Str, correction: Correction) {
  match correction {
    :time => @second += 10800
    :counter => @counter += 1
    :format => @format += "x"
    :pixels => @pixels = "mended {@pixels}"
    :unrelated => return upload(folder, "n50@600")
  }

  upload(folder, "d{@counter}@{@second}")
  remove_file("in/{folder}/IMG_{@counter}.JPG")
  write_file("in/{folder}/IMG_{@counter}.{@format}", @pixels)
}

test "whatever happens next, an image that was copied over a taken one stays refused and listed" (
  earlier: Correction?,
  is_over_repeat: Bool,
  events: [Event; 6],
) {
  set_time_limit(120s)
  in_studio(() => {
    var corrected = Corrected {}
    upload(if is_over_repeat { "first" } else { "card" }, "d1@0")
    _ = run_once()
    if earlier is some(correction) { corrected.send("corrections/earlier", correction) }
    if is_over_repeat { upload("card", "d1@0") }
    _ = run_once()
    write_file("in/card/IMG_1.JPG", "other")
    _ = run_once()

    var refused: List<Text> = ["card/IMG_1.JPG"]
    for number, event in events {
      files = read_folder("in/card")
      match event {
        :overwrite(index) => write_file("in/card/IMG_1.JPG", other_images[index])
        :correct(correction) => corrected.send("corrections/{number}", correction)
        :restore_card(is_seen_gone) => {
          remove_folder("in/card")
          if is_seen_gone {
            upload("meanwhile", "n60@900")
            _ = run_once()
          }

          write_folder("in/card", files)
        }
        :upload_card_again => {
          write_folder("in/again {number}", files)
          refused.push("again {number}/IMG_1.JPG")
        }
        :give_bracket => {}
      }

      _ = run_once(if event is :give_bracket { "--bracket 'a=-2 0 +2'" } else { "" })
      expect refused.all(path => named().has(path))
    }
  })
}

test "those images are taken as a correction, or once their own records have come" {
  folder = each("card", "corrections/2")
  in_studio(() => {
    upload("card", card)
    _ = run_once()
    overwrite_card()
    upload("corrections/1", card_at_oak)
    _ = run_once()

    upload(folder, if folder == "card" { "d1@60 n2@61 b3@62" } else { card })
    for counter in 1..=3 {
      write_file("in/{folder}/IMG_{counter}.JPG", "other{counter}")
    }

    _ = run_once()
    expect delivered()
      == ["maya/elm/set-000003: other1 other2 other3", "raj/oak/set-000002: A1 A2 A3"]
    expect named().is_empty()
  })
}

test "from another folder they're still refused, and a correction brings in just its own" {
  in_studio(() => {
    upload("card", card)
    _ = run_once()
    expect delivered() == [first_set] and are_lists_empty()

    upload("corrections/1", card_at_oak)
    overwrite_card()
    expect run_once()
      == "withdrew editors/maya/elm/set-000001\ndelivered editors/raj/oak/set-000002\n"
    expect named() == ["card/IMG_1.JPG", "card/IMG_2.JPG", "card/IMG_3.JPG"]

    upload_pixels("again", "d1@0", "other1")
    upload_pixels("again", "n2@1", "other2")
    upload_pixels("corrections/2", "b3@2", "other3")
    expect run_once() == "" and delivered() == ["raj/oak/set-000002: A1 A2 A3"]
    expect list("incomplete") == ["2027-01-08 10:00:02 A jpg #3 (elm): lacks dark and normal"]
    expect named() == ["again/IMG_1.JPG", "again/IMG_2.JPG", "card/IMG_1.JPG", "card/IMG_2.JPG"]
  })
}

test "images that came with their own records are judged again, even if they came in parts" {
  (folder, start, is_corrected_first) =
    (each("card", "second"), each("", "oth", "\0\0"), each(false, true))
  in_studio(() => {
    upload("card", card)
    _ = run_once()
    if is_corrected_first { upload("corrections/1", card_at_oak) }
    upload(folder, card)
    for is_whole in [false, true] {
      for counter in 1..=3 {
        write_file(
          "in/{folder}/IMG_{counter}.JPG",
          if is_whole { "{counter}other" } else { start.replace("oth", "{counter}oth") },
        )
      }

      _ = run_once()
    }

    upload("corrections/1", card_at_oak)
    _ = run_once()
    expect delivered().map(set => set.cut(':').1) == [" 1other 2other 3other", " A1 A2 A3"]
    expect named().is_empty()
  })
}

test "an image stays refused if it was copied over a repeat of one that has since been mended" {
  repeat = each("A1", "A")
  in_studio(() => {
    upload("first", "d1@0")
    _ = run_once()
    var corrected = Corrected {}
    corrected.send("corrections/1", :pixels)
    upload("card", "d1@0")
    for pixels in [repeat, "other"] {
      write_file("in/card/IMG_1.JPG", pixels)
      _ = run_once()
    }

    corrected.send("corrections/2", :time)
    expect run_once() == "" and named() == ["card/IMG_1.JPG"]
  })
}
