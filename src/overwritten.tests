// Tests that an image which is copied over a taken one never gets that one's record.
import server/scenarios { write_file }
import ./studio { delivered, in_studio, named, run_once, upload }

with scenarios

const card = "d1@0 n2@1 b3@2"
const card_at_oak = "d1@10800 n2@10801 b3@10802"

fn overwrite_card() {
  for counter in 1..=3 { write_file("in/card/IMG_{counter}.JPG", "other{counter}") }
}

test "images that were copied over a card's stay refused, whenever its times are corrected" {
  is_copied_first = each(false, true)
  in_studio(() => {
    upload("card", card)
    _ = run_once()
    for is_copy in [is_copied_first, not is_copied_first] {
      if is_copy { overwrite_card() } else { upload("corrections/1", card_at_oak) }
      _ = run_once()
    }

    upload("corrections/2", "n50@600")
    expect run_once() == "" and delivered() == ["raj/oak/set-000002: A1 A2 A3"]
    expect named() == ["card/IMG_1.JPG", "card/IMG_2.JPG", "card/IMG_3.JPG"]
  })
}
