// Tests what the real main does once its copies of some images have been deleted.
import codec
import sha256
import server/scenarios { read_file, remove_file }
import ./studio { delivered, in_studio, run_once, upload }

with scenarios

const card = "d1@0 n2@1 b3@2"
const first_set = "maya/elm/set-000001: A1 A2 A3"
const originals = "out/.exposures/originals"

fn copy_of(pixels: Str) -> Text { "{originals}/{codec.hex(sha256.sha256(pixels))}" }

fn take_and_lose_two_frames() {
  upload("one", "d1@0 n2@1")
  _ = run_once()
  for pixels in ["A1", "A2"] { remove_file(copy_of(pixels)) }
}

test "uploading images again restores their copies, and delivers the set that's owed" {
  folder = each("one", "again", "corrections")
  in_studio(() => {
    take_and_lose_two_frames()
    upload(folder, card)
    _ = run_once()
    expect delivered() == [first_set] and read_file("out/problems.txt") == ""
  })
}
