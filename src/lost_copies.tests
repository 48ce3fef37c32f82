// Tests what the real main does once its copies of some images have been deleted.
import codec
import sha256
import server/scenarios {
  becomes_true, power_loss, read_file, remove_file, run_command, start_command, wait,
}
import ./studio { delivered, in_studio, once, remove_folder, run_once, upload, watching }

with scenarios

const card = "d1@0 n2@1 b3@2"
const first_set = "maya/elm/set-000001: A1 A2 A3"
const originals = "out/.exposures/originals"

fn copy_of(pixels: Str) -> Text { "{originals}/{codec.hex(sha256.sha256(pixels))}" }

fn take_and_lose_two_frames() {
  upload("one", "d1@0 n2@1")
  _ = run_once()
  for pixels in ["A1", "A2"] { remove_file(copy_of(pixels)) }
}

test "uploading images again restores their copies, and delivers the set that's owed" {
  folder = each("one", "again", "corrections")
  in_studio(() => {
    take_and_lose_two_frames()
    upload(folder, card)
    _ = run_once()
    expect delivered() == [first_set] and read_file("out/problems.txt") == ""
  })
}

test "restoring a copy makes no work for a set that was delivered" {
  in_studio(() => {
    upload("one", card)
    _ = run_once()
    remove_file(copy_of("A2"))
    remove_folder("out/editors/maya")
    upload("again", card)
    expect run_once() == "" and delivered().is_empty() and read_file(copy_of("A2")) == "A2"
  })
}

test "the copies are restored even if their whole folder goes while the watcher runs" {
  in_studio(() => {
    upload("one", "d1@0 n2@1")
    process = start_command(watching)
    wait(10s)
    remove_folder("out/.exposures/originals")
    upload("again", card)
    expect becomes_true(10s, () => delivered() == [first_set])
    process.signal(:term)
  })
}

test "whatever fails as copies are restored, they outlast their uploads and a power cut" {
  set_time_limit(120s)
  in_studio(() => {
    take_and_lose_two_frames()
    upload("again", "d1@0 n2@1")
    _ = simulate(() => run_command(once))
    _ = run_once()
    power_loss()
    remove_folder("in/again")
    upload("late", "b3@2")
    _ = run_once()
    expect delivered() == [first_set]
  })
}
