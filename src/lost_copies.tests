// Tests what the real main does once its copies of some images have been deleted.
import codec
import sha256
import server/scenarios {
  becomes_true, power_loss, read_file, remove_file, run_command, start_command, wait, write_file,
}
import ./studio {
  card, delivered, first_set, in_studio, list, named, once, remove_folder, run_once, upload,
  upload_pixels, watching,
}

with scenarios

const originals = "out/.exposures/originals"

fn copy_of(pixels: Str) -> Text { "{originals}/{codec.hex(sha256.sha256(pixels))}" }

fn take_and_lose_two_frames() {
  upload("one", "d1@0 n2@1")
  _ = run_once()
  for pixels in ["A1", "A2"] { remove_file(copy_of(pixels)) }
}

test "uploading images again restores their copies, and delivers the set that's owed" {
  folder = each("one", "again", "corrections")
  in_studio(() => {
    take_and_lose_two_frames()
    upload(folder, card)
    _ = run_once()
    expect delivered() == [first_set] and list("problems").is_empty()
  })
}

test "restoring a copy makes no work for a set that was delivered" {
  in_studio(() => {
    upload("one", card)
    _ = run_once()
    remove_file(copy_of("A2"))
    remove_folder("out/editors/maya")
    upload("again", card)
    expect run_once() == "" and delivered().is_empty() and read_file(copy_of("A2")) == "A2"
  })
}

test "the copies are restored even if their whole folder goes while the watcher runs" {
  in_studio(() => {
    upload("one", "d1@0 n2@1")
    process = start_command(watching)
    wait(10s)
    remove_folder("out/.exposures/originals")
    upload("again", card)
    expect becomes_true(10s, () => delivered() == [first_set])
    process.signal(:term)
  })
}

test "whatever fails as copies are restored, they outlast their uploads and a power cut" {
  set_time_limit(120s)
  in_studio(() => {
    take_and_lose_two_frames()
    upload("again", "d1@0 n2@1")
    _ = simulate(() => run_command(once))
    _ = run_once()
    power_loss()
    remove_folder("in/again")
    upload("late", "b3@2")
    _ = run_once()
    expect delivered() == [first_set]
  })
}

fn deliver_and_lose_normal_frame() {
  upload("one", card)
  _ = run_once()
  remove_file(copy_of("A2"))
}

test "a correction replaces an image whose copy is lost, so the set that's owed is delivered" {
  in_studio(() => {
    take_and_lose_two_frames()
    upload("late", "d1@0 b3@2")
    expect run_command(once).exit_code == 1
    upload_pixels("corrections", "n2@1", "mended")
    _ = run_once()
    expect delivered() == ["maya/elm/set-000001: A1 mended A3"]
    expect list("problems").is_empty()
  })
}

test "an upload from anywhere else doesn't replace an image whose copy is lost" {
  pixels = each("mended", "A", "A2 and more")
  in_studio(() => {
    deliver_and_lose_normal_frame()
    upload_pixels("again", "n2@1", pixels)
    expect run_command(once).exit_code == 1 and delivered() == [first_set]
    expect named() == ["again/IMG_2.JPG"]
  })
}

test "a lost image that was replaced only comes back as a correction, even over a part of it" {
  pixels = each("mended", "A", "A2 and more")
  in_studio(() => {
    deliver_and_lose_normal_frame()
    upload_pixels("corrections/one", "n2@1", pixels)
    _ = run_once()
    upload("again", card)
    expect run_once() == "" and delivered() == ["maya/elm/set-000002: A1 {pixels} A3"]

    upload_pixels("corrections/two", "n2@1", "A2")
    _ = run_once()
    expect delivered() == ["maya/elm/set-000003: A1 A2 A3"]
  })
}

test "a lost image that was replaced holds up neither the next correction nor another format" {
  in_studio(() => {
    deliver_and_lose_normal_frame()
    for pixels in ["mended", "better"] {
      upload_pixels("corrections/{pixels}", "n2@1", pixels)
      _ = run_once()
    }

    write_file("in/one/IMG_2.NEF", "raw")
    expect run_once() == "" and delivered() == ["maya/elm/set-000003: A1 better A3"]
    expect read_file(copy_of("raw")) == "raw" and list("problems").is_empty()
  })
}
