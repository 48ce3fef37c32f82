// Tests intake alone, on a fake disk. corrections.tests and overwritten.tests try its rules through
// the real main.
import file_details
import sha256
import system { FakeDisk }
import zone { Zone }
import ./inbox { Settling }
import ./samples { at }
import ./store { Store }
import ./studio { record_text }

with Fs, Disk, FileInfo, FileControl = FakeDisk.new()

fn upload(name: Str, pixels: Str, counter: Int) {
  folder = io.Folder.open_or_create("in")
  folder.save("{name}.jpg", pixels)
  folder.save("{name}.txt", record_text("a", counter, at(0), "0"))
}

// Runs an intake from the saved state. `meanwhile` comes between the listing and the reading.
fn take_all_with(meanwhile: fn() fails io.Error) -> Outcome {
  folder = io.Folder.open_to_read("in")
  var files = Settling.new(0s), problems = List<Problem>()
  _ = files.observe(inbox.list(folder, edit problems), Clock.monotonic())
  meanwhile()

  opened = Store.open("out")
  reader = Reader { folder, files, store: opened, local: Zone.new_utc() }
  var state = opened.load()
  outcome = Intake { reader, camera_brackets: Map() }.run(edit state)
  opened.save(state)
  outcome
}

fn take_all() -> Outcome {
  take_all_with(() => {})
}

fn refusals() -> List<Text> { take_all().problems.map(problem => problem.message) }

fn kept() -> List<Text> {
  opened = Store.open("out")
  opened.load().catalog.all().map(image => opened.out.read_text(store.original(image.digest)))
}

test "an image is kept once, whatever it's called, and outlasts its upload" {
  upload("1", "kitchen", 1)
  upload("copy of 1", "kitchen", 1)
  expect take_all() == Outcome { has_changed_state: true }
  expect take_all() == Outcome {}
  io.remove_tree("in")
  expect kept() == ["kitchen"]
}

test "a new card that overwrites the last isn't paired with what's left of it" {
  upload("1", "kitchen", 1)
  _ = take_all()
  if each(true, false) {
    upload("1", "garden", 1)
    expect refusals() == ["a different image came earlier as A #1, normal, 2027-01-08 10:00:00"]
  } else {
    upload("1", "kitchen", 2)
    expect refusals() == ["this image came earlier as A #1, normal, 2027-01-08 10:00:00"]
  }

  upload("1", "garden", 2)
  expect refusals().is_empty() and kept() == ["kitchen", "garden"]
}

test "a whole image wins over an interrupted upload of it, whichever comes first" {
  start = each("kit", "kitchen".repeat(20_000))
  whole = "{start}chen"
  var copies = [whole, start + each("", "\0\0\0\0")]
  if each(true, false) { copies.reverse() }
  for pixels in copies {
    upload("1", pixels, 1)
    expect refusals().is_empty()
  }

  expect kept() == [whole]
}

test "a frame's second format is taken after its first has been completed" {
  upload("1", each("kit", "\0\0\0"), 1)
  io.save("in/1.nef", "")
  _ = take_all()
  io.save("in/1.jpg", "kitchen")
  io.save("in/1.nef", "raw kitchen")
  expect refusals().is_empty() and kept() == ["kitchen", "raw kitchen"]
}

test "after a correction the catalog has just what it says, whichever parts of it differ" {
  upload("1", "kitchen", 1)
  _ = take_all()
  (pixels, counter, format) = (each("kitchen", "garden"), each(1, 2), each("jpg", "jpeg"))
  io.make_folders("in/corrections")
  upload("2", pixels, counter)
  io.rename("in/2.jpg", "in/corrections/2.{format}")
  io.rename("in/2.txt", "in/corrections/2.txt")
  expect refusals().is_empty()

  all = Store.open("out").load().catalog.all()
  copies = all.filter(image => image.digest == sha256.sha256(pixels))
  expect copies is [only] and only.record.counter == counter and only.format == format
}

const versions = ["kit", "kitchen", "kitchen junk", "kitchen junk and more", "kitchen dirt", "hall"]
type VersionIndex = Int where 0 <= it < versions.size

// A plain model of one frame. The last image that it has had is the one on record.
data FrameModel { had: List<Text>, is_restored: Bool = false }

fn FrameModel.offer(edit self, pixels: Str, is_correction: Bool) {
  current = @had[@had.size - 1]
  is_part = @had.any(earlier => earlier.starts_with(pixels))
  is_taken = if is_correction {
    pixels != current and (@had.has(pixels) or not is_part)
  } else {
    pixels.starts_with(current) and not (is_part or @is_restored)
  }

  if is_taken {
    @is_restored = @had.has(pixels)
    @had.push(pixels)
  }
}

test "a correction brings back any image that a frame has had, and no upload then replaces it" (
  offers: [(VersionIndex, Bool); 10],
) {
  io.make_folders("in/corrections")
  upload("first", "kitchen", 1)
  _ = take_all()
  var model = FrameModel { had: ["kitchen"] }
  for number, (version, is_correction) in offers {
    model.offer(versions[version], is_correction)

    // The earlier uploads are still in the inbox, and a correction may have made room for one.
    for (earlier, was_correction) in offers[..number] {
      if not was_correction { model.offer(versions[earlier], is_correction: false) }
    }

    upload(if is_correction { "corrections/{number}" } else { "{number}" }, versions[version], 1)
    expect take_all().failures.is_empty() and kept() == model.had.last_items(1)
  }
}

test "an image that never left its frame isn't restored, so its rest still completes it" {
  io.make_folders("in/corrections")
  for pixels in ["k", "kit"] {
    upload("1", pixels, 1)
    _ = take_all()
  }

  for stops in ["2", "0"] {
    upload("corrections/1", "kit", 1)
    record = io.read_text("in/1.txt").replace("exposure: 0", "exposure: {stops}")
    io.save("in/corrections/1.txt", record)
    _ = take_all()
  }

  upload("again", "kitchen", 1)
  expect refusals().is_empty() and kept() == ["kitchen"]
}

test "a part is still refused if only another frame, or another format, has had it" {
  (format, counter) = each(("jpg", 2), ("nef", 1))
  io.make_folders("in/corrections")
  upload("1", "kitchen", 1)
  for pixels in ["kit", "kitten"] {
    upload("2", pixels, counter)
    io.rename("in/2.jpg", "in/2.{format}")
    expect refusals().is_empty()
  }

  upload("corrections/1", "kit", 1)
  expect refusals() == ["this is only a part of A #1, normal, 2027-01-08 10:00:00"]
  expect kept() == ["kitchen", "kitten"]
}

test "what becomes of a corrected image doesn't depend on whether its frame has a second format" {
  first = each("kit", "kitchen")
  (fixed, counter) = each((first, 2), ("hall", 1))
  (name, again) = (each("1", "again"), each(versions))
  var outcomes = List<List<Text>>()
  for has_raw in [false, true] {
    io.remove_tree("in")
    io.remove_tree("out")
    io.make_folders("in/corrections")
    upload("1", first, 1)
    if has_raw { io.save("in/1.nef", "raw") }
    _ = take_all()
    upload("corrections/1", fixed, counter)
    _ = take_all()

    if name == "1" { io.save("in/1.jpg", again) } else { upload(name, again, 1) }
    _ = take_all()
    outcomes.push(kept().filter(pixels => pixels != "raw"))
  }

  expect outcomes[0].has(fixed) and outcomes[1] == outcomes[0]
}

type Choice = Int where 0 <= it < 3
data Arrival { version: VersionIndex, counter: Choice, is_correction: Bool }

fn Arrival.upload_as(self, name: Str) {
  folder = if @is_correction { "corrections/" } else { "" }
  upload(folder + name, versions[@version], @counter)
}

test "whatever has been taken, uploading it again restores each lost copy and changes no more" (
  arrivals: [Arrival; 5],
  is_lost: [Bool; 5],
  has_new_names: Bool,
) {
  io.make_folders("in/corrections")
  var taken = Map<Int, Arrival>()
  for number, arrival in arrivals {
    arrival.upload_as("{number}")
    is_refused = take_all().problems.any(problem => problem.subject.ends_with("{number}.jpg"))
    if not is_refused { taken[number] = arrival }
    io.remove_tree("in")
    io.make_folders("in/corrections")
  }

  images = kept()
  originals = io.Folder.open_to_edit("out/.exposures/originals")
  names = originals.list_names()
  for index, name in names {
    if is_lost[index] { originals.remove(name) }
  }

  for number, arrival in taken {
    if has_new_names {
      Arrival { ..arrival, is_correction: false }.upload_as("again {number}")
    } else {
      arrival.upload_as("{number}")
    }
  }

  _ = take_all()
  expect originals.list_names() == names
  expect take_all().failures.is_empty() and kept() == images
}

test "a refusal is reported until the upload is mended" {
  upload("1", "", 1)
  expect refusals() == ["the image is empty"] and refusals() == ["the image is empty"]
  upload("1", "kitchen", -1)
  expect refusals() == ["the record's counter must be a whole number from 0 to 4294967295"]
  upload("1", "kitchen", 1)
  expect refusals().is_empty() and kept() == ["kitchen"]
}

test "a huge record is refused unread" {
  upload("1", "kitchen", 1)
  io.open_to_write("in/1.txt").resize(reading.max_record_bytes + 1)
  expect refusals() == ["the record is over 16 MiB"]
}

test "an image that changes after it has settled is left for later" {
  upload("1", "kit", 1)
  expect take_all_with(() => io.save("in/1.jpg", "kitchen")).failures.size == 1
  expect kept().is_empty()
}

test "an image that doesn't fit on the disk doesn't hide or hold up the ones after it" {
  upload("1", "a film".repeat(5000), 1)
  upload("2", "a longer film".repeat(5000), 2)
  upload("3", "kitchen", 3)
  upload("4", "", 4)
  Fs.free_bytes = 20_000
  outcome = take_all()
  expect outcome.failures.map(failure => failure.subject) == ["1.jpg", "2.jpg"]
  expect outcome.problems.map(problem => problem.subject) == ["4.jpg"] and kept() == ["kitchen"]
}

type Units = Int where 0 <= it <= 20
data DrawnUpload { size: Units, is_unreadable: Bool }

test "each upload is taken or else named, however little room there is" (
  offers: [DrawnUpload; 5],
  room: Units,
) {
  contents = List.filled_by(5, index => "{index}".repeat(10_000 * offers[index].size))
  for index, pixels in contents {
    upload("{index}", pixels, index)
    if offers[index].is_unreadable { file_details.chmod("in/{index}.jpg", 0) }
  }

  Fs.free_bytes = 10_000 * room + 5000  // No image fits in the last part, but the state does.
  outcome = take_all()
  named = (outcome.failures + outcome.problems).map(problem => problem.subject)
  for index, pixels in contents { expect kept().has(pixels) != named.has("{index}.jpg") }
}
