// Helpers for the tests that run the real main on a simulated machine.
import io
import server/scenarios { main_host, read_file, run_command, write_file }
import ./brackets { Name }
import ./images { Image }
import ./main
import ./records { Exposure, Record }
import ./samples { at, placed, shots }

pub const watching = "--inbox in --calendar bookings.csv --out out"
pub const once = "{watching} --once"

pub const bookings = """
  booking,camera,start,end,editor
  elm,a,2027-01-08 10:00,2027-01-08 11:00,maya
  oak,a,2027-01-08 13:00,2027-01-08 14:00,raj
  fir,b,2027-01-08 10:00,2027-01-08 11:00,raj
  """

// One view that was shot at elm, the same with oak's times, and its line of `delivered()`.
pub const card = "d1@0 n2@1 b3@2"
pub const card_at_oak = "d1@10800 n2@10801 b3@10802"
pub const first_set = "maya/elm/set-000001: A1 A2 A3"

pub fn in_studio(scene: fn()) {
  scenarios.run(
    main.main,
    autostart: false,
    files: [("bookings.csv", bookings), ("in/.keep", "")],
    scene,
  )
}

pub fn upload(folder: Str, words: Str, camera: Str = "A") {
  upload_all(folder, shots(words, camera))
}

// Each image's contents are its camera and counter, such as A7.
pub fn upload_all(folder: Str, all: [Image]) {
  for image in all {
    counter = image.record.counter
    upload_image("in/{folder}/IMG_{counter}", "{image.record.camera}{counter}", image.record)
  }
}

// Uploads one frame, with these contents in place of the usual ones.
pub fn upload_pixels(folder: Str, word: Str, pixels: Str) {
  record = shots(word)[0].record
  upload_image("in/{folder}/IMG_{record.counter}", pixels, record)
}

pub fn upload_image(stem: Str, pixels: Str, record: Record) {
  var exposure = "{record.exposure}", line: Text? = none
  if record.exposure is :placed(place) {
    exposure = place.value().text()
    line = place.bracket.map(value => value.text()).join(" ")
  }

  write_file("{stem}.JPG", pixels)
  write_file("{stem}.txt", record_text(record.camera, record.counter, record.time, exposure, line))
}

// The record has its exposure and any bracket line just as they're spelled here.
pub fn upload_spelled(
  folder: Str,
  counter: Int,
  second: Int,
  exposure: Str,
  line: Str?,
  camera: Str = "A",
) {
  stem = "in/{folder}/IMG_{counter}"
  write_file("{stem}.JPG", "{camera}{counter}")
  write_file("{stem}.txt", record_text(camera, counter, at(second), exposure, line))
}

pub fn record_text(
  camera: Str,
  counter: Int,
  time: Moment,
  exposure: Str,
  line: Str? = none,
) -> Text {
  text = "camera: {camera}\ncounter: {counter}\ntime: {time}\nexposure: {exposure}\n"
  if line is some(values) { "{text}bracket: {values}\n" } else { text }
}

pub fn remove_bracket_lines(folder: Str) {
  for name, contents in read_folder(folder) {
    if name.ends_with(".txt") {
      write_file("{folder}/{name}", contents.cut_text("bracket:").0)
    }
  }
}

// Runs the program until it has dealt with the inbox, and returns its log.
pub fn run_once(options: Str = "") -> Text {
  result = run_command("{once} {options}")
  expect (result.exit_code, result.stderr) is (0, _)
  result.stderr
}

pub fn files_below(folder: Str) -> List<Text> {
  all = main_host().edit_disk(disk => disk.files.keys())
  all.filter(path => path.starts_with("{folder}/")).sorted()
}

// Returns each file's contents, by its path below the folder.
pub fn read_folder(folder: Str) -> Map<Text, Text> {
  Map.of(files_below(folder), path => {
    (Text(path.trim_prefix("{folder}/")), read_file(path) else panic("it was listed"))
  })
}

pub fn write_folder(folder: Str, files: Map<Text, Text>) {
  for name, contents in files { write_file("{folder}/{name}", contents) }
}

pub fn remove_folder(folder: Path) {
  main_host()
    .run_function(() => io.remove_tree(folder) catch e { panic("it can't be removed: {e}") })
}

// Lists the sets that the editors have, each with its images from darkest to brightest.
pub fn delivered() -> List<Text> {
  folders = files_below("out/editors").filter_map(path => Text(try path.strip_suffix("/set.txt")))
  folders.map(folder => {
    contents = Name.all.filter_map(name => read_file("{folder}/{name}.jpg"))
    "{folder.trim_prefix("out/editors/")}: {contents.join(" ")}"
  })
}

// Returns the lines of a text file in the output folder, and checks that each ends with a newline.
pub fn list(name: Str) -> List<Text> {
  text = read_file("out/{name}.txt") else panic("every pass saves the lists")
  lines = text.lines().map(line => Text(line))
  expect lines.map(line => "{line}\n").join("") == text
  lines
}

pub fn are_lists_empty() -> Bool {
  ["incomplete", "unassigned", "problems"].all(name => list(name).is_empty())
}

pub fn manifest(number: Int) -> List<Text> { list("editors/maya/elm/set-{number.zero_pad(6)}/set") }

// Returns the files, sets and so on that problems.txt has a line for.
pub fn named() -> List<Text> { list("problems").map(line => Text(line.cut_text(": ").0)) }
