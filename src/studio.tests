// Helpers for the tests that run the real main on a simulated machine.
import io
import server/scenarios { main_host, read_file, run_command, write_file }
import ./brackets { Name }
import ./images { Image }
import ./main
import ./records { Exposure, Record }
import ./samples { shots }

pub const watching = "--inbox in --calendar bookings.csv --out out"
pub const once = "{watching} --once"

pub const bookings = """
  booking,camera,start,end,editor
  elm,a,2027-01-08 10:00,2027-01-08 11:00,maya
  oak,a,2027-01-08 13:00,2027-01-08 14:00,raj
  fir,b,2027-01-08 10:00,2027-01-08 11:00,raj
  """

pub fn in_studio(scene: fn()) {
  scenarios.run(
    main.main,
    autostart: false,
    files: [("bookings.csv", bookings), ("in/.keep", "")],
    scene,
  )
}

pub fn upload(card: Str, words: Str, camera: Str = "A") { upload_all(card, shots(words, camera)) }

// Each image's contents are its camera and counter, such as A7.
pub fn upload_all(card: Str, all: [Image]) {
  for image in all {
    counter = image.record.counter
    upload_image("in/{card}/IMG_{counter}", "{image.record.camera}{counter}", image.record)
  }
}

pub fn upload_image(stem: Str, pixels: Str, record: Record) {
  write_file("{stem}.JPG", pixels)
  write_file(
    "{stem}.txt",
    "camera: {record.camera}\ncounter: {record.counter}\n"
      + "time: {record.time}\n{exposure_lines(record.exposure)}\n",
  )
}

fn exposure_lines(exposure: Exposure) -> Text {
  :placed(place) = exposure else return "exposure: {exposure}"
  values = place.bracket.map(value => value.text())
  "exposure: {values[place.index]}\nbracket: {values.join(" ")}"
}

pub fn remove_bracket_lines(folder: Str) {
  for path in files_below(folder).filter(path => path.ends_with(".txt")) {
    record = read_file(path) else panic("it was listed")
    write_file(path, record.cut_text("bracket:").0)
  }
}

// Runs the program until it has dealt with the inbox, and returns its log.
pub fn run_once(options: Str = "") -> Text {
  result = run_command("{once} {options}")
  expect (result.exit_code, result.stderr) is (0, _)
  result.stderr
}

pub fn files_below(folder: Str) -> List<Text> {
  all = main_host().edit_disk(disk => disk.files.keys())
  all.filter(path => path.starts_with("{folder}/")).sorted()
}

pub fn remove_folder(folder: Path) {
  main_host()
    .run_function(() => io.remove_tree(folder) catch e { panic("it can't be removed: {e}") })
}

// Lists the sets that the editors have, each with its images from darkest to brightest.
pub fn delivered() -> List<Text> {
  folders = files_below("out/editors").filter_map(path => Text(try path.strip_suffix("/set.txt")))
  folders.map(folder => {
    contents = Name.all.filter_map(name => read_file("{folder}/{name}.jpg"))
    "{folder.trim_prefix("out/editors/")}: {contents.join(" ")}"
  })
}

pub fn list(name: Str) -> List<Text> {
  text = read_file("out/{name}.txt") else panic("every pass saves the lists")
  text.lines().map(line => Text(line))
}

pub fn are_lists_empty() -> Bool {
  ["incomplete", "unassigned", "problems"].all(name => list(name).is_empty())
}

pub fn manifest(number: Int) -> List<Text> { list("editors/maya/elm/set-{number.zero_pad(6)}/set") }

// Returns the files, sets and so on that problems.txt has a line for.
pub fn named() -> List<Text> { list("problems").map(line => Text(line.cut_text(": ").0)) }
