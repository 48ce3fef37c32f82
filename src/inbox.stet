// Which files are in the inbox, which of them have settled, and which record goes with each image.
import io
import system

// An image and its record, by their paths below the inbox.
pub data Upload { image: Text, record: Text, format: Text }

// Whether someone has put it where it overrides the image or the record that came earlier.
pub fn Upload.is_correction(self) -> Bool { is_in_corrections(@image) }

pub fn is_in_corrections(path: Str) -> Bool { path.starts_with("corrections/") }

// Something that a person may have to see to. `subject` is a file or a set.
pub data Problem { subject: Text, message: Text }

pub Problem is Shown {
  fn text(self) -> LogLine {
    "{system.unquoted_line(@subject)}: {system.unquoted_line(@message)}"
  }
}

// A file has settled once it has looked the same for a while. That's timed from when it was first
// seen so, since uploaders often set a file's own time back to the camera's.
pub type Settling { time: Duration, files: Map<Text, Sighting> = Map() }

data Sighting { stat: io.Stat, since: MonotonicTime, is_settled: Bool = false }

pub fn Settling.new(time: Duration) -> Settling { Settling { time } }

// Takes a listing of all the files that there are now, and returns whether any has just settled or
// gone.
pub fn Settling.observe(edit self, listing: Map<Text, io.Stat>, now: MonotonicTime) -> Bool {
  size_before = @files.size
  @files.retain((name, _) => listing.has(name))
  var has_news = @files.size < size_before
  for name, stat in listing {
    edit file = @files.get_or_insert(name, Sighting { stat, since: now })
    if file.stat != stat { file = Sighting { stat, since: now } }
    if not file.is_settled and now - file.since >= @time {
      file.is_settled = true
      has_news = true
    }
  }

  has_news
}

// Returns how the file looked, if it had settled.
pub fn Settling.settled(self, name: Str) -> io.Stat? {
  sighting = try @files.get(name)
  if sighting.is_settled { sighting.stat } else { none }
}

// Returns when the next file will settle if it's left alone, or none if they all have.
pub fn Settling.next_due(self) -> MonotonicTime? {
  @files.filter_map((_, file) => if file.is_settled { none } else { file.since + @time }).min()
}

pub fn Settling.names(self) -> List<Text> { @files.keys() }

// Lists the regular files below the inbox, apart from those that are never images or records.
pub fn list(folder: io.Folder, edit problems: List<Problem>) -> Map<Text, io.Stat> {
  entries = folder.walk(
    enter: below => not is_hidden(below),
    on_failure: (below, e) => problems.push(Problem { subject: below, message: e.unquoted() }),
  )
  files = entries.filter(entry => entry.stat.kind is :file and not is_ignored(entry.name))
  Map.of(files, entry => (entry.name, entry.stat))
}

// Uploaders' unfinished files, and what cameras and other programs leave beside the images.
const unfinished_extensions = ["part", "partial", "filepart", "crdownload", "tmp"]

const companion_extensions = [
  "xmp", "thm", "ctg", "wav", "db", "ini", "md5", "sha1", "sha256", "mhl", "json", "xml", "aae",
  "dop", "pp3",
]

fn is_ignored(path: Str) -> Bool {
  (_, extension) = split_extension(path)
  is_hidden(path) or unfinished_extensions.has(extension) or companion_extensions.has(extension)
}

fn is_hidden(path: Str) -> Bool {
  path.starts_with(".") or path.contains("/.") or path.ends_with("~")
}

// Returns the path without its extension, and the extension in lower case, which may be empty.
fn split_extension(path: Str) -> (Str, Text) {
  (stem, some(extension)) = path.cut_last('.') else return (path, "")
  if extension.contains("/") { (path, "") } else { (stem, extension.lower_ascii()) }
}

pub data Pairing { uploads: List<Upload> = [], unpaired: List<Problem> = [] }

// The record of a.jpg is a.jpg.txt, or else a.txt.
pub fn pair(names: [Text]) -> Pairing {
  var records_by_stem = Map<Text, Text>()
  for name in names {
    if is_record(name) { records_by_stem[split_extension(name).0] = name }
  }

  var pairing = Pairing {}, paired = Set<Text>()
  for image in names {
    if is_record(image) { continue }
    (stem, format) = split_extension(image)
    record = (records_by_stem.get(image) else records_by_stem.get(stem)) else continue
    pairing.uploads.push(Upload { image, record, format })
    paired.extend([image, record])
  }

  for name in names {
    if paired.has(name) { continue }
    message = if is_record(name) { "this record has no image" } else { "this image has no record" }
    pairing.unpaired.push(Problem { subject: name, message })
  }

  pairing
}

fn is_record(name: Str) -> Bool { split_extension(name).1 == "txt" }
