import file_details
import system { FakeDisk, FileTime }

fn one_file(size: Int) -> Map<Text, io.Stat> {
  stat = io.Stat { kind: :file, size, modified: FileTime.from_seconds(0), device: 1, inode: 1 }
  Map.of_pairs([("a.jpg", stat)])
}

test "a file settles once it has stopped changing" {
  var settling = Settling.new(5s)
  start = Clock.monotonic()
  _ = settling.observe(one_file(10), start)
  _ = settling.observe(one_file(20), start + 4s)
  _ = settling.observe(one_file(20), start + 8s)
  expect settling.settled("a.jpg") is none and settling.next_due() == start + 9s

  _ = settling.observe(one_file(20), start + 9s)
  expect settling.settled("a.jpg")?.size == 20 and settling.next_due() is none

  _ = settling.observe(Map(), start + 10s)
  _ = settling.observe(one_file(20), start + 11s)
  expect settling.settled("a.jpg") is none
}

test "an image takes its own record before a shared one" {
  pairing = pair(["c/1.CR3", "c/1.JPG", "c/1.TXT", "c/1.tif", "c/1.tif.txt", "c.d/2", "c.d/2.txt"])
  expect pairing.unpaired.is_empty()
  expect pairing.uploads.map(upload => "{upload.record} {upload.format}")
    == ["c/1.TXT cr3", "c/1.TXT jpg", "c/1.tif.txt tif", "c.d/2.txt "]
}

test "files in different folders aren't paired" {
  expect pair(["a/1.jpg", "b/1.txt"]).unpaired.map(problem => problem.message)
    == ["this image has no record", "this record has no image"]
}

test "a listing leaves out links, unfinished files and companions"
    with Fs, Disk, FileInfo, FileControl = FakeDisk.new() {
  for name in ["a/1.jpg", "a/.2.jpg", ".b/3.jpg", "4.jpg.part", "5.jpg~", "a/1.XMP"] {
    Fs.files["in/{name}"] = []
  }

  file_details.make_symlink("a/1.jpg", "in/link.jpg")
  var problems = List<Problem>()
  expect list(io.Folder.open_to_read("in"), edit problems).keys() == ["a/1.jpg"]
}

test "each kind of companion is left out however it's named, and an unknown format isn't"
    with Fs, Disk, FileInfo, FileControl = FakeDisk.new() {
  kind = each("xmp", "md5", "sha1", "sha256", "mhl", "json", "xml", "aae", "dop", "pp3")
  images: List<Text> = ["1.NEF", "1.new", "1.{kind}.jpg", "{kind}", "card.{kind}/2"]
  companions: List<Text> = ["1.{kind}", "1.NEF.{kind}", "CARD.{kind.upper_ascii()}"]
  for name in images + companions { Fs.files["in/{name}"] = [] }
  var problems = List<Problem>()
  expect list(io.Folder.open_to_read("in"), edit problems).keys().sorted() == images.sorted()
}
