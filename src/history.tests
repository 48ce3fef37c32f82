// Runs the real main through drawn histories of late images, corrections and changes to the
// calendar, and compares the output folder with a plain model after each run.
import sha256
import server/scenarios { read_file, remove_file, write_file }
import ./grouping
import ./images { Image }
import ./main
import ./model { Diary, Model }
import ./records { Record }
import ./samples { PlainExposure, placed, shots, shots_in }
import ./studio { delivered, files_below, list, remove_folder, run_once, upload_image }

with scenarios

data Photo { pixels: Text, record: Record }

fn Photo.image(self) -> Image {
  Image { digest: sha256.sha256(@pixels), format: "jpg", record: @record }
}

fn Photo.contradicts(self, other: Photo) -> Bool {
  @pixels == other.pixels or Record { ..@record, exposure: other.record.exposure } == other.record
}

// Adding, removing or changing a bracket line doesn't make another photo of it.
fn Photo.repeats(self, other: Photo) -> Bool {
  var same = copy self
  if @record.exposure is :placed(_) or other.record.exposure is :placed(_) {
    same.record.exposure = other.record.exposure
  }

  same == other
}

const five = "0 -4 -2 +2 +4"
const above_zero = "-1.3 0.7 2.7"

// Without lines or its first frame, the first view makes a set with the second's dark one.
fn shoot(has_lines: Bool) -> List<Photo> {
  all = if has_lines {
    shots_in(five, "A1@900 B2@901 C3@902 D4@908 E5@909 A6@910")
      + shots_in(above_zero, "A1@2700 B2@2700 C3@2700", "B")
  } else {
    shots("d1@900 n2@901 b3@902 d4@908 n5@909 b6@910") + shots("d1@2700 n2@2700 b3@2700", "B")
  }

  all.map(image => {
    Photo { pixels: "{image.record.camera}{image.record.counter}", record: image.record }
  })
}

type PhotoIndex = Int where 0 <= it < 9
type Change = pixels | exposure(PlainExposure) | time | record_of(PhotoIndex) | undo

data Round {
  // The card is uploaded in every round, apart from these.
  missing: [PhotoIndex; 2],
  correction: (PhotoIndex, Change)?,
  diary: Diary?,
  clears_inbox: Bool,
  maya_takes_her_sets: Bool,
}

type PlaceIndex = Int where 0 <= it < 5

// Which of a round's records have bracket lines. The lines are all that differs between the cards.
data Lines {
  are_on_card: Bool = false,
  // The whole card comes as a correction, with or without them.
  are_on_repair: Bool? = none,
  // The round's correction also moves its photo to this place.
  place: PlaceIndex? = none,
}

// The model of intake. It remembers no verdicts, but judges the whole inbox at every pass.
data IntakeModel {
  current: List<Photo> = [],
  ever_taken: List<Photo> = [],
  inbox: List<Photo> = [],
}

fn IntakeModel.put(edit self, photo: Photo) {
  @current.retain(kept => not kept.contradicts(photo))
  @current.push(photo)
  @ever_taken.push(photo)
}

fn IntakeModel.take_inbox(edit self) {
  for photo in copy @inbox {
    was_taken = @ever_taken.any(earlier => photo.repeats(earlier))
    if not (was_taken or @current.any(kept => kept.contradicts(photo))) { @put(photo) }
  }
}

// Returns a set's contents as `delivered()` shows them.
fn IntakeModel.pixels_of(self, set: [Image]) -> Text {
  photos = @current.filter(photo => set.has(photo.image()))
  photos.sorted_by(photo => Int(photo.record.exposure.name())).map(photo => photo.pixels).join(" ")
}

data History {
  diary: Diary,
  // Each photo of the shoot, with the corrections that it has had so far.
  corrected: List<Photo>,
  intake: IntakeModel = IntakeModel {},
  model: Model = Model {},
  // The folder that each current set was delivered in, such as maya/elm/set-000001.
  folders: Map<List<Image>, Text> = Map(),
  last_number: Int = 0,
  taken_away: Set<Text> = Set(),
}

fn History.prepare(edit self, number: Int, round: Round, lines: Lines) {
  if round.clears_inbox {
    for path in files_below("in").filter(path => path != "in/.keep") { remove_file(path) }
    @intake.inbox.clear()
  }

  if round.maya_takes_her_sets {
    remove_folder("out/editors/maya")
    @taken_away.extend(@folders.values().filter(folder => folder.starts_with("maya/")))
  }

  for index, photo in shoot(lines.are_on_card) {
    if round.missing.any(missing => missing == index) { continue }
    upload_image("in/card {number}/{index}", photo.pixels, photo.record)
    @intake.inbox.push(photo)
  }

  if lines.are_on_repair is some(has_lines) {
    @repair(number, has_lines)
  } else if round.correction is some((index, change)) {
    @correct(number, index, change, lines)
  }

  if round.diary is some(diary) { @diary = diary }
  write_file("bookings.csv", @diary.csv())
}

fn History.repair(edit self, number: Int, has_lines: Bool) {
  @corrected = shoot(has_lines)
  for index, photo in shoot(has_lines) { @send_correction("card {number}/{index}", photo) }
}

fn History.send_correction(edit self, name: Str, photo: Photo) {
  upload_image("in/corrections/{name}", photo.pixels, photo.record)

  // Other contents keep their frame's bracket, which an exposure that's only a name doesn't fit.
  last = @intake.ever_taken.last_where(other => other.record.is_same_shot(photo.record))
  if last is some(had)
      and had.pixels != photo.pixels
      and had.record.exposure is :placed(_)
      and photo.record.exposure is not :placed(_) {
    return
  }

  for kept in @intake.current {
    if kept != photo and kept.contradicts(photo) {
      @model.displace(kept.image(), by: photo.image())
    }
  }

  @intake.put(photo)
}

fn History.correct(edit self, number: Int, index: PhotoIndex, change: Change, lines: Lines) {
  edit photo = @corrected[index]
  match change {
    :pixels => photo.pixels = "{number}-{photo.pixels}"
    :exposure(plain) => photo.record.exposure = plain.exposure()
    :time => photo.record.time += 5s
    :record_of(other) => photo.record = shoot(lines.are_on_card)[other].record
    :undo => photo = shoot(lines.are_on_card)[index]
  }

  if lines.place is some(place) { photo.record.exposure = placed(five, place) }
  @send_correction("{number}", @corrected[index])
}

// Runs the program and the model once each. Only the grouping is the program's own.
fn History.check_pass(edit self) {
  @intake.take_inbox()
  grouped = grouping.group(@intake.current.map(photo => photo.image()), 10s)
  @model.read_diary(@diary)
  next = @model.next(grouped.map(set => set.images), @diary)
  log = run_once().lines().map(line => Text(line))

  withdrawn = @folders.keys().filter(set => next.places.get(set) != @model.places.get(set))
  var withdrawals = List<Text>()
  for set in withdrawn {
    folder = @folders.swap_remove(set) else panic("the set has a folder")
    withdrawals.push("withdrew editors/{folder}")
    expect read_file("out/editors/{folder}.WITHDRAWN.txt") is not none
  }

  var deliveries = List<Text>()
  for set, place in next.places {
    if @folders.has(set) { continue }
    @last_number += 1
    @folders[set] = "{place}/set-{@last_number.zero_pad(6)}"
    deliveries.push("delivered editors/{@folders[set]}")
  }

  expect log.first_items(withdrawals.size).sorted() == withdrawals.sorted()
  expect log[withdrawals.size..] == deliveries
  @model = next
  @check_output()
}

fn History.check_output(self) {
  in_place = @folders.filter_map((set, folder) => {
    if @taken_away.has(folder) { none } else { "{folder}: {@intake.pixels_of(set)}" }
  })

  expect delivered() == in_place.sorted()
  expect listed("incomplete") == @model.incomplete.map(set => summary(set)).sorted()
  expect listed("unassigned") == @model.unassigned.map(set => summary(set)).sorted()
}

// Returns a list's lines without their times and bookings.
fn listed(name: Str) -> List<Text> {
  time_size = "2027-01-08 10:00:00 ".size
  list(name).map(line => line[time_size..].cut_text(" (").0 + (line.cut(')').1 else "")).sorted()
}

fn summary(set: [Image]) -> Text {
  counters = set.map(image => "#{image.record.counter}").join(" ")
  lacks = model.lacking(set).join(" and ")
  "{set[0].record.camera} jpg {counters}" + if lacks.is_empty() { "" } else { ": lacks {lacks}" }
}

fn check_history(diary: Diary, rounds: [(Round, Lines)]) {
  scenarios.run(main.main, autostart: false, files: [("in/.keep", "")], () => {
    var history = History { diary, corrected: shoot(rounds[0].1.are_on_card) }
    for number, (round, lines) in rounds {
      history.prepare(number, round, lines)
      history.check_pass()
    }

    expect run_once() == ""
  })
}

test "late images, corrections and calendars may come in any mix" (
  diary: Diary,
  rounds: [Round; 5],
) {
  set_time_limit(120s)
  check_history(diary, rounds.map(round => (round, Lines {})))
}

test "bracket lines may be added, changed and removed along the way" (
  diary: Diary,
  rounds: [(Round, Lines); 5],
) {
  set_time_limit(120s)
  check_history(diary, rounds)
}
