// A slow, plain model of which editor should have which set, written from NOTES.md. It works on
// drawn calendars, and shares no code with calendar.stet, plan.stet or ledger.stet.
import ./images { Digest, Image }
import ./samples { at }

pub type Booking = elm | oak | ash
pub type Editor = maya | raj
pub type Camera = a | b

// Appointments begin and end on a coarse grid, so that they often overlap, touch or tie.
pub const tick_seconds = 900
pub type Tick = Int where 0 <= it <= 5
pub type Length = Int where 1 <= it <= 3
pub data Line { booking: Booking, camera: Camera, tick: Tick, length: Length }

fn Line.start(self) -> Moment { at(@tick * tick_seconds) }
fn Line.end(self) -> Moment { at((@tick + @length) * tick_seconds) }

pub data Diary { lines: [Line?; 6], editors: [Editor; 3] }

pub fn Diary.csv(self) -> Text {
  rows = @lines.filter_map(line => line).map(line => {
    "{line.booking},{line.camera},{line.start()},{line.end()},{@editors[Int(line.booking)]}\n"
  })

  "booking,camera,start,end,editor\n{rows.join("")}"
}

fn nearest_lines(all: [Line], set: [Image], slack: Duration) -> List<Line> {
  first = set[0].record
  var lines = all.filter(line => line.camera.name.upper_ascii() == first.camera)
  lines.retain(line => line.start() - slack <= first.time < line.end() + slack)

  var nearest = lines.filter(line => line.start() <= first.time < line.end()), reach = 0s
  while nearest.is_empty() and not lines.is_empty() {
    nearest = lines.filter(line => line.start() - reach <= first.time <= line.end() + reach)
    reach += 1s
  }

  nearest
}

// Returns the places, such as maya/elm, of the appointments that are nearest to a set.
fn Diary.places(self, set: [Image], slack: Duration) -> List<Text> {
  nearest = nearest_lines(@lines.filter_map(line => line), set, slack)
  Set.of(nearest.map(line => "{@editors[Int(line.booking)]}/{line.booking}")).keys()
}

pub fn Diary.has(self, booking: Booking) -> Bool { @lines.any(line => line?.booking == booking) }

fn Diary.lists(self, place: Str) -> Bool {
  @lines.any(line => line is some(listed) and place.ends_with("/{listed.booking}"))
}

fn Diary.lets_stay(self, set: [Image], place: Str) -> Bool {
  if @lists(place) { @places(set, 30m).has(place) } else { @places(set, 0s).is_empty() }
}

// Returns what a set lacks, in the words of incomplete.txt.
pub fn lacking(set: [Image]) -> List<Text> {
  :placed(first) = set[0].record.exposure else {
    present = set.map(image => "{image.record.exposure}")
    return ["dark", "normal", "bright"]
      .map(name => Text(name))
      .filter(name => not present.has(name))
  }

  values = first.bracket.sorted()
  var lacks = List<Text>()
  for rank, value in values {
    if set.any(image => image.record.exposure is :placed(place) and place.value() == value) {
      continue
    }

    steps = rank - values.size / 2
    side = ["dark", "normal", "bright"][steps.sign() + 1]
    name = if steps.abs() > 1 { "{side}{steps.abs()}" } else { "{side}" }
    lacks.push("{name} ({if value > 0 { "+" } else { "" }}{F64(value.units) / 10.0})")
  }

  lacks
}

pub data Model {
  places: Map<List<Image>, Text> = Map(),
  incomplete: List<List<Image>> = [],
  unassigned: List<List<Image>> = [],
  // Where each image has ever been sent, oldest first.
  sent: List<(Image, Text)> = [],
  // Where the images that an unsent one has displaced were sent, however many steps ago.
  inherited: Map<Digest, List<Text>> = Map(),
  // The last lines of every booking that there has been.
  lines: List<Line> = [],
}

pub fn Model.read_diary(edit self, diary: Diary) {
  @lines.retain(line => not diary.has(line.booking))
  @lines += diary.lines.filter_map(line => line)
}

// Whether a booking that's left comes first or ties, when the cleared ones count too.
fn Model.is_listed_first(self, set: [Image], diary: Diary) -> Bool {
  nearest_lines(@lines, set, 30m).any(line => diary.has(line.booking))
}

// Returns the places of the sets that one with this image would replace.
fn Model.earlier_places(self, image: Image) -> List<Text> {
  var places = List<Text>()
  same_contents = @sent.last_where(((other, _)) => other.digest == image.digest)
  same_frame = @sent.last_where(((other, _)) => other.frame() == image.frame())
  if same_contents is some((_, place)) { places.push(place) }
  if same_frame is some((_, place)) { places.push(place) }
  if @inherited.get(image.digest) is some(more) { places.extend(more) }
  places
}

pub fn Model.displace(edit self, earlier: Image, by: Image) {
  places = @earlier_places(earlier)
  @inherited.get_or_insert(by.digest, []).append(places)
}

fn Model.slack(self, set: [Image], diary: Diary) -> Duration {
  places = set.flat_map(image => @earlier_places(image))
  if places.all(place => diary.lists(place)) { 30m } else { 0s }
}

// Returns how things should stand after a pass over these sets.
pub fn Model.next(self, sets: [List<Image>], diary: Diary) -> Model {
  var next = Model { sent: @sent, inherited: @inherited, lines: @lines }
  for set in sets {
    if not lacking(set).is_empty() {
      next.incomplete.push(set)
    } else if @places.get(set) is some(place) and diary.lets_stay(set, place) {
      next.places[set] = place
    } else if diary.places(set, @slack(set, diary)) is [only] and @is_listed_first(set, diary) {
      next.sent += set.map(image => (image, only))
      next.inherited.retain((digest, _) => not set.any(image => image.digest == digest))
      next.places[set] = only
    } else {
      next.unassigned.push(set)
    }
  }

  next
}
