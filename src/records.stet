// The text record that comes with each image.
import zone { Zone }
import ./brackets { BadBracket, Place, Bracket }
import ./stops { Stops }
import ./times

// A record that has a bracket line gives a place in it. Any other gives one of the plain three.
pub type Exposure = dark | normal | bright | placed(Place)

pub const plain_exposures: List<Exposure> = [:dark, :normal, :bright]

pub fn Exposure.name(self) -> brackets.Name {
  match self {
    :dark => :dark
    :normal => :normal
    :bright => :bright
    :placed(place) => place.name()
  }
}

// Returns its name, with its stops if the record has a bracket line, as in dark2 (-4).
pub fn Exposure.label(self) -> Text {
  :placed(place) = self else return "{@name()}"
  "{@name()} ({stops.format(place.value())})"
}

// This is empty if the record has no bracket line.
pub fn Exposure.bracket(self) -> [Stops] {
  if self is :placed(place) { place.bracket } else { [] }
}

pub spec fn Exposure.goes_with(self, other: Exposure) -> Bool {
  :placed(place) = self else return other is :dark | :normal | :bright
  other is :placed(beside) and beside.bracket == place.bracket
}

// Returns the exposures of a complete set that has this one, darkest first.
pub fn Exposure.full_set(self) -> List<Exposure> {
  claim every other: Exposure { result.has(other) == @goes_with(other) }

  :placed(place) = self else return plain_exposures
  places = List.filled_by(place.bracket.size, index => Place { ..place, index })
  prove every other: Place {
    if other.bracket == place.bracket { places[other.index] == other }
  }

  places.sorted_by(other => other.value()).map(other => Exposure.placed(other))
}

pub type Counter = u32
pub data Record { camera: Text, counter: Counter, time: Moment, exposure: Exposure }

// Whether both are of one press of a shutter, even if one has the wrong exposure.
pub fn Record.is_same_shot(self, other: Record) -> Bool {
  @counter == other.counter and @time == other.time and @camera == other.camera
}

// Whether they differ just in having a bracket line, in its values, or in their places in it.
pub fn Record.differs_in_bracket(self, other: Record) -> Bool {
  @is_same_shot(other)
    and @exposure != other.exposure
    and (@exposure is :placed(_) or other.exposure is :placed(_))
}

pub table Field | expected: Str {
  camera        | "a name"
  counter       | "a whole number from 0 to 4294967295"
  time          | "a time such as 2027-01-08 10:15:02"
  exposure      | "dark, normal, bright or a number of stops"
  bracket       | "a list of stops"
}

pub type BadRecord =
  | not_text
  | missing(Field)
  | repeated(Field)
  | invalid(Field)
  | bad_bracket(BadBracket)
  | named_in_bracket
  | not_in_bracket

pub fn BadRecord.message(self) -> Text {
  match self {
    :not_text => "the record isn't UTF-8 text"
    :missing(field) => "the record has no {field.name}"
    :repeated(field) => "the record gives its {field.name} twice"
    :invalid(field) => "the record's {field.name} must be {field.expected}"
    :bad_bracket(fault) => "the record's bracket must have {fault.expected}"
    :named_in_bracket => "the record has a bracket, so its exposure must be in stops, not a name"
    :not_in_bracket => "the record's exposure must be one of its bracket's values"
  }
}

// A record as it was written, so it only has a bracket if it has a bracket line. What its exposure
// means depends on the bracket that it's read with.
pub data Draft { camera: Text, counter: Counter, time: Moment, bracket: Bracket?, exposure: Text }

// Reads lines of the form `key: value`. Any line that isn't one of the five fields is passed over.
pub fn parse(contents: [u8], local: Zone) -> Draft {
  text = contents.utf8() else fail BadRecord.not_text
  lines = text.trim_prefix("\u{feff}").lines()
  Draft {
    camera: read_field(lines, :camera, parse_camera),
    counter: read_field(lines, :counter, value => Counter.of(try value.to_u64())),
    time: read_field(lines, :time, value => times.parse(value, local)),
    bracket: find_field(lines, :bracket, parse_bracket),
    exposure: read_field(lines, :exposure, value => Text(value)),
  }
}

// `given` stands in for a bracket line, if the record has none.
pub fn Draft.record(self, given: Bracket?) -> Record {
  claim if succeeds {
    result.camera == @camera and result.counter == @counter and result.time == @time
  }

  exposure: Exposure = if (@bracket else given) is some(bracket) {
    :placed(parse_place(@exposure, bracket))
  } else {
    parse_exposure(@exposure) else fail BadRecord.invalid(:exposure)
  }

  Record { camera: @camera, counter: @counter, time: @time, exposure }
}

fn read_field<T: Owned>(lines: [Str], field: Field, convert: fn(Str) -> T?) -> T {
  found = find_field(lines, field, text => convert(text) else fail BadRecord.invalid(field))
  found else fail BadRecord.missing(field)
}

fn find_field<T: Owned>(lines: [Str], field: Field, convert: fn(Str) -> T fails BadRecord) -> T? {
  var found: T? = none
  for line in lines {
    (key, some(value)) = line.cut(':') else continue
    if not key.trim().equals_no_case_ascii(field.name) { continue }
    if found is not none { fail BadRecord.repeated(field) }
    found = some(convert(value.trim()))
  }

  found
}

// People type cameras into the calendar, so their names are kept in one case.
pub fn parse_camera(text: Str) -> Text? {
  if text.is_empty() { none } else { text.upper_ascii() }
}

// Reads an exposure's name, or its compensation in stops, such as -2, +0.7 EV or -2/3. With no
// bracket only the sign counts, so any finite number will do. `stops.parse` is for finding a value
// in a bracket, and would round -0.04 to normal, and refuse 25 or 1e1.
fn parse_exposure(text: Str) -> Exposure? {
  if parse_name(text) is some(named) { return named }
  bare = without_unit(text)
  (number, divisor) = bare.cut('/')
  if divisor is some(digits) and (try digits.to_u64()) == 0 { return none }
  stops = try number.to_float()
  if not stops.is_finite() { return none }
  if stops < 0.0 { :dark } else if stops > 0.0 { :bright } else { :normal }
}

fn parse_name(text: Str) -> Exposure? {
  plain_exposures.first_where(plain => text.equals_no_case_ascii(plain.name().name))
}

fn without_unit(text: Str) -> Text { text.lower_ascii().trim_suffix("ev").trim() }

fn parse_bracket(text: Str) -> Bracket {
  brackets.parse(text) catch e { fail BadRecord.bad_bracket(e) }
}

fn parse_place(exposure: Str, bracket: Bracket) -> Place {
  if parse_name(exposure) is not none { fail BadRecord.named_in_bracket }
  value = stops.parse(without_unit(exposure)) else fail BadRecord.not_in_bracket
  index = bracket.find(value) else fail BadRecord.not_in_bracket
  Place { bracket, index }
}
