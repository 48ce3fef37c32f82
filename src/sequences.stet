// What a record's bracket line gives: a set's exposures, in the order that the camera shoots them.
import ./stops { Stops }

pub type Sequence = List<Stops>
  where it.size is 3 | 5 | 7 | 9 and every i in 0..it.size {
    every j in 0..i { it[i] != it[j] }
  }

pub table BadSequence | expected: Str {
  size                | "3, 5, 7 or 9 values"
  value               | "only decimals or fractions from -20 to +20"
  repeat              | "different values, when they're rounded to a tenth of a stop"
}

pub fn parse(text: Str) -> Sequence {
  var values = List<Stops>()
  for word in text.replace(",", " ").words() {
    value = stops.parse(word) else fail BadSequence.value
    if values.has(value) { fail BadSequence.repeat }
    values.push(value)
  }

  if values.size is not 3 | 5 | 7 | 9 { fail BadSequence.size }
  values
}

pub fn format(sequence: Sequence) -> Text { sequence.map(value => stops.format(value)).join(" ") }

// One exposure of a sequence.
pub data Place { sequence: Sequence, index: Size } where index < sequence.size

pub fn Place.value(self) -> Stops { @sequence[@index] }

// These go from darkest to brightest.
pub type Name = dark4 | dark3 | dark2 | dark | normal | bright | bright2 | bright3 | bright4

pub fn Place.name(self) -> Name {
  claim (result is :normal)
    == (2 * @sequence.count(other => other < @sequence[@index]) + 1 == @sequence.size)

  Name.all[Int(Name.normal) + count_darker(@sequence, @value()) - @sequence.size / 2]
}

fn count_darker(values: [Stops], than: Stops) -> Int { values.count(value => value < than) }

pub proof fn a_darker_image_has_a_darker_name(one: Place, other: Place) {
  require one.sequence == other.sequence
  claim (Int(one.name()) < Int(other.name())) == (one.value() < other.value())
  claim (one.name() == other.name()) == (one.index == other.index)
}
