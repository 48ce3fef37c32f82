// A bracket is a set's exposures, in the order that the camera shoots them. It comes from a
// record's bracket line, or from --bracket.
import bytes { Bytes }
import ./stops { Stops }

pub type Bracket = List<Stops>
  where it.size is 3 | 5 | 7 | 9 and every i in 0..it.size {
    every j in 0..i { it[i] != it[j] }
  }

pub table BadBracket | expected: Str {
  size               | "3, 5, 7 or 9 values"
  value              | "only decimals or fractions from -20 to +20"
  repeat             | "different values, when they're rounded to a tenth of a stop"
}

pub fn parse(text: Str) -> Bracket {
  var values = List<Stops>()
  for word in text.replace(",", " ").words() {
    value = stops.parse(word) else fail BadBracket.value
    if values.has(value) { fail BadBracket.repeat }
    values.push(value)
  }

  if values.size is not 3 | 5 | 7 | 9 { fail BadBracket.size }
  values
}

pub fn format(bracket: Bracket) -> Text { bracket.map(value => stops.format(value)).join(" ") }

// One exposure of a bracket.
pub data Place { bracket: Bracket, index: Size } where index < bracket.size

pub Place is Bytes { bracket as "sequence" }  // That's its name in the saved state.

pub fn Place.value(self) -> Stops { @bracket[@index] }

// These go from darkest to brightest.
pub type Name = dark4 | dark3 | dark2 | dark | normal | bright | bright2 | bright3 | bright4

pub fn Place.name(self) -> Name {
  claim (result is :normal)
    == (2 * @bracket.count(other => other < @bracket[@index]) + 1 == @bracket.size)

  Name.all[Int(Name.normal) + count_darker(@bracket, @value()) - @bracket.size / 2]
}

fn count_darker(values: [Stops], than: Stops) -> Int { values.count(value => value < than) }

pub proof fn a_darker_image_has_a_darker_name(one: Place, other: Place) {
  require one.bracket == other.bracket
  claim (Int(one.name()) < Int(other.name())) == (one.value() < other.value())
  claim (one.name() == other.name()) == (one.index == other.index)
}
