fn rounded(text: Str) -> Text { parse(text).map(value => format(value)) else "refused" }

test rounded {
  "-4"                        => "-4"
  "10.0"                      => "+10"
  "-2/3"                      => "-0.7"
  "-0.67"                     => "-0.7"
  "+8/3"                      => "+2.7"
  "-1.25"                     => "-1.3"
  ".65"                       => "+0.7"
  "1.5/2"                     => "+0.8"
  "-0.04"                     => "0"
  "0.04999999999999999999999" => "0"
  "-20"                       => "-20"
  "20.04"                     => "+20"
}

test "anything but a decimal or a fraction from -20 to +20 is refused" {
  expect parse(each("20.05", "-21", "41/2", "99999999999999999999")) is none
  expect parse(each("", ".", "-", "--1", "dark", "nan", "inf", "1e1", "1.000e1", "1.00x")) is none
  expect parse(each("1/0", "1/-3", "1/", "/3", "1/2/3", "1/0.5")) is none
}

type Numerator = Int where -900 <= it <= 900
type Divisor = Int where 1 <= it <= 40

test "a fraction is rounded once, with halves away from zero" (top: Numerator, divisor: Divisor) {
  tenths = top.sign() * ((20 * top.abs() + divisor) / (2 * divisor))
  expect parse("{top}/{divisor}")?.units == if tenths.abs() <= 200 { tenths } else { none }
}

test "every value reads back as it's written, and so does the half that rounds to it" {
  for tenths in -200..=200 {
    value = Stops(Tenths.units(tenths))
    half = Hundredths.units(10 * tenths - 5 * tenths.sign())
    expect parse(format(value)) == value and parse(half.text()) == value
  }
}
