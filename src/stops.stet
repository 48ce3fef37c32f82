// Exposure compensation, to a tenth of a stop.
pub type Tenths = Decimal(1)
type Hundredths = Decimal(2)
pub type Stops = Tenths where -20 <= it <= 20

// Reads a decimal or a fraction, such as +0.67 or -2/3. Halves are rounded away from zero.
pub fn parse(text: Str) -> Stops? {
  (number, below) = text.cut('/')
  divisor = if below is some(digits) { try digits.to_int() } else { 1 }
  if divisor < 1 { return none }

  // Every half of a tenth is a whole number of hundredths, so later places can't affect the result.
  quotient = (try parse_toward_zero(number)).div(divisor, :down)
  Stops.of(try Tenths.from_decimal(quotient, :half_up))
}

fn parse_toward_zero(number: Str) -> Hundredths? {
  (whole, after_point) = number.cut('.')
  places = after_point else ""
  if whole.bytes.any(byte => byte.is_letter()) or not places.bytes.all(byte => byte.is_digit()) {
    return none
  }

  Hundredths.read("{whole}.{places.first_bytes(2)}")
}

// Writes stops like -4, 0 and +0.7.
pub fn format(value: Stops) -> Text {
  (if value > 0 { "+" } else { "" }) + value.text().without_trailing_zeros()
}
