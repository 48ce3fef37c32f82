import time

const sample = "camera: r5-a\ncounter: 0042\ntime: 2027-01-08 10:15:02\nexposure: -2\n"

fn parse_utc(text: Str, given: Bracket? = none) -> Record {
  parse(text, Zone.new_utc()).record(given)
}

test "a record gives its camera, counter, time and exposure" {
  record = parse_utc(sample)
  expect record.camera == "R5-A" and record.counter == 42 and record.exposure == :dark
  expect record.time == time.parse("2027-01-08T10:15:02Z")
}

test "order, case, line endings and other lines don't matter" {
  windows = "\u{feff}Exposure : Dark\r\nlens: 16mm\r\n\r\nTIME:2027-01-08T11:15:02+01:00\r\n"
    + "a remark\r\nCounter: 42\r\nCamera: R5-A"
  expect parse_utc(windows) == parse_utc(sample)
}

test "the sign of the compensation decides the exposure" {
  for text in ["-2", "-0.3", "-2/3", "-1 EV"] { expect parse_exposure(text) == :dark }
  for text in ["0", "-0.0", "+0", "0/1", "normal"] { expect parse_exposure(text) == :normal }
  for text in ["2", "+0.7ev", "+1/3", "BRIGHT"] { expect parse_exposure(text) == :bright }
  for text in ["", "ev", "nan", "inf", "1/0", "1/x", "dim"] { expect parse_exposure(text) is none }
}

test "with no bracket, the compensation is neither rounded nor limited" {
  expect parse_exposure("-0.04") == :dark and parse_exposure(each("25", "1e1")) == :bright
}

test "a faulty record says what's wrong with it" {
  expect parse_utc("") fails :missing(:camera)
  expect parse_utc(sample.replace("r5-a", "")) fails :invalid(:camera)
  expect parse_utc(sample + "counter: 43") fails :repeated(:counter)
  expect parse_utc(sample.replace("0042", each("-1", "4294967296"))) fails :invalid(:counter)
  expect parse_utc(sample.replace(" 10:15:02", "")) fails :invalid(:time)
  expect parse_utc(sample.replace("01-08", "02-30")) fails :invalid(:time)
  expect parse([0xff], Zone.new_utc()) fails :not_text
}

test "a damaged record is read or refused" (position: u8, byte: u8) {
  var contents = concat([sample, each("", "bracket: 0, -4/3 -2 +2.5 +4")])
  contents[Int(position) % contents.size] = byte
  given = each(none, some(brackets.parse("-2 0 +2")))
  _ = parse(contents, Zone.new_utc()).record(given) catch e {
    expect e.message().starts_with("the record")
  }
}

fn with_bracket(exposure: Str, line: Str) -> Record {
  parse_utc(sample.replace("exposure: -2", "exposure: {exposure}") + "Bracket: {line}")
}

test "with a bracket line, the exposure gives its place, however either is spelled" {
  record = with_bracket(each("-2/3", "-0.67", "-0.7 EV"), each("-2.7 -0.7 1.3", "-8/3,-.65,+4/3"))
  expect record.exposure == :placed(Place { bracket: [-2.7, -0.7, 1.3], index: 1 })
  expect record.exposure.label() == "normal (-0.7)"
}

test "a record is refused if its bracket is faulty, or doesn't have its exposure" {
  expect with_bracket("0", each("", "-2 0 +2 +4")) fails :bad_bracket(:size)
  expect with_bracket("0", "-2 0 2\nbracket: -2 0 2") fails :repeated(:bracket)
  expect with_bracket("0\nexposure: 0", "-2 0 2") fails :repeated(:exposure)
  expect with_bracket(each("+1", "0.05", "21", "dim", ""), "-2 0 2") fails :not_in_bracket
  expect with_bracket(each("dark", "Normal"), "-2 0 2") fails :named_in_bracket
  expect parse_utc(sample.replace("exposure: -2", "bracket: -2 0 2")) fails :missing(:exposure)
}

test "a given bracket is read just as a line would be" {
  exposure = each("-2/3", "-0.67", "+1.3 EV")
  given = brackets.parse("-2.7 -0.7 1.3")
  expect parse_utc(sample.replace("exposure: -2", "exposure: {exposure}"), given)
    == with_bracket(exposure, "-2.7 -0.7 1.3")
  expect parse_utc(sample, given) fails :not_in_bracket
}

test "a record's own line wins over a given bracket, even if it's faulty" {
  given = brackets.parse("-2 0 +2")
  expect parse_utc("{sample}bracket: 0 -2 -4", given) == with_bracket("-2", "0 -2 -4")
  expect parse_utc("{sample}bracket: -1 0 +1", given) fails :not_in_bracket
  expect parse_utc("{sample}bracket:", given) fails :bad_bracket(:size)
}
