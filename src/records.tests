import time

const sample = "camera: r5-a\ncounter: 0042\ntime: 2027-01-08 10:15:02\nexposure: -2\n"

fn parse_utc(text: Str) -> Record { parse(text, Zone.new_utc()) }

test "a record gives its camera, counter, time and exposure" {
  record = parse_utc(sample)
  expect record.camera == "R5-A" and record.counter == 42 and record.exposure == :dark
  expect record.time == time.parse("2027-01-08T10:15:02Z")
}

test "order, case, line endings and other lines don't matter" {
  windows = "\u{feff}Exposure : Dark\r\nlens: 16mm\r\n\r\nTIME:2027-01-08T11:15:02+01:00\r\n"
    + "a remark\r\nCounter: 42\r\nCamera: R5-A"
  expect parse_utc(windows) == parse_utc(sample)
}

test "the sign of the compensation decides the exposure" {
  for text in ["-2", "-0.3", "-2/3", "-1 EV"] { expect parse_exposure(text) == :dark }
  for text in ["0", "-0.0", "+0", "0/1", "normal"] { expect parse_exposure(text) == :normal }
  for text in ["2", "+0.7ev", "+1/3", "BRIGHT"] { expect parse_exposure(text) == :bright }
  for text in ["", "ev", "nan", "inf", "1/0", "1/x", "dim"] { expect parse_exposure(text) is none }
}

test "a faulty record says what's wrong with it" {
  expect parse_utc("") fails :missing(:camera)
  expect parse_utc(sample.replace("r5-a", "")) fails :invalid(:camera)
  expect parse_utc(sample + "counter: 43") fails :repeated(:counter)
  expect parse_utc(sample.replace("0042", each("-1", "4294967296"))) fails :invalid(:counter)
  expect parse_utc(sample.replace(" 10:15:02", "")) fails :invalid(:time)
  expect parse_utc(sample.replace("01-08", "02-30")) fails :invalid(:time)
  expect parse([0xff], Zone.new_utc()) fails :not_text
}

test "a damaged record is read or refused" (position: u8, byte: u8) {
  var contents = copy sample.bytes
  contents[Int(position) % sample.size] = byte
  _ = parse(contents, Zone.new_utc()) catch e { expect e.message().starts_with("the record") }
}
