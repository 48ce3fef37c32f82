import random

fn names(text: Str) -> Text {
  bracket = parse(text)
  List.filled_by(bracket.size, index => Place { bracket, index }.name().name).join(" ")
}

test "values are separated by spaces, commas or both, and keep their order" {
  text = each("0.7 -1.3 2.7", "+2/3, -4/3, +8/3", "0.65,-1.25,2.67", "0.7  ,\t-1.3 2.7,")
  expect format(parse(text)) == "+0.7 -1.3 +2.7"
}

test "a faulty line says which rule it breaks" {
  expect parse(each("", "0", "0 1", "-2 0 +2 +4", "1 2 3 4 5 6 7 8 9 10 11")) fails :size
  expect parse(each("-21 0 +2", "dark normal bright", "-2 0 +2 EV", "-2; 0; 2")) fails :value
  expect parse(each("0 0.7 2/3", "-0 +0 1", "1 2 3 4 1")) fails :repeat
}

test names {
  "0 -4 -2 +2 +4" => "normal dark2 dark bright bright2"
  "-1.3 0.7 2.7"  => "dark normal bright"
  "0 -1 -20"      => "bright normal dark"
}

test "names go by size, whatever the order and the signs" (seed: u32) {
  all = "dark4 dark3 dark2 dark normal bright bright2 bright3 bright4".words().list()
  var rng = random.new(seed), value = rng.below(22) - 20
  left_out = rng.below(4)
  var frames = List<(Int, Text)>()
  for name in all[left_out..all.size - left_out] {
    value += 1 + rng.below(2)
    frames.push((value, name))
  }

  rng.shuffle(edit frames)
  line = frames.map(frame => "{frame.0}").join(" ")
  expect names(line) == frames.map(frame => frame.1).join(" ")
}
