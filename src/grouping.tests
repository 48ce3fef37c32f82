import random
import ./samples { PlainExposure, placed, shot, shots, shots_in }

fn counters_of(all: [Image]) -> Text {
  group(all, 10s)
    .map(set => set.images.map(image => "{image.record.counter}").join(" "))
    .join(" | ")
}

fn grouped(words: Str) -> Text { counters_of(shots(words)) }

test "three exposures in a row make a set, in whichever order the camera shoots them" {
  expect grouped("") == ""
  expect grouped("b6@32 d1@0 n5@31 b3@2 n2@1 d4@30") == "1 2 3 | 4 5 6"
  expect grouped("n1@0 d2@0 b3@0 n4@0 d5@1 b6@1") == "1 2 3 | 4 5 6"
}

test "an abandoned attempt takes nothing from the retake" {
  expect grouped("d1@0 n2@1 d3@2 n4@3 b5@4") == "1 2 | 3 4 5"
  expect grouped("d1@0 d2@1 n3@2 b4@3") == "1 | 2 3 4"
  expect grouped("n1@0 d2@1 n3@2 b4@3") == "1 | 2 3 4"
  expect grouped("b1@0 d2@6 n3@6 b4@7") == "1 | 2 3 4"
}

test "the remains of two views don't break up the one between them" {
  expect grouped("n2@0 b3@1 d4@8 n5@8 b6@9 d7@16") == "2 3 | 4 5 6 | 7"
}

test "of two sets that want an image, the later has to be over 2 seconds quicker" {
  expect grouped("d1@0 n2@3 b3@3 d4@4") == "1 2 3 | 4"
  expect grouped("d1@0 n2@4 b3@4 d4@5") == "1 | 2 3 4"
  expect grouped("d1@0 n2@0 b3@4 d4@5 n5@6") == "1 2 3 | 4 5"
  expect grouped("d1@0 n2@0 b3@5 d4@6 n5@7") == "1 2 | 3 4 5"
}

test "a slow view isn't broken up for a rival that doesn't become a set itself" {
  expect grouped("d1@0 n2@6 b3@12 d4@21 n5@21 b6@21") == "1 2 3 | 4 5 6"
  expect grouped("d1@0 n2@8 b3@8 d4@12 n5@12 b6@12") == "1 2 3 | 4 5 6"
}

test "an abandoned frame doesn't change which of the views after it becomes a set" {
  rivals = "d2@1 n3@4 b4@7 d5@9 n6@10 b7@11"
  expect grouped(rivals) == "2 3 | 4 5 6 | 7"
  expect grouped("n1@0 {rivals}") == "1 | 2 3 | 4 5 6 | 7"
}

test "a set doesn't span a long pause, or frames that are missing" {
  expect grouped("d1@0 n2@10 b3@20") == "1 2 3"
  expect grouped("d1@0 n2@10 b3@21") == "1 2 | 3"
  expect grouped("d1@0 n5@1 b6@2") == "1 | 5 6"
  expect grouped("d1@0 n2@1 b4@2") == "1 2 | 4"
}

test "a set may span a wrap, even within one second" {
  expect grouped("d9998@0 n9999@1 b1@2") == "9998 9999 1"
  expect grouped("d9999@0 n1@0 b2@0") == "9999 1 2"
  expect grouped("d65535@0 n0@0 b1@0") == "65535 0 1"
}

test "frames that had the same counters before a wrap are kept apart" {
  expect grouped("d1@0 n2@1 d1@90000 n2@90001 b3@90002") == "1 2 | 1 2 3"
}

test "cameras and formats are grouped separately" {
  expect counters_of(shots("d1@0 n2@1") + shots("b3@2", "B")) == "1 2 | 3"
  jpegs = shots("d1@0 n2@1 b3@2")
  expect counters_of(jpegs + jpegs.map(jpeg => Image { ..jpeg, format: "cr3" })) == "1 2 3 | 1 2 3"
}

test "an incomplete set knows what it lacks" {
  expect group(shots("d1@0 b3@2"), 10s).map(set => set.lacking()) == [[:normal]]
  expect group(shots("n1@0"), 10s).map(set => set.lacking()) == [[:dark, :bright]]
}

type FrameCount = Int where 1 <= it <= 3
data Attempt { uses_second_camera: Bool, frames: FrameCount, is_fast: Bool, pause: u8 }

test "a shuffled shoot is grouped as it was shot" (attempts: List<Attempt>, seed: u32) {
  var rng = random.new(seed), order: List<Exposure> = [:dark, :normal, :bright]
  rng.shuffle(edit order)

  var views = List<List<Image>>(), last_counters = [9995, 9997], second = 0
  for attempt in attempts {
    camera = if attempt.uses_second_camera { 1 } else { 0 }
    var view = List<Image>()
    for exposure in order[..attempt.frames] {
      last_counters[camera] = last_counters[camera] % 9999 + 1
      view.push(shot(exposure, last_counters[camera], second, "{camera}"))
      if not attempt.is_fast { second += 1 }
    }

    views.push(view)
    second += attempt.pause
  }

  var card = views.flat_map(view => view)
  rng.shuffle(edit card)
  found = group(card, 10s)
  expect found.size == views.size and found.all(set => views.has(set.images))
}

type Pace = Int where 0 <= it <= 10
type Rest = Int where 0 <= it <= 3

// `paces` are the seconds between a view's frames. `left_out` are the frames that are never
// uploaded.
data View { paces: [Pace; 2], rest: Rest, left_out: [PlainExposure; 2]? }

fn View.slowest_pace(self) -> Int { max(@paces[0], @paces[1]) }

// Whole views can be told apart if moving on takes clearly longer than a frame does. The remains of
// one need a pause that's over the gap.
fn pause_between(one: View, next: View) -> Int {
  if one.left_out is not none or next.left_out is not none { return 11 + one.rest }
  max(one.slowest_pace(), next.slowest_pace()) + 3 + one.rest
}

test "views are found at any pace, and with frames left out" (shoot: List<View>, seed: u32) {
  var rng = random.new(seed), order: List<Exposure> = [:dark, :normal, :bright]
  rng.shuffle(edit order)

  var expected = List<List<Image>>(), counter = 9990 + rng.below(9), second = 0
  for index, view in shoot {
    if index > 0 { second += pause_between(shoot[index - 1], view) }
    var uploaded = List<Image>()
    for position, exposure in order {
      counter = counter % 9999 + 1
      if position > 0 { second += view.paces[position - 1] }
      if view.left_out?.any(plain => plain.exposure() == exposure) != true {
        uploaded.push(shot(exposure, counter, second))
      }
    }

    if uploaded is [first, last] and last.record.time - first.record.time > 10s {
      expected += [[first], [last]]
    } else {
      expected.push(uploaded)
    }
  }

  var card = expected.flat_map(view => view)
  rng.shuffle(edit card)
  expect group(card, 10s).map(set => set.images) == expected
}

const five = "0 -4 -2 +2 +4"

fn grouped_in_five(words: Str) -> Text { counters_of(shots_in(five, words)) }

test "with a bracket line, places decide where a set begins, and timing doesn't" {
  expect counters_of(shots_in("-2 0 2", "A1@0 B2@8 C3@9 A4@12 B5@20 C6@21")) == "1 2 3 | 4 5 6"
  expect grouped_in_five("A1@0 B2@0 C3@0 A4@0 B5@0 C6@0 D7@0 E8@0") == "1 2 3 | 4 5 6 7 8"
  expect grouped_in_five("A1@0 B2@1 B3@2 C4@3 E5@4 D6@5") == "1 2 | 3 4 | 5 | 6"
}

test "a frame that's N places later has to be N frames later, and within N gaps" {
  expect grouped_in_five("A1@0 B2@10 E5@40") == "1 2 5"
  expect grouped_in_five("A1@0 B2@11 E5@42") == "1 | 2 | 5"
  expect grouped_in_five("A1@0 B3@1 E5@2") == "1 | 3 | 5"
  expect grouped_in_five("E3@0 A9998@0 B9999@0") == "9998 9999 3"
  expect grouped_in_five("A254@0 B255@0 C0@0 D1@0 E2@0") == "254 255 0 1 2"
}

test "each line is grouped separately, and so are the frames that have none" {
  start = shots_in("-2 0 2", "A1@0 B2@1")
  expect counters_of(start + shots_in(each("0 -2 2", "-2 0 3", "-2 0 2 3 4"), "C3@2")) == "1 2 | 3"
  expect counters_of(start + shots_in("-2 0 2", "C3@2", "B")) == "1 2 | 3"
  raw = shots_in("-2 0 2", "C3@2").map(image => Image { ..image, format: "nef" })
  expect counters_of(start + raw) == "1 2 | 3" and counters_of(start + shots("b3@2")) == "1 2 | 3"
  expect counters_of(shots("d1@0 b3@2") + shots_in(five, "A2@1")) == "1 3 | 2"
  expect counters_of(shots_in(five, "A1@0 C3@2") + shots_in("-2 0 2", "B2@1")) == "1 3 | 2"
}

test "a set lacks each place that it has no image for, darkest first" {
  set = group(shots_in(five, "C3@0 D4@1"), 10s)[0]
  expect set.lacking().map(exposure => exposure.name()) == [:dark2, :normal, :bright2]
}

const lines = ["-1.3 0.7 2.7", five, "-4 -2 0 2 4", "0 -1 1 -2 2 -3 3", "9 8 7 6 5 4 3 2 1"]
type LineIndex = Int where 0 <= it < lines.size
type PlaceIndex = Int where 0 <= it < 9

data Burst {
  line: LineIndex,
  last: PlaceIndex?,
  left_out: List<PlaceIndex>,
  pace: Pace,
  rest: Rest,
}

test "with their lines, views are found however they're paced, cut short or left out" (
  shoot: List<Burst>,
  skips_zero: Bool,
  seed: u32,
) {
  var rng = random.new(seed), expected = List<(List<Image>, Bool)>()
  var counter = 9980 + rng.below(19), second = 0
  for number, burst in shoot {
    line = lines[burst.line]
    size = line.words().count()
    var uploaded = List<Image>()
    for index in 0..size {
      counter = if counter == 9999 { Int(skips_zero) } else { counter + 1 }
      second += burst.pace
      image = shot(placed(line, index), counter, second)

      // After an attempt of one frame, #0 is never left out. Without it the records would be those
      // of a single view from a camera that skips 0. The next test gives the answer for that case.
      shows_retake = counter == 0 and number > 0 and shoot[number - 1].last == 0
      if shows_retake or not burst.left_out.any(place => place == index) { uploaded.push(image) }
      if burst.last == index { break }
    }

    if not uploaded.is_empty() { expected.push((uploaded, uploaded.size == size)) }
    second += burst.rest + number % 2  // No camera shoots hundreds of frames in a second.
  }

  var card = expected.flat_map(view => view.0)
  rng.shuffle(edit card)
  found = group(card, 10s)
  expect found.size == expected.size and found.map(set => set.time()).is_sorted()
  expect found.all(set => expected.has((set.images, set.is_complete())))
}

test "until its #0 comes, the retake of a lone frame looks like a camera that skips 0" {
  expect grouped_in_five("A9999@0 B1@2 C2@3 D3@4 E4@5") == "9999 1 2 3 4"
  expect grouped_in_five("A9999@0 A0@1 B1@2 C2@3 D3@4 E4@5") == "9999 | 0 1 2 3 4"
}
