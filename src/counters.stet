// Cameras' frame counters, which wrap. No record says where, and one inbox may serve cameras that
// differ, so a counter may wrap after any of the usual last values.
import ./records { Counter }

const lowest_last_value = 255

// Whether a counter may end here, as at 255, 999, 9999 or 65535.
fn may_be_last(counter: Int) -> Bool {
  counter >= lowest_last_value
    and ((counter + 1).is_power_of_two() or "{counter}".bytes.all(digit => digit == '9'))
}

// After a wrap, some cameras start again at 0 and others at 1.
fn is_next(earlier: Int, later: Int) -> Bool {
  later == earlier + 1 or (later <= 1 and may_be_last(earlier))
}

// Returns how many frames `later` is after `earlier`, if they're close enough to be in one set.
pub fn distance(earlier: Counter, later: Counter) -> Int? {
  claim never panics
  claim if Int(later) == Int(earlier) + 1 { result == 1 }
  claim if result == 1 {
    Int(later) == Int(earlier) + 1 or (earlier >= 255 and later <= 1)
  }

  if is_next(earlier, later) { return 1 }
  if is_next(Int(earlier) + 1, later) or (later == 2 and may_be_last(earlier)) { return 2 }
  none
}

// Whether `later` can be this many frames after `earlier`. Across a wrap two answers fit, since the
// camera may have skipped 0.
pub fn is_later_by(earlier: Counter, later: Counter, frames: Size) -> Bool {
  claim if Int(later) == earlier + frames { result }
  claim if frames == 1 { result == (distance(earlier, later) == 1) }
  claim if result {
    Int(later) == earlier + frames or (earlier + frames > 255 and later <= frames)
  }

  for to_last in 0..frames {
    after_wrap = frames - to_last
    if after_wrap - 1 <= later <= after_wrap and may_be_last(earlier + to_last) { return true }
  }

  Int(later) == earlier + frames
}

// Among frames that have the same time, one whose counter is far below the highest came after a
// wrap.
pub fn has_wrapped(counter: Counter, highest: Counter) -> Bool {
  Int(highest) - Int(counter) > lowest_last_value / 2
}

test "a counter counts up" {
  expect distance(7, 8) == 1 and distance(7, 9) == 2 and distance(999, 1000) == 1
  expect distance(7, each(1, 6, 7, 10)) is none
}

test "a counter wraps to 0 or 1 after a usual last value, and nowhere else" {
  last: Counter = each(255, 999, 9999, 65535, 4294967295)
  expect distance(last, 0) == 1 and distance(last, 1) == 1
  expect distance(last - 1, 1) == 2 and distance(last, 2) == 2
  expect distance(last - 2, 1) is none and distance(last, 3) is none
  expect distance(5000, 1) is none
}

test "a counter is some frames later exactly if that many single steps lead to it" {
  last = each(255, 5000, 9999, 4294967295)
  near = (List.filled_by(20, at => at) + List.filled_by(20, at => last - 10 + at)).filter_map(
    counter => Counter.of(counter)
  )
  for earlier in near {
    var reached: List<Counter> = [earlier]
    for frames in 1..=8 {
      reached = near.filter(next => reached.any(counter => is_next(counter, next)))
      expect near.filter(later => is_later_by(earlier, later, frames)) == reached
    }
  }
}
