// The terms that the claims about grouping use. A view is three images in a row that could be a
// complete set, and its rivals are the views that share an image with it. The numbers here come
// from NOTES.md, and not from the code's constants.
part of brackets

spec fn is_in_time_order(ordered: [Image]) -> Bool {
  every i in 0..ordered.size {
    every j in 0..i { time_key(ordered[j]) <= time_key(ordered[i]) }
  }
}

spec fn time_key(image: Image) -> (Str, Str, [Stops], Moment) {
  (image.record.camera, image.format, image.record.exposure.sequence(), image.record.time)
}

spec fn are_plain(all: [Image]) -> Bool {
  every image in all { image.record.exposure is not :placed(_) }
}

spec fn finds_the_views(found: [Bracket], ordered: [Image], gap: Duration) -> Bool {
  has_only_views(found, gap) and every at in 0..ordered.size { is_served(found, ordered, at, gap) }
}

spec fn has_only_views(found: [Bracket], gap: Duration) -> Bool {
  every bracket in found { bracket.images.size < 3 or is_view(bracket.images, 0, gap) }
}

// A view that beats its rivals becomes a set. Any other is only broken up for a rival that does.
spec fn is_served(found: [Bracket], ordered: [Image], at: Int, gap: Duration) -> Bool {
  if not is_view(ordered, at, gap) or is_set(found, ordered, at) { return true }
  not beats_its_rivals(ordered, at, gap)
    and any rival in at - 2..at + 3 { is_set(found, ordered, rival) }
}

spec fn is_set(found: [Bracket], ordered: [Image], at: Int) -> Bool {
  0 <= at <= ordered.size - 3 and any bracket in found { bracket.images == ordered[at..at + 3] }
}

// Whether the three images from `at` on could be a complete set.
spec fn is_view(ordered: [Image], at: Int, gap: Duration) -> Bool {
  can_be_bracket(ordered, at, 3)
    and is_next_frame(ordered[at], ordered[at + 1], gap)
    and is_next_frame(ordered[at + 1], ordered[at + 2], gap)
}

spec fn is_next_frame(earlier: Image, later: Image, gap: Duration) -> Bool {
  counters.distance(earlier.record.counter, later.record.counter) == 1
    and later.record.time - earlier.record.time <= gap
}

spec fn beats_its_rivals(ordered: [Image], at: Int, gap: Duration) -> Bool {
  is_view(ordered, at, gap) and every rival in at - 2..at + 3 {
    if is_view(ordered, rival, gap) {
      if rival < at {
        time_taken(ordered, at) + 2s < time_taken(ordered, rival)
      } else {
        time_taken(ordered, at) <= time_taken(ordered, rival) + 2s
      }
    }
  }
}

spec fn time_taken(ordered: [Image], at: Int) -> Duration {
  require 0 <= at <= ordered.size - 3

  ordered[at + 2].record.time - ordered[at].record.time
}

spec fn can_be_bracket(ordered: [Image], at: Int, size: Int) -> Bool {
  1 <= size <= 3 and 0 <= at <= ordered.size - size and every i in at..at + size {
    every j in at..i {
      ordered[i].record.camera == ordered[j].record.camera
        and ordered[i].format == ordered[j].format
        and ordered[i].record.exposure != ordered[j].record.exposure
    }
  }
}

spec fn has_right_sizes(ordered: [Image], sizes: [Int], from: Size, gap: Duration) -> Bool {
  sizes.size == ordered.size and every at in from..sizes.size {
    is_right_size(ordered, at, sizes[at], sizes.get(at + sizes[at]), gap)
  }
}

// A bracket of three is a view. Any other view that begins in a bracket is broken up, so it mustn't
// beat its rivals, and either this bracket or the next has to be complete.
spec fn is_right_size(ordered: [Image], at: Int, size: Int, next: Int?, gap: Duration) -> Bool {
  can_be_bracket(ordered, at, size)
    and (size < 3 or is_view(ordered, at, gap))
    and every start in at..at + size {
      if is_view(ordered, start, gap) and (start > at or size < 3) {
        (size == 3 or next == 3) and not beats_its_rivals(ordered, start, gap)
      }
    }
}
