// The terms that the claims about grouping use. A view is three images in a row that could be a
// complete set, and its rivals are the views that share an image with it. The numbers here come
// from NOTES.md, and not from the code's constants.
part of grouping

import ./brackets

spec fn is_in_time_order(ordered: [Image]) -> Bool {
  every i in 0..ordered.size {
    every j in 0..i { time_key(ordered[j]) <= time_key(ordered[i]) }
  }
}

spec fn time_key(image: Image) -> (Str, Str, [Stops], Moment) {
  (image.record.camera, image.format, image.record.exposure.bracket(), image.record.time)
}

spec fn are_plain(all: [Image]) -> Bool {
  every image in all { image.record.exposure is not :placed(_) }
}

spec fn finds_the_views(found: [ImageSet], ordered: [Image], gap: Duration) -> Bool {
  has_only_views(found, gap) and every at in 0..ordered.size { is_served(found, ordered, at, gap) }
}

spec fn has_only_views(found: [ImageSet], gap: Duration) -> Bool {
  every set in found { set.images.size < 3 or is_view(set.images, 0, gap) }
}

// A view that beats its rivals becomes a set. Any other is only broken up for a rival that does.
spec fn is_served(found: [ImageSet], ordered: [Image], at: Int, gap: Duration) -> Bool {
  if not is_view(ordered, at, gap) or is_set(found, ordered, at) { return true }
  not beats_its_rivals(ordered, at, gap)
    and any rival in at - 2..at + 3 { is_set(found, ordered, rival) }
}

spec fn is_set(found: [ImageSet], ordered: [Image], at: Int) -> Bool {
  0 <= at <= ordered.size - 3 and any set in found { set.images == ordered[at..at + 3] }
}

// Whether the three images from `at` on could be a complete set.
spec fn is_view(ordered: [Image], at: Int, gap: Duration) -> Bool {
  can_be_set(ordered, at, 3)
    and is_next_frame(ordered[at], ordered[at + 1], gap)
    and is_next_frame(ordered[at + 1], ordered[at + 2], gap)
}

spec fn is_next_frame(earlier: Image, later: Image, gap: Duration) -> Bool {
  counters.distance(earlier.record.counter, later.record.counter) == 1
    and later.record.time - earlier.record.time <= gap
}

spec fn beats_its_rivals(ordered: [Image], at: Int, gap: Duration) -> Bool {
  is_view(ordered, at, gap) and every rival in at - 2..at + 3 {
    if is_view(ordered, rival, gap) {
      if rival < at {
        time_taken(ordered, at) + 2s < time_taken(ordered, rival)
      } else {
        time_taken(ordered, at) <= time_taken(ordered, rival) + 2s
      }
    }
  }
}

spec fn time_taken(ordered: [Image], at: Int) -> Duration {
  require 0 <= at <= ordered.size - 3

  ordered[at + 2].record.time - ordered[at].record.time
}

spec fn can_be_set(ordered: [Image], at: Int, size: Int) -> Bool {
  1 <= size <= 3 and 0 <= at <= ordered.size - size and every i in at..at + size {
    every j in at..i {
      ordered[i].record.camera == ordered[j].record.camera
        and ordered[i].format == ordered[j].format
        and ordered[i].record.exposure != ordered[j].record.exposure
    }
  }
}

spec fn has_right_sizes(ordered: [Image], sizes: [Int], from: Size, gap: Duration) -> Bool {
  sizes.size == ordered.size and every at in from..sizes.size {
    is_right_size(ordered, at, sizes[at], sizes.get(at + sizes[at]), gap)
  }
}

// A set of three is a view. Any other view that begins in a set is broken up, so it mustn't
// beat its rivals, and either this set or the next has to be complete.
spec fn is_right_size(ordered: [Image], at: Int, size: Int, next: Int?, gap: Duration) -> Bool {
  can_be_set(ordered, at, size)
    and (size < 3 or is_view(ordered, at, gap))
    and every start in at..at + size {
      if is_view(ordered, start, gap) and (start > at or size < 3) {
        (size == 3 or next == 3) and not beats_its_rivals(ordered, start, gap)
      }
    }
}

// The next terms are for images whose records have a bracket line.
spec fn follows(earlier: Image, later: Image, gap: Duration) -> Bool {
  earlier.record.exposure is :placed(first)
    and later.record.exposure is :placed(next)
    and earlier.record.camera == later.record.camera
    and earlier.format == later.format
    and first.bracket == next.bracket
    and any frames in 1..9 {
      next.index == first.index + frames
        and counters.is_later_by(earlier.record.counter, later.record.counter, frames)
        and later.record.time - earlier.record.time <= gap * frames
    }
}

spec fn is_run(run: [Image], gap: Duration) -> Bool {
  every i in 1..run.size { follows(run[i - 1], run[i], gap) }
}

spec fn are_longest_runs(found: [ImageSet], gap: Duration) -> Bool {
  (every set in found { is_run(set.images, gap) }) and every i in 1..found.size {
    not follows(found[i - 1].images[found[i - 1].images.size - 1], found[i].images[0], gap)
  }
}

spec fn index_of(image: Image) -> Int {
  if image.record.exposure is :placed(place) { place.index } else { 0 }
}

proof fn only_a_full_set_has_every_place(set: ImageSet) {
  claim if set.images[0].record.exposure is :placed(first) {
    (set.images.size == first.bracket.size) == every exposure: Exposure {
      if set.needs(exposure) { set.has(exposure) }
    }
  }

  :placed(first) = set.images[0].record.exposure else return
  size = first.bracket.size
  if every exposure: Exposure {
    if set.needs(exposure) { set.has(exposure) }
  } {
    prove every index in 0..size { set.has(:placed(brackets.Place { ..first, index })) }
    pigeonhole(range_list(0, size), index => index, set.images.map(image => index_of(image)))
  }
}

proof fn reordering_keeps_the_images(one: [ImageSet], other: [ImageSet]) {
  require is_permutation(one, other)
  claim is_permutation(one.flat_map(set => set.images), other.flat_map(set => set.images))

  prove every image: Image {
    one.flat_map(set => set.images).count_of(image)
      == other.flat_map(set => set.images).count_of(image)
  } by {
    // Each count is a sum over the sets, and a sum doesn't depend on their order.
    counts_add_up(one, image)
    counts_add_up(other, image)
    permutation_sum(one, other, set => set.images.count_of(image))
  }
}

proof fn counts_add_up(all: [ImageSet], image: Image) {
  claim all.flat_map(set => set.images).count_of(image)
    == all.sum(set => set.images.count_of(image))

  if all.size > 0 { counts_add_up(all[..all.size - 1], image) }
}
