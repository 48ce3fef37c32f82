// Groups images into sets. The grouping depends only on which images there are, and not on the
// order in which they arrived.
part grouping_by_place, grouping_spec

import bytes { Bytes }
import ./counters
import ./images { Image }
import ./records { Counter, Exposure }
import ./stops { Stops }

// The size of a set whose records have no bracket line.
const full_size = 3

// Most cameras record whole seconds, so two equal spans of time can seem to differ by this much.
const clock_rounding = 2s

// The images of one view, in the order that they were shot. Some exposures may be missing.
pub type ImageSet { pub readonly images: List<Image> }
  claim 1 <= @images.size and @images.size <= full_size_for(@images[0].record.exposure)
  // allow(slow-guard): there are at most nine images.
  claim every i in 0..@images.size {
    every j in 0..i {
      @images[i].record.camera == @images[j].record.camera
        and @images[i].format == @images[j].format
        and can_precede(@images[j].record.exposure, @images[i].record.exposure)
    }
  }

pub ImageSet is Bytes

fn full_size_for(exposure: Exposure) -> Int {
  if exposure is :placed(place) { place.bracket.size } else { full_size }
}

// A set has places of one bracket, in its order, or else different plain exposures in any order.
fn can_precede(earlier: Exposure, later: Exposure) -> Bool {
  :placed(first) = earlier else return later is not :placed(_) and later != earlier
  later is :placed(next) and first.bracket == next.bracket and first.index < next.index
}

pub fn ImageSet.camera(self) -> Str { @images[0].record.camera }
pub fn ImageSet.format(self) -> Str { @images[0].format }
pub fn ImageSet.time(self) -> Moment { @images[0].record.time }

pub fn ImageSet.is_complete(self) -> Bool {
  claim result == every exposure: Exposure {
    if @needs(exposure) { @has(exposure) }
  }

  proof only_a_full_set_has_every_place(self)
  prove if are_plain(@images) {
    (@images.size == 3) == (@has(:dark) and @has(:normal) and @has(:bright))
  }

  @images.size == full_size_for(@images[0].record.exposure)
}

pub proof fn a_complete_set_has_its_whole_bracket_in_order(set: ImageSet) {
  require set.is_complete()
  claim every image in set.images {
    if image.record.exposure is :placed(given) {
      set.images.size == given.bracket.size and every at, other in set.images {
        other.record.exposure is :placed(place)
          and place.bracket == given.bracket
          and place.index == at
      }
    }
  }
}

spec fn ImageSet.has(self, exposure: Exposure) -> Bool {
  any image in @images { image.record.exposure == exposure }
}

spec fn ImageSet.needs(self, exposure: Exposure) -> Bool {
  @images[0].record.exposure.goes_with(exposure)
}

// The darkest come first.
pub fn ImageSet.lacking(self) -> List<Exposure> {
  claim every exposure: Exposure {
    result.has(exposure) == (@needs(exposure) and not @has(exposure))
  }

  needed = @images[0].record.exposure.full_set()
  needed.filter(exposure => @images.all(image => image.record.exposure != exposure))
}

// `gap` is the longest pause between two frames of a set.
pub fn group(all: [Image], gap: Duration) -> List<ImageSet> {
  // Each image is in exactly one set.
  claim is_permutation(result.flat_map(set => set.images), all)

  // The images that have a bracket line, and those that don't, are grouped among themselves.
  claim is_permutation(
    result,
    group_by_timing(all.filter(image => image.record.exposure is not :placed(_)), gap)
      + group_by_place(all.filter(image => image.record.exposure is :placed(_)), gap),
  )

  timed = group_by_timing(all.filter(image => image.record.exposure is not :placed(_)), gap)
  placed = group_by_place(all.filter(image => image.record.exposure is :placed(_)), gap)
  var found = timed + placed
  spec unsorted = found
  found.sort_by(set => (set.camera(), set.format(), set.time()))
  proof reordering_keeps_the_images(found, unsorted)
  found
}

fn group_by_timing(take all: List<Image>, gap: Duration) -> List<ImageSet> {
  proved require are_plain(all)
  claim is_permutation(result.flat_map(set => set.images), all)

  // Of the images in the order that they were shot, no view is left wholly in incomplete sets.
  claim is_in_time_order(result.flat_map(set => set.images))
  claim finds_the_views(result, result.flat_map(set => set.images), gap)

  split(in_shooting_order(all), gap)
}

// Sorts each camera's images of each format and bracket by time, and then by counter.
fn in_shooting_order(take all: List<Image>) -> List<Image> {
  claim is_permutation(result, old all) and is_in_time_order(result)

  var highest = Map<(Text, Moment), Counter>()
  for image in all {
    edit counter = highest.get_or_insert((image.record.camera, image.record.time), 0)
    counter = max(counter, image.record.counter)
  }

  all.sort_by(image => {
    record = image.record
    top = highest.get((record.camera, record.time)) else panic("every time was noted above")
    has_wrapped = counters.has_wrapped(record.counter, top)
    bracket = record.exposure.bracket()
    (record.camera[..], image.format[..], bracket, record.time, has_wrapped, record.counter)
  })

  all
}

fn split(ordered: [Image], gap: Duration) -> List<ImageSet> {
  proved require are_plain(ordered)
  claim result.flat_map(set => set.images) == ordered
  claim finds_the_views(result, ordered, gap)

  sizes = set_sizes(ordered, gap)
  var found = List<ImageSet>(), at = 0
  while at < ordered.size {
    // The sets so far hold exactly the images before `at`.
    invariant found.flat_map(set => set.images) == ordered[..at]
    invariant has_only_views(found, gap)

    // A view that has just been broken up is served by the complete set that comes next.
    invariant every earlier in 0..at {
      is_served(found, ordered, earlier, gap)
        or (at - earlier <= 2
          and sizes.get(at) == 3
          and not beats_its_rivals(ordered, earlier, gap))
    }

    spec before = found
    prove is_right_size(ordered, at, sizes[at], sizes.get(at + sizes[at]), gap)
    found.push(ImageSet { images: ordered[at..at + sizes[at]] })
    prove every start in 0..ordered.size {
      if is_set(before, ordered, start) { is_set(found, ordered, start) }
    }

    at += sizes[at]
  }

  found
}

// Returns the size of the set that would begin at each image. This works from the end, since
// whether an attempt gives up its images depends on what becomes of its later rivals.
fn set_sizes(ordered: [Image], gap: Duration) -> List<Int> {
  claim has_right_sizes(ordered, result, 0, gap)

  var sizes = List.filled(ordered.size, 0)
  for at in reverse 0..ordered.size { sizes[at] = set_size(ordered, at, sizes, gap) }

  sizes
}

// Takes as many images from `at` on as could be one set, but leaves any that begins a better one.
// `sizes` has the answers for the later images.
fn set_size(ordered: [Image], at: Size, sizes: [Int], gap: Duration) -> Int {
  require at < ordered.size and sizes.size == ordered.size
  proved require has_right_sizes(ordered, sizes, at + 1, gap)
  claim is_right_size(ordered, at, result, sizes.get(at + result), gap)

  longest = longest_attempt(ordered[at..], gap)
  prove (longest.size == 3) == is_view(ordered, at, gap)

  // What's left of one view doesn't take a frame from the next.
  if longest.size == 2 and longest_attempt(ordered[at + 1..], gap).size == full_size { return 1 }
  if longest.size < full_size { return longest.size }

  for size in 1..full_size {
    invariant every start in at + 1..at + size { not beats_its_rivals(ordered, start, gap) }

    rival = at + size
    if sizes[rival] == full_size and is_quicker(ordered[rival..rival + full_size], than: longest) {
      prove time_taken(ordered, rival) + 2s < time_taken(ordered, at)
      return size
    }
  }

  full_size
}

fn longest_attempt(run: [Image], gap: Duration) -> [Image] {
  require run.size > 0
  claim 1 <= result.size <= min(run.size, 3) and result == run[..result.size]
  claim every i in 0..result.size {
    every j in 0..i { can_share_set(result[j], result[i]) }
  }

  claim (result.size == 3) == is_view(run, 0, gap)

  if run.size < 2 { return run[..1] }
  first_step = counter_step(run[0], run[1], gap) else return run[..1]
  if run.size < 3 or not can_share_set(run[0], run[2]) { return run[..2] }
  if first_step == 1 and counter_step(run[1], run[2], gap) == 1 { run[..3] } else { run[..2] }
}

fn can_share_set(one: Image, other: Image) -> Bool {
  one.record.camera == other.record.camera
    and one.format == other.format
    and one.record.exposure != other.record.exposure
}

// Returns how far the counter moved from one image to the next, if both could be in one set.
fn counter_step(earlier: Image, later: Image, gap: Duration) -> Int? {
  if not can_share_set(earlier, later) or later.record.time - earlier.record.time > gap {
    return none
  }

  counters.distance(earlier.record.counter, later.record.counter)
}

fn is_quicker(rival: [Image], than: [Image]) -> Bool { span(rival) + clock_rounding < span(than) }

fn span(attempt: [Image]) -> Duration {
  attempt[attempt.size - 1].record.time - attempt[0].record.time
}
