// Groups the images whose records have a bracket line. Their places in it say where a set begins.
part of grouping

fn group_by_place(take all: List<Image>, gap: Duration) -> List<ImageSet> {
  claim is_permutation(result.flat_map(set => set.images), all)

  // Of the images in the order that they were shot, each begins a set unless it follows the last.
  claim is_in_time_order(result.flat_map(set => set.images))
  claim are_longest_runs(result, gap)

  ordered = in_shooting_order(all)
  var found = List<ImageSet>(), at = 0
  while at < ordered.size {
    invariant found.flat_map(set => set.images) == ordered[..at]
    invariant are_longest_runs(found, gap)
    invariant if found.last() is some(last) and at < ordered.size {
      not follows(last.images[last.images.size - 1], ordered[at], gap)
    }

    next = first_set(ordered[at..], gap)
    at += next.images.size
    found.push(next)
  }

  found
}

pub proof fn a_complete_run_was_shot_one_after_another(set: ImageSet, at: Int, gap: Duration) {
  require set.is_complete() and is_run(set.images, gap) and 1 <= at < set.images.size

  spec earlier = set.images[at - 1].record
  spec later = set.images[at].record
  claim counters.distance(earlier.counter, later.counter) == 1 and later.time - earlier.time <= gap

  a_complete_set_has_its_whole_bracket_in_order(set)
}

fn first_set(run: [Image], gap: Duration) -> ImageSet {
  require run.size > 0
  claim result.images.size <= run.size and result.images == run[..result.images.size]
  claim is_run(result.images, gap)
  claim if run.get(result.images.size) is some(next) {
    not follows(run[result.images.size - 1], next, gap)
  }

  var size = 1
  while size < run.size and joins(run[size - 1], run[size], gap) {
    invariant size == 1
      or (run[size - 1].record.exposure is :placed(last) and size <= last.index + 1)

    size += 1
  }

  ImageSet { images: run[..size] }
}

// Whether an image belongs in the set of the one before it. Frames may be missing between them.
fn joins(earlier: Image, later: Image, gap: Duration) -> Bool {
  :placed(first) = earlier.record.exposure else return false
  :placed(next) = later.record.exposure else return false
  frames = next.index - first.index
  earlier.record.camera == later.record.camera
    and earlier.format == later.format
    and first.bracket == next.bracket
    and frames >= 1
    and counters.is_later_by(earlier.record.counter, later.record.counter, frames)
    and later.record.time - earlier.record.time <= gap * frames
}
