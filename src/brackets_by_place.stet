// Groups the images whose records have a bracket line. Their places in it say where a set begins.
part of brackets

fn group_by_place(take all: List<Image>, gap: Duration) -> List<Bracket> {
  claim is_permutation(result.flat_map(bracket => bracket.images), all)

  ordered = in_shooting_order(all)
  var found = List<Bracket>(), at = 0
  while at < ordered.size {
    bracket = first_bracket(ordered[at..], gap)
    at += bracket.images.size
    found.push(bracket)
  }

  found
}

fn first_bracket(run: [Image], gap: Duration) -> Bracket {
  require run.size > 0

  var size = 1
  while size < run.size and joins(run[size - 1], run[size], gap) { size += 1 }

  Bracket { images: run[..size] }
}

// Whether an image belongs in the set of the one before it. Frames may be missing between them.
fn joins(earlier: Image, later: Image, gap: Duration) -> Bool {
  :placed(first) = earlier.record.exposure else return false
  :placed(next) = later.record.exposure else return false
  frames = next.index - first.index
  earlier.record.camera == later.record.camera
    and earlier.format == later.format
    and first.sequence == next.sequence
    and frames >= 1
    and counters.is_later_by(earlier.record.counter, later.record.counter, frames)
    and later.record.time - earlier.record.time <= gap * frames
}
