// All that one pass leaves for the next, apart from the bookings.
import bytes { Bytes }
import ./catalog { Catalog }
import ./examinations { Examined }
import ./images { Digest, Frame, Image }
import ./ledger { Ledger }
import ./overwritten { Stray }
import ./sequences { Sequence }

pub data State {
  catalog: Catalog,
  ledger: Ledger,
  // The uploads that are still in the inbox and needn't be read again, by their images' paths.
  examined: Map<Text, Examined>,
  // The last correction that each path has made, even if its files have gone.
  corrections: Map<Text, Image> = Map(),
  // The paths whose correction has been replaced by an upload under another name.
  replaced_corrections: Set<Text> = Set(),
  // The paths whose last correction had a bracket, but no line.
  given_corrections: Set<Text> = Set(),
  // The frames that have ever had a bracket with no line to give it.
  given_frames: Set<Frame> = Set(),
  // The uploads that were refused for not fitting a bracket. A correction's entry outlasts its
  // files.
  misfits: Map<Text, Misfit> = Map(),
  // These are kept by their records' frames, and outlast their files.
  strays: Map<Frame, Set<Stray>> = Map(),
}

State is Bytes { is_saved = true }

pub fn State.new() -> State {
  State { catalog: Catalog.new(), ledger: Ledger.new(), examined: Map() }
}

// Puts an image on record, in place of any that it contradicts.
pub fn State.put(edit self, image: Image, path: Str) {
  for displaced in @catalog.displaced_by(image) {
    @ledger.pass_on(displaced, heir: image)
    for other, made in @corrections {
      if made == displaced and other != path { @replaced_corrections.add(other) }
    }
  }

  @catalog.put(image)
}

pub data Misfit {
  camera: Text,
  bracket: Sequence,
  // What the upload is if it's read with no bracket.
  plain: Image?,
  // The SHA-256 of its record's file. Older builds didn't keep it.
  record_digest: Digest? = none,
}

Misfit is Bytes { removed = ["has_same_record"] }
