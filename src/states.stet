// All that one pass leaves for the next, apart from the bookings.
import bytes { Bytes }
import ./catalog { Catalog }
import ./correction_history { CorrectionHistory, Made, Misfit }
import ./examinations { Examined }
import ./images { Frame, Image }
import ./inbox
import ./ledger { Ledger }
import ./overwritten { Stray }

pub data State {
  catalog: Catalog,
  ledger: Ledger,
  corrections: CorrectionHistory,
  // The uploads that are still in the inbox and needn't be read again, by their images' paths.
  examined: Map<Text, Examined> = Map(),
  // The frames that have ever had a bracket with no line to give it.
  given_frames: Set<Frame> = Set(),
  // These are kept by their records' frames, and outlast their files.
  strays: Map<Frame, Set<Stray>> = Map(),
}

pub fn State.new() -> State {
  State { catalog: Catalog.new(), ledger: Ledger.new(), corrections: CorrectionHistory.new() }
}

// Puts an image on record, in place of any that it contradicts.
pub fn State.put(edit self, image: Image) {
  for displaced in @catalog.displaced_by(image) {
    @ledger.pass_on(displaced, heir: image)
    @corrections.note_displaced(displaced)
  }

  @catalog.put(image)
}

pub State is Bytes {
  is_saved = true
  version = 2

  fn upgrade(take old: StateV1) -> State {
    var corrections = CorrectionHistory.new()
    for path, image in old.corrections {
      // Builds from before `replaced_corrections` noted no displacements, so there one only shows
      // in that the image has gone.
      is_replaced =
        old.replaced_corrections.has(path) or not old.catalog.has_now_in_same_format(image)
      has_given_bracket = old.given_corrections.has(path)
      corrections.note_made(path, Made { image, has_given_bracket, is_replaced })
    }

    var examined = take old.examined
    for path, misfit in old.misfits {
      if inbox.is_in_corrections(path) {
        corrections.note_misfit(path, misfit)
      } else if edit examined.get(path) is some(upload) {
        upload.unfit_option = Box.of(misfit.given())
      }
    }

    State {
      catalog: old.catalog,
      ledger: old.ledger,
      corrections,
      examined,
      given_frames: old.given_frames,
      strays: old.strays,
    }
  }
}

// The state as older builds saved it.
data StateV1 {
  catalog: Catalog,
  ledger: Ledger,
  examined: Map<Text, Examined>,
  corrections: Map<Text, Image> = Map(),
  replaced_corrections: Set<Text> = Set(),
  given_corrections: Set<Text> = Set(),
  given_frames: Set<Frame> = Set(),
  misfits: Map<Text, Misfit> = Map(),
  strays: Map<Frame, Set<Stray>> = Map(),
}

pub StateV1 is Bytes
