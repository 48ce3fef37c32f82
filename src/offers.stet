// Chooses the bracket for a record that has no line. --bracket changes from run to run, so what
// has come before has to be read as it was then.
import ./brackets { Bracket }
import ./cameras { CameraBrackets }
import ./correction_history { Misfit }
import ./images { Digest, Frame, Image }
import ./inbox { Upload }
import ./records { Draft }
import ./states { State }

// An upload whose files have been read.
pub data Offer { upload: Upload, draft: Draft, digest: Digest, record_digest: Digest }

pub fn Offer.image(self, given: Bracket?) -> Image {
  Image { digest: @digest, format: @upload.format, record: @draft.record(given) }
}

pub fn Offer.try_image(self, given: Bracket?) -> Image? {
  @image(given) catch _ { return none }
}

pub fn Offer.misfit(self, bracket: Bracket) -> Misfit {
  Misfit { camera: @draft.camera, bracket, plain: @try_image(none), record_digest: @record_digest }
}

// Whether it's the upload that didn't fit, however often its files have been written since.
pub fn Offer.repeats(self, misfit: Misfit) -> Bool {
  @try_image(none) == misfit.plain
    and if misfit.record_digest is some(digest) {
      digest == @record_digest
    } else {
      @try_image(misfit.bracket) is none
    }
}

pub fn Offer.frame(self) -> Frame {
  Frame {
    camera: @draft.camera,
    format: @upload.format,
    time: @draft.time,
    counter: @draft.counter,
  }
}

pub fn Offer.given_bracket(self, options: CameraBrackets, state: State) -> Bracket? {
  if @draft.bracket is not none { return none }
  earlier = if @upload.is_correction() {
    @as_made_earlier(state) else @other_contents(state)
  } else {
    @as_on_record(state)
  }

  if earlier is some(image) { image.bracket() } else { options.get(@draft.camera) }
}

// Returns the correction that its path has made, if its files have only been written again.
fn Offer.as_made_earlier(self, state: State) -> Image? {
  made = try state.corrections.made(@upload.image)
  given = if made.has_given_bracket { made.image.bracket() } else { none }
  if @try_image(given) == made.image { made.image } else { none }
}

// Returns its frame's image, if that's another one. When two images are swapped, the first to be
// corrected leaves its frame with none, so the last one counts.
fn Offer.other_contents(self, state: State) -> Image? {
  kept = try state.catalog.last_image(@frame())
  if kept.digest == @digest { none } else { kept }
}

// Reads it with its frame's bracket, unless the frame is new or has only had that from a line. If
// its exposure doesn't fit, it's read with no bracket, and so contradicts what's on record.
fn Offer.as_on_record(self, state: State) -> Image? {
  kept = try state.catalog.find(@digest, @frame())
  if kept.bracket() is not none and not state.given_frames.has(kept.frame()) { return none }
  @try_image(kept.bracket()) else @try_image(none)
}

pub proof fn a_records_own_line_wins(offer: Offer, options: CameraBrackets, state: State) {
  require offer.draft.bracket is not none
  claim offer.given_bracket(options, state) is none
  claim if offer.try_image(none) is some(image) { image.bracket() == offer.draft.bracket }
}

pub proof fn only_its_own_cameras_option_counts(
  offer: Offer,
  one: CameraBrackets,
  other: CameraBrackets,
  state: State,
) {
  require one.get(offer.draft.camera) == other.get(offer.draft.camera)
  claim offer.given_bracket(one, state) == offer.given_bracket(other, state)
}

pub proof fn what_is_new_gets_its_cameras_bracket(
  offer: Offer,
  options: CameraBrackets,
  state: State,
) {
  require offer.draft.bracket is none
  require if offer.upload.is_correction() {
    state.corrections.made(offer.upload.image) is none
      and if state.catalog.last_image(offer.frame()) is some(kept) { kept.digest == offer.digest }
  } else {
    not state.catalog.ever_had_in_any_frame(offer.digest)
      and state.catalog.exposure_of(offer.frame()) is none
  }

  claim offer.given_bracket(options, state) == options.get(offer.draft.camera)
  claim if offer.try_image(offer.given_bracket(options, state)) is some(image) {
    image.bracket() == options.get(image.record.camera)
  }
}

pub proof fn other_contents_keep_their_frames_bracket(
  offer: Offer,
  kept: Image,
  options: CameraBrackets,
  state: State,
) {
  require offer.upload.is_correction() and state.corrections.made(offer.upload.image) is none
  require offer.draft.bracket is none
  require state.catalog.has_now_in_same_format(kept)
    and kept.frame() == offer.frame()
    and kept.digest != offer.digest
  claim offer.given_bracket(options, state) == kept.bracket()
  claim if offer.try_image(offer.given_bracket(options, state)) is some(image) {
    image.bracket() == kept.bracket()
  }
}

// `kept` is what this upload was taken as, in some earlier run.
pub proof fn a_repeat_is_read_as_it_was_taken(
  offer: Offer,
  kept: Image,
  options: CameraBrackets,
  state: State,
) {
  require not offer.upload.is_correction() and offer.draft.bracket is none
  require state.catalog.has_now_in_any_format(kept) and offer.try_image(kept.bracket()) == kept
  require state.catalog.last_format(kept.digest) == kept.format
  require kept.bracket() is none or state.given_frames.has(kept.frame())
  claim offer.try_image(offer.given_bracket(options, state)) == kept
}
