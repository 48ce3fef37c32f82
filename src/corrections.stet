// The rules for an upload in corrections/. It overrides what's on record, unless it was cut short.
// It's made just once, however often its files are written.
import ./brackets { Bracket }
import ./cameras { CameraBrackets }
import ./catalog { Catalog }
import ./correction_history { Made }
import ./images { Image }
import ./inbox { Upload }
import ./offers { Offer }
import ./reading { Reader }
import ./refusals { Conflict, Refusal }
import ./states { State }

// Returns false if the correction had been made already.
pub fn take_in(reader: Reader, upload: Upload, options: CameraBrackets, edit state: State) -> Bool {
  claim if (old state).corrections.is_replaced(upload.image) { identical(state, old state) }

  // A replaced correction's name is closed. An interrupted copy of it would look like an edit, and
  // so would the whole one, and either would undo what came later.
  path = upload.image
  if state.corrections.is_replaced(path) {
    if is_on_record(reader, upload, options, state) { return false }
    fail Refusal.replaced_correction
  }

  offer = reader.read_offer(upload, state.catalog)
  if state.corrections.misfit(path) is some(misfit) and offer.repeats(misfit) {
    fail refuse_as_misfit(offer, misfit.bracket, edit state)
  }

  given = offer.given_bracket(options, state)
  image = offer.image(given) catch fault {
    bracket = given else fail Refusal.bad_record(fault)
    fail refuse_as_misfit(offer, bracket, edit state)
  }

  if state.corrections.made(path) is some(made) and made.image == image {
    state.corrections.note_made(path, made)  // This forgets any edit that didn't fit.
    return false
  }

  if is_wanted(reader, upload, image, state.catalog) {
    reader.keep_copy(path, image.digest)
    state.put(image)
  }

  if given is not none { state.given_frames.add(image.frame()) }
  state.corrections.note_made(path, Made { image, has_given_bracket: given is not none })
  true
}

// Whether it only says what the catalog has already.
fn is_on_record(reader: Reader, upload: Upload, options: CameraBrackets, state: State) -> Bool {
  offer = reader.read_offer(upload, state.catalog) catch Refusal(_) { return false }
  image = offer.try_image(offer.given_bracket(options, state)) else return false
  state.catalog.judge(image) is :duplicate
}

// This is remembered, since under a later --bracket it could override a newer correction. A refusal
// for another reason leaves it there, as that may only be an interrupted copy of the same files.
fn refuse_as_misfit(offer: Offer, bracket: Bracket, edit state: State) -> Refusal {
  state.corrections.note_misfit(offer.upload.image, offer.misfit(bracket))
  :unfit_correction(bracket)
}

// Returns false if it would change nothing, and fails if it was cut short.
fn is_wanted(reader: Reader, upload: Upload, image: Image, known: Catalog) -> Bool {
  claim if known.has_now_in_same_format(image) and not known.once_had_in_same_frame(image) {
    succeeds and not result
  }

  claim if succeeds and not known.has_now_in_same_format(image) { result }
  claim if known.rivals(image).is_empty() { succeeds }

  // It may restore any image that its frame has had, even a part of the one on record.
  if known.once_had_in_same_frame(image) { return true }

  if not known.has_contents_in_other_format(image) {
    verdict = known.judge(image)
    if verdict is :duplicate { return false }
    if verdict is :other_contents(kept) and reader.compare(upload, kept.digest, known) is :part {
      fail Refusal.part_of_kept(Conflict { kept, offered: image })
    }
  }

  if reader.is_part_of_any(upload, known.rivals(image), known) { fail Refusal.part_of_earlier }
  true
}
