// The rules for an upload from outside corrections/. It may add an image or complete one that was
// cut short, but what's on record wins over anything that contradicts it. That's because while a
// new card is copied over the last one's files, each new image is beside an old record for a time,
// or the reverse.
import ./cameras { CameraBrackets }
import ./catalog { Catalog }
import ./examinations { Examined }
import ./images { Frame, Image }
import ./inbox { Upload }
import ./offers { Offer }
import ./overwritten
import ./reading { Reader }
import ./refusals { Conflict, Refusal }
import ./states { State }

pub fn take_in(
  reader: Reader,
  upload: Upload,
  options: CameraBrackets,
  edit examined: Examined,
  edit state: State,
) {
  offer = reader.read_offer(upload, state.catalog)
  is_copied_over = overwritten.is_copied_over(offer, examined, state)
  refusal = take_offer(reader, offer, options, is_copied_over, edit state)
  overwritten.note_use_of_record(reader, offer, state.catalog, edit examined)
  if refusal is some(reason) { fail reason }
}

fn take_offer(
  reader: Reader,
  offer: Offer,
  options: CameraBrackets,
  is_copied_over: Bool,
  edit state: State,
) -> Refusal? {
  given = offer.given_bracket(options, state)
  image = offer.image(given) catch fault {
    bracket = given else return :bad_record(fault)
    return :unfit_option(offer.misfit(bracket).given())
  }

  add(reader, offer.upload, image, is_copied_over, edit state) catch Refusal(refusal) {
    if is_copied_over { overwritten.note_refusal(offer, edit state) }
    return refusal
  }

  if given is not none { state.given_frames.add(image.frame()) }
  none
}

fn add(reader: Reader, upload: Upload, image: Image, is_copied_over: Bool, edit state: State) {
  // A repeated card changes nothing.
  claim if (old state).catalog.has_now_in_any_format(image) {
    succeeds and identical(state, old state)
  }

  // It never displaces an image that has been restored.
  claim every kept: Image {
    if (old state).catalog.has_restored(kept) { state.catalog.has_restored(kept) }
  }

  // It never adds, removes or changes a frame's bracket, or its place in it.
  claim every frame: Frame {
    if (old state).catalog.exposure_of(frame) is some(was) {
      state.catalog.exposure_of(frame) is some(now)
        and (now == was or (was is not :placed(_) and now is not :placed(_)))
    }
  }

  if not is_wanted(reader, upload, image, state.catalog) { return }
  check_history(reader, upload, image, is_copied_over, state.catalog)
  reader.keep_copy(upload.image, image.digest)
  state.put(image)
}

// Goes by what's on record now. Returns false for a repeat, even one that was cut short.
fn is_wanted(reader: Reader, upload: Upload, image: Image, known: Catalog) -> Bool {
  claim if known.judge(image) is :duplicate { succeeds and not result }
  claim if known.judge(image) is :new { succeeds and result }

  match known.judge(image) {
    :new => true
    :duplicate => false
    :replaced => fail Refusal.replaced_image
    :other_record(kept) => fail Refusal.other_record(Conflict { kept, offered: image })
    :other_contents(kept) => {
      conflict = Conflict { kept, offered: image }
      if kept.record.differs_in_bracket(image.record) { fail Refusal.other_bracket(conflict) }
      match reader.compare(upload, kept.digest, known) {
        :whole => true
        :part => false
        :unrelated => fail Refusal.other_contents(conflict)
      }
    }
  }
}

// Fails if a wanted image would undo a correction, or the completion of an image.
fn check_history(
  reader: Reader,
  upload: Upload,
  image: Image,
  is_copied_over: Bool,
  known: Catalog,
) {
  if reader.is_part_of_any(upload, known.rivals(image), known) { fail Refusal.part_of_earlier }

  // A longer copy that has been seen before is recognized even with another record.
  frame = image.frame()
  if known.is_restored(frame)
      or reader.completes_any(upload, known.restored_over(image.digest), known) {
    fail Refusal.extends_restored
  }

  // A correction that replaced a lost image may be a part of it, and still mustn't be undone.
  if known.is_occupied(frame) and known.once_had_in_same_frame(image) {
    fail Refusal.replaced_image
  }

  // An unrelated image that arrives together with a corrected record may be its rightful owner.
  former_owners = known.corrected_from(image)
  if is_copied_over and (known.is_vacated(frame) or not former_owners.is_empty()) {
    fail Refusal.corrected_record
  }

  if reader.completes_any(upload, former_owners, known) { fail Refusal.corrected_record }
}
