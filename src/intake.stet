// Takes settled uploads into the catalog.
import io
import ./cameras { CameraBrackets }
import ./catalog { Catalog, Verdict }
import ./examinations { Examined, Stamp }
import ./images { Frame, Image }
import ./inbox { Problem, Upload }
import ./offers { Offer }
import ./overwritten
import ./reading { Reader, Unsettled }
import ./refusals { Conflict, Refusal }
import ./sequences { Sequence }
import ./states { Misfit, State }

pub data Intake { reader: Reader, camera_brackets: read CameraBrackets }

pub data Outcome {
  has_changed_state: Bool = false,
  // What stays wrong until the inbox changes.
  problems: List<Problem> = [],
  // What's worth trying again.
  failures: List<Problem> = [],
  // The size of the smallest image that the disk had no room for.
  unfit_size: Int? = none,
}

// The upload isn't worth reading until the disk has more room.
data NoRoom {}

pub fn Intake.run(self, edit state: State) -> Outcome {
  var pairing = inbox.pair(@reader.files.names())
  var outcome = Outcome {
    problems: pairing.unpaired.filter(
      problem => @reader.files.settled(problem.subject) is not none
    ),
  }

  // Corrections come first, so that whatever they make room for is taken in the same pass.
  pairing.uploads.sort_by(upload => not upload.is_correction())
  for upload in pairing.uploads {
    @examine(upload, edit state, edit outcome) catch e {
      message = match e {
        Unsettled(_) => "it's still being written"
        NoRoom(_) => "there's no room for it in the output folder"
        io.Error(cause) => cause.unquoted()
      }

      outcome.failures.push(Problem { subject: upload.image, message })
      if e is io.Error { reason: :full, .. } {
        outcome.unfit_size = @reader.files.settled(upload.image)?.size
      }
    }
  }

  present = Set.of(pairing.uploads.map(upload => upload.image))
  state.examined.retain((name, _) => present.has(name))
  state.misfits.retain((name, _) => present.has(name) or inbox.is_in_corrections(name))
  outcome
}

// Returns a problem for each of these files that `examined` doesn't show to have been taken.
pub fn untaken(listing: Map<Text, io.Stat>, examined: Map<Text, Examined>) -> List<Problem> {
  pairing = inbox.pair(listing.keys())
  pairing.unpaired + pairing.uploads.filter_map(upload => {
    image = Stamp(listing.get(upload.image) else panic("it was listed"))
    record = Stamp(listing.get(upload.record) else panic("it was listed"))
    last = examined.get(upload.image)
    is_examined = last?.image == image and last?.record == record
    message = if is_examined { try last?.refusal } else { "this hasn't been taken yet, so keep it" }
    Problem { subject: upload.image, message }
  })
}

fn Intake.examine(self, upload: Upload, edit state: State, edit outcome: Outcome) {
  image = Stamp(@reader.files.settled(upload.image) else return)
  record = Stamp(@reader.files.settled(upload.record) else return)
  last = copy state.examined.get(upload.image)
  if last?.record != record or last?.image != image or @is_due_again(upload, state) {
    if outcome.unfit_size is some(unfit) and image.size >= unfit { fail NoRoom {} }
    is_record_used = overwritten.is_record_still_used(last, record)
    var examined = Examined { image, record, refusal: none, is_record_used }
    var refused: Refusal? = none
    {
      offer = @reader.read_offer(upload, state.catalog)
      @take_in(offer, examined, edit state) catch Refusal(e) { refused = e }
      overwritten.note_use_of_record(@reader, offer, state.catalog, edit examined)
    } catch Refusal(e) {
      refused = e
      if state.replaced_corrections.has(upload.image) { refused = Refusal.replaced_correction }
    }

    examined.refusal = refused?.message(@reader.local)
    state.examined[upload.image] = examined

    // An interrupted copy of a correction that didn't fit is refused for another reason.
    if refused is none or not upload.is_correction() { _ = state.misfits.swap_remove(upload.image) }
    if refused is some(:unfit_correction(misfit) | :unfit_for_option(misfit)) {
      state.misfits[upload.image] = misfit
    }

    outcome.has_changed_state = true
  }

  if state.examined.get(upload.image)?.refusal is some(message) {
    outcome.problems.push(Problem { subject: upload.image, message })
  }
}

// Whether there's been a correction since it was refused, or the bracket that it didn't fit has
// been changed or dropped. A refused correction stays refused, or it could override a newer one.
fn Intake.is_due_again(self, upload: Upload, state: State) -> Bool {
  if upload.is_correction() { return false }
  state.examined.get(upload.image)?.is_due_again == true
    or (state.misfits.get(upload.image) is some(misfit)
      and @camera_brackets.get(misfit.camera) != misfit.bracket)
}

fn Intake.take_in(self, offer: Offer, examined: Examined, edit state: State) {
  claim if (old state).replaced_corrections.has(offer.upload.image) { identical(state, old state) }

  upload = offer.upload
  given = offer.given_bracket(@camera_brackets, state)

  // An interrupted copy of an old correction looks like an edit, and so does the whole one.
  if state.replaced_corrections.has(upload.image) {
    if offer.try_image(given) is some(same) and state.catalog.judge(same) is :duplicate { return }
    fail Refusal.replaced_correction
  }

  if upload.is_correction()
      and state.misfits.get(upload.image) is some(misfit)
      and offer.repeats(misfit) {
    fail refuse_misfit(offer, misfit.bracket)
  }

  image = offer.image(given) catch e {
    bracket = given else fail Refusal.bad_record(e)
    fail refuse_misfit(offer, bracket)
  }

  if state.corrections.get(upload.image) == image { return }

  is_copied_over = not upload.is_correction() and overwritten.is_copied_over(offer, examined, state)
  all_displaced = @add(upload, image, is_copied_over, edit state.catalog) catch Refusal(e) {
    if is_copied_over { overwritten.note_refusal(offer, edit state) }
    fail e
  }

  for displaced in all_displaced {
    state.ledger.pass_on(displaced, heir: image)
    for path, made in state.corrections {
      if made == displaced and path != upload.image { state.replaced_corrections.add(path) }
    }
  }

  if given is not none { state.given_frames.add(image.frame()) }
  if upload.is_correction() {
    note_correction(upload.image, image, given is not none, edit state)
  }
}

fn refuse_misfit(offer: Offer, bracket: Sequence) -> Refusal {
  misfit = Misfit {
    camera: offer.draft.camera,
    bracket,
    plain: offer.try_image(none),
    record_digest: offer.record_digest,
  }

  if offer.upload.is_correction() { :unfit_correction(misfit) } else { :unfit_for_option(misfit) }
}

fn note_correction(path: Str, image: Image, is_given: Bool, edit state: State) {
  state.corrections[path] = image
  if is_given {
    state.given_corrections.add(path)
  } else {
    _ = state.given_corrections.swap_remove(path)
  }

  // It may have removed the image that a refused upload contradicted.
  for _, edit upload in state.examined {
    if upload.refusal is not none { upload.is_due_again = true }
  }
}

// Returns the images that this one has displaced.
fn Intake.add(
  self,
  upload: Upload,
  image: Image,
  is_copied_over: Bool,
  edit known: Catalog,
) -> List<Image> {
  // An image's copy is on the disk before the catalog names it.
  claim before Catalog.put(_, added) { Reader.keep_copy(digest: added.digest) returned _ }

  // A repeated card changes nothing.
  claim if not upload.is_correction() and (old known).has(image) { identical(known, old known) }

  // Only a correction displaces an image that has been restored.
  claim every kept: Image {
    if not upload.is_correction() and (old known).has_restored(kept) { known.has_restored(kept) }
  }

  // Only a correction adds, removes or changes a frame's bracket line, or its place in it.
  claim every frame: Frame {
    if not upload.is_correction() and (old known).exposure_of(frame) is some(was) {
      known.exposure_of(frame) is some(now)
        and (now == was or (was is not :placed(_) and now is not :placed(_)))
    }
  }

  restores = upload.is_correction() and known.has_had(image)
  corrects_format = upload.is_correction() and known.has_in_other_format(image)
  verdict = known.judge(image)
  if not (restores or corrects_format or @is_wanted(upload, image, verdict, known)) { return [] }
  if not restores
      and known.rivals(image).any(digest => @reader.compare(upload, digest, known) is :part) {
    fail Refusal.part_of_earlier
  }

  if not upload.is_correction() and @extends_restored(upload, image, known) {
    fail Refusal.extends_restored
  }

  // A correction that replaced a lost image may be a part of it, and still mustn't be undone.
  if not upload.is_correction() and verdict is :other_contents(_) and known.has_had(image) {
    fail Refusal.replaced_image
  }

  // An unrelated image that arrives together with a corrected record may be its rightful owner.
  corrected = known.corrected_from(image)
  has_lost_image = verdict is :new and known.last_image(image.frame()) is not none
  if is_copied_over and (has_lost_image or not corrected.is_empty()) {
    fail Refusal.corrected_record
  }

  if not upload.is_correction()
      and corrected.any(digest => @reader.compare(upload, digest, known) is :whole) {
    fail Refusal.corrected_record
  }

  @reader.keep_copy(upload.image, image.digest)
  displaced = known.displaced_by(image)
  known.put(image)
  displaced
}

// A longer copy that has been seen before is recognized even with another record.
fn Intake.extends_restored(self, upload: Upload, image: Image, known: Catalog) -> Bool {
  known.is_restored(image.frame())
    or known.restored_over(image.digest)
      .any(digest => @reader.compare(upload, digest, known) is :whole)
}

// What's in the catalog wins over an upload that contradicts it, unless that's a correction. While
// a new card is copied over the last one's files, each new image is beside an old record for a
// time, or the reverse.
fn Intake.is_wanted(self, upload: Upload, image: Image, verdict: Verdict, known: Catalog) -> Bool {
  claim if verdict is :duplicate { succeeds and not result }
  claim if verdict is :new { succeeds and result }

  match verdict {
    :new => true
    :duplicate => false
    :replaced | :other_record(_) if upload.is_correction() => true
    :replaced => fail Refusal.replaced_image
    :other_record(kept) => fail Refusal.other_record(Conflict { kept, offered: image })
    :other_contents(kept) => @replaces_contents(upload, image, kept, known)
  }
}

// `kept` is the image that this one's frame has now.
fn Intake.replaces_contents(
  self,
  upload: Upload,
  image: Image,
  kept: Image,
  known: Catalog,
) -> Bool {
  conflict = Conflict { kept, offered: image }
  if kept.record.differs_in_bracket(image.record) and not upload.is_correction() {
    fail Refusal.other_bracket(conflict)
  }

  match @reader.compare(upload, kept.digest, known) {
    :whole => true
    :part if not upload.is_correction() => false
    :part => fail Refusal.part_of_kept(conflict)
    :unrelated if upload.is_correction() => true
    :unrelated => fail Refusal.other_contents(conflict)
  }
}
