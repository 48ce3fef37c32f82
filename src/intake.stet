// Goes through the inbox, and hands each settled upload that has changed to the rules for its kind.
import io
import ./cameras { CameraBrackets }
import ./catalog { Catalog }
import ./corrections
import ./examinations { Examined, Stamp }
import ./inbox { Problem, Upload }
import ./ordinary_uploads
import ./overwritten
import ./reading { Reader, Unsettled }
import ./refusals { Refusal }
import ./states { State }

pub data Intake { reader: Reader, camera_brackets: read CameraBrackets }

pub data Outcome {
  has_changed_state: Bool = false,
  has_made_correction: Bool = false,
  // What stays wrong until the inbox changes.
  problems: List<Problem> = [],
  // What's worth trying again.
  failures: List<Problem> = [],
  // The size of the smallest image that the disk had no room for.
  unfit_size: Int? = none,
}

// The upload isn't worth reading until the disk has more room.
data NoRoom {}

pub fn Intake.run(self, edit state: State) -> Outcome {
  files = @reader.files
  pairing = inbox.pair(files.names())
  var outcome = Outcome {
    problems: pairing.unpaired.filter(problem => files.settled(problem.subject) is not none),
  }

  // Corrections come first, so that whatever they make room for is taken in the same pass.
  for upload in pairing.uploads {
    if upload.is_correction() { @visit(upload, edit state, edit outcome) }
  }

  if outcome.has_made_correction {
    for _, edit examined in state.examined {
      if examined.refusal is not none { examined.is_due_again = true }
    }
  }

  for upload in pairing.uploads {
    if not upload.is_correction() { @visit(upload, edit state, edit outcome) }
  }

  present = Set.of(pairing.uploads.map(upload => upload.image))
  state.examined.retain((name, _) => present.has(name))
  outcome
}

// Examines an upload if it needs that, and reports whatever keeps it from being taken.
fn Intake.visit(self, upload: Upload, edit state: State, edit outcome: Outcome) {
  image = Stamp(@reader.files.settled(upload.image) else return)
  record = Stamp(@reader.files.settled(upload.record) else return)
  if @needs_examining(upload, image, record, state) {
    @examine(upload, image, record, edit state, edit outcome) catch e {
      message = match e {
        Unsettled(_) => "it's still being written"
        NoRoom(_) => "there's no room for it in the output folder"
        io.Error(cause) => cause.unquoted()
      }

      outcome.failures.push(Problem { subject: upload.image, message })
      if e is io.Error { reason: :full, .. } { outcome.unfit_size = image.size }
      return
    }
  }

  if state.examined.get(upload.image)?.refusal is some(message) {
    outcome.problems.push(Problem { subject: upload.image, message })
  }
}

fn Intake.needs_examining(self, upload: Upload, image: Stamp, record: Stamp, state: State) -> Bool {
  last = state.examined.get(upload.image) else return true
  if not last.is_of(image, record) { return true }

  // A refused correction stays refused, or it could override a newer one.
  if upload.is_correction() { return false }
  last.is_due_again
    or (last.unfit_option is some(option) and @camera_brackets.get(option.camera) != option.bracket)
}

fn Intake.examine(
  self,
  upload: Upload,
  image: Stamp,
  record: Stamp,
  edit state: State,
  edit outcome: Outcome,
) {
  // An image's copy is on the disk before the catalog names it.
  claim before Catalog.put(_, added) { Reader.keep_copy(digest: added.digest) returned _ }

  // An upload only meets the rules for its kind, so their claims hold for it.
  claim if upload.is_correction() { ordinary_uploads.take_in never called }
  claim if not upload.is_correction() { corrections.take_in never called }

  if outcome.unfit_size is some(unfit) and image.size >= unfit { fail NoRoom {} }
  is_record_used = overwritten.is_record_still_used(state.examined.get(upload.image), record)
  var examined = Examined { image, record, refusal: none, is_record_used }
  {
    if not upload.is_correction() {
      ordinary_uploads.take_in(@reader, upload, @camera_brackets, edit examined, edit state)
    } else if corrections.take_in(@reader, upload, @camera_brackets, edit state) {
      outcome.has_made_correction = true
    }
  } catch Refusal(refusal) {
    examined.refusal = refusal.message(@reader.local)
    if refusal is :unfit_option(option) { examined.unfit_option = Box.of(option) }
  }

  state.examined[upload.image] = examined
  outcome.has_changed_state = true
}

// Returns a problem for each of these files that `examined` doesn't show to have been taken.
pub fn untaken(listing: Map<Text, io.Stat>, examined: Map<Text, Examined>) -> List<Problem> {
  pairing = inbox.pair(listing.keys())
  pairing.unpaired + pairing.uploads.filter_map(upload => {
    image = Stamp(listing.get(upload.image) else panic("it was listed"))
    record = Stamp(listing.get(upload.record) else panic("it was listed"))
    last = examined.get(upload.image)
    is_examined = last?.is_of(image, record) == true
    message = if is_examined { try last?.refusal } else { "this hasn't been taken yet, so keep it" }
    Problem { subject: upload.image, message }
  })
}
