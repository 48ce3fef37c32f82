// Why an upload is no use as it is, and how problems.txt words that.
import zone { Zone }
import ./brackets { Bracket }
import ./cameras { CameraBracket }
import ./images { Image }
import ./records { BadRecord }
import ./times

pub type Refusal =
  | huge_record
  | bad_record(BadRecord)
  | empty_image
  | unfit_option(CameraBracket)
  | unfit_correction(Bracket)
  | replaced_correction
  | other_record(Conflict)
  | other_bracket(Conflict)
  | other_contents(Conflict)
  | part_of_kept(Conflict)
  | part_of_earlier
  | extends_restored
  | replaced_image
  | corrected_record

// An image that's on record, and an upload that contradicts it.
pub data Conflict { kept: Image, offered: Image }

pub fn Refusal.message(self, local: Zone) -> Text {
  match self {
    :huge_record => "the record is over 16 MiB"
    :bad_record(fault) => fault.message()
    :empty_image => "the image is empty"
    :unfit_option(option) =>
      "the record's exposure must be one of --bracket's values, {brackets.format(option.bracket)}"
    :unfit_correction(bracket) => {
      values = brackets.format(bracket)
      "this correction doesn't fit the bracket {values}, so edit it or give it a new folder"
    }
    :replaced_correction => "this correction was made earlier, and has since been replaced, so a change needs a new folder"
    :other_record(conflict) => "this image came earlier as {conflict.describe(local)}"
    :other_bracket(conflict) => "this frame came earlier as {conflict.describe(local)}"
    :other_contents(conflict) => "a different image came earlier as {conflict.describe(local)}"
    :part_of_kept(conflict) => "this is only a part of {conflict.describe(local)}"
    :part_of_earlier => "this is only a part of an image that came earlier"
    :extends_restored => "this is a longer copy of an image that a correction has restored"
    :replaced_image => "this image came earlier, and has since been replaced"
    :corrected_record => "this record came earlier, and has since been corrected"
  }
}

// Says what's on record. That includes its bracket if either image has one.
fn Conflict.describe(self, local: Zone) -> Text {
  record = @kept.record
  bracket = if record.exposure is :placed(place) {
    ", with the bracket {brackets.format(place.bracket)}"
  } else if @offered.record.exposure is :placed(_) {
    ", with no bracket"
  } else {
    ""
  }

  time = times.format(record.time, local)
  "{record.camera} #{record.counter}, {record.exposure.label()}, {time}{bracket}"
}
