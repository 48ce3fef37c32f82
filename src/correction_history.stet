// What's remembered of the corrections. Each is known by its image's path, and outlasts its files.
import bytes { Bytes }
import ./brackets { Bracket }
import ./cameras { CameraBracket }
import ./images { Digest, Image }

pub type CorrectionHistory { by_path: Map<Text, Correction> = Map() }

pub CorrectionHistory is Bytes

// It has both if it was made, and then an edit to it didn't fit.
data Correction { made: Made? = none, misfit: Misfit? = none }

// The last correction that was made under a path.
pub data Made {
  image: Image,
  // The image has a bracket, though its record had no line.
  has_given_bracket: Bool,
  // An upload under another name has displaced the image, even if that has since been undone.
  is_replaced: Bool = false,
}

// An upload that was refused because its exposure isn't in the bracket that it was given.
pub data Misfit {
  camera: Text,
  bracket: Bracket,
  // What the upload is if it's read with no bracket.
  plain: Image?,
  // The SHA-256 of its record's file. Older builds didn't keep it.
  record_digest: Digest? = none,
}

Misfit is Bytes { removed = ["has_same_record"] }

pub fn Misfit.given(self) -> CameraBracket { CameraBracket { camera: @camera, bracket: @bracket } }

pub fn CorrectionHistory.new() -> CorrectionHistory { CorrectionHistory {} }

pub fn CorrectionHistory.made(self, path: Str) -> Made? { @by_path.get(path)?.made }

pub fn CorrectionHistory.misfit(self, path: Str) -> Misfit? { @by_path.get(path)?.misfit }

pub fn CorrectionHistory.is_replaced(self, path: Str) -> Bool { @made(path)?.is_replaced == true }

// This starts the path afresh, so a correction that's edited doesn't count as replacing itself.
pub fn CorrectionHistory.note_made(edit self, path: Str, take made: Made) {
  @by_path[path] = Correction { made }
}

pub fn CorrectionHistory.note_misfit(edit self, path: Str, take misfit: Misfit) {
  @by_path.get_or_insert(path, Correction {}).misfit = misfit
}

// Marks each correction that brought this image as replaced.
pub fn CorrectionHistory.note_displaced(edit self, displaced: Image) {
  for _, edit correction in @by_path {
    if edit correction.made is some(made) and made.image == displaced { made.is_replaced = true }
  }
}
