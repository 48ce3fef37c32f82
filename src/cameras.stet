// The brackets that --bracket gives to cameras.
import system
import ./records
import ./sequences { BadSequence, Sequence }

// Each key is a camera's name, as a Record has it.
pub type CameraBrackets = Map<Text, Sequence>

// One of the options.
pub data CameraBracket { camera: Text, bracket: Sequence }

pub type BadOption = no_camera | repeated(Text) | bad_line(Text, BadSequence)

pub BadOption is Shown {
  fn text(self) -> LogLine {
    match self {
      :no_camera => "--bracket must begin with a camera's name and =, as in \"r5-a=-2 0 +2\""
      :repeated(camera) => "--bracket is given twice for {camera}"
      :bad_line(camera, fault) =>
        "--bracket for {camera} must have {system.unquoted_line(fault.expected)}"
    }
  }
}

// Reads options of the form CAMERA=LINE.
pub fn parse(options: [Text]) -> CameraBrackets {
  var brackets: CameraBrackets = Map()
  for option in options {
    (name, some(line)) = option.cut_last('=') else fail BadOption.no_camera
    camera = records.parse_camera(name.trim()) else fail BadOption.no_camera
    if brackets.has(camera) { fail BadOption.repeated(camera) }
    brackets[camera] = sequences.parse(line) catch e { fail BadOption.bad_line(camera, e) }
  }

  brackets
}
