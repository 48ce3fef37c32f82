// The brackets that --bracket gives to cameras.
import system
import ./brackets { BadBracket, Bracket }
import ./records

// Each key is a camera's name, as a Record has it.
pub type CameraBrackets = Map<Text, Bracket>

// One of the options.
pub data CameraBracket { camera: Text, bracket: Bracket }

pub type BadOption = no_camera | repeated(Text) | bad_bracket(Text, BadBracket)

pub BadOption is Shown {
  fn text(self) -> LogLine {
    match self {
      :no_camera => "--bracket must begin with a camera's name and =, as in \"r5-a=-2 0 +2\""
      :repeated(camera) => "--bracket is given twice for {camera}"
      :bad_bracket(camera, fault) =>
        "--bracket for {camera} must have {system.unquoted_line(fault.expected)}"
    }
  }
}

// Reads options of the form CAMERA=LINE.
pub fn parse(options: [Text]) -> CameraBrackets {
  var by_camera: CameraBrackets = Map()
  for option in options {
    (name, some(line)) = option.cut_last('=') else fail BadOption.no_camera
    camera = records.parse_camera(name.trim()) else fail BadOption.no_camera
    if by_camera.has(camera) { fail BadOption.repeated(camera) }
    by_camera[camera] = brackets.parse(line) catch e { fail BadOption.bad_bracket(camera, e) }
  }

  by_camera
}
