// Follows the calendar's file. While that's being saved, or is faulty, the last good version holds.
import io
import system
import zone { Zone }
import ./calendar { Calendar }
import ./inbox { Problem, Settling }

pub type CalendarFile {
  // This is none until a version has settled.
  pub readonly bookings: Calendar? = none,
  pub readonly problem: Problem? = none,
  path: Path,
  settling: Settling,
}

// The file is missing or faulty, and there's no earlier version to go on with.
pub data NoCalendar { message: Text }

pub NoCalendar is Shown {
  fn text(self) -> LogLine { system.unquoted_line(@message) }
}

data StillOpen {}

StillOpen is Shown {
  fn text(self) -> LogLine { "a program has the file open for writing" }
}

const name = "calendar"

pub fn CalendarFile.open(path: Path, settle: Duration, local: Zone) -> CalendarFile {
  var file = CalendarFile { path, settling: Settling(settle) }
  _ = file.refresh(local)
  file
}

// Returns whether the bookings or the problem may have changed.
pub fn CalendarFile.refresh(edit self, local: Zone) -> Bool {
  @reload(local) catch e {
    if @bookings is none and e is not StillOpen(_) { fail NoCalendar { message: "{e}" } }
    subject = if @bookings is none {
      "waiting for the calendar"
    } else {
      "using the last good calendar"
    }

    problem = Problem { subject, message: "{e}" }
    replace(edit @problem, problem) != problem
  }
}

fn CalendarFile.reload(edit self, local: Zone) -> Bool {
  file = io.open(@path)
  has_news = @settling.observe(Map.of_pairs([(name, file.stat())]), Clock.monotonic())
  settled = @settling.settled(name) else return false
  if not has_news and @problem is none { return false }

  if has_writer(@path) { fail StillOpen {} }
  text = file.read_all().into_text() else fail file.error(:not_utf8)
  if file.stat() != settled { return false }
  var latest = calendar.parse(text, local)
  if @bookings is some(last) { latest.remember(last.history()) }  // It may not have been saved yet.
  @bookings = latest
  @problem = none
  true
}

// The system can't tell for a link, so then this asks about the file that it leads to. The limits
// in package.stet still apply to that path.
fn has_writer(path: Path) -> Bool {
  if io.is_open_for_writing(path) is some(answer) { return answer }

  // A link such as /dev/stdin may not lead to any path that can be asked about.
  answer = io.is_open_for_writing(system.any_path(io.real_path(path))) catch e {
    if e.reason is :missing | :denied { return false }
    fail e
  }

  answer == true
}
