// Follows the calendar's file. While that's being saved, or is faulty, the last good version holds.
import io
import zone { Zone }
import ./calendar { Calendar }
import ./inbox { Problem, Settling }

pub type CalendarFile {
  pub readonly bookings: Calendar,
  pub readonly problem: Problem? = none,
  // The version that's read at the start may be half saved, so it's only used as a last resort.
  pub readonly is_ready: Bool = false,
  path: Path,
  settling: Settling,
}

const name = "calendar"

pub fn CalendarFile.open(path: Path, settle: Duration, local: Zone) -> CalendarFile {
  bookings = calendar.parse(io.read_text(path), local)
  CalendarFile { bookings, path, settling: Settling(settle) }
}

// Returns whether the bookings or the problem may have changed.
pub fn CalendarFile.refresh(edit self, local: Zone) -> Bool {
  @reload(local) catch e {
    @is_ready = true
    problem = Problem { subject: "using the last good calendar", message: "{e}" }
    replace(edit @problem, problem) != problem
  }
}

fn CalendarFile.reload(edit self, local: Zone) -> Bool {
  file = io.open(@path)
  has_news = @settling.observe(Map.of_pairs([(name, file.stat())]), Clock.monotonic())
  settled = @settling.settled(name) else return false
  if not has_news and @problem is none { return false }

  text = file.read_all().into_text() else fail file.error(:not_utf8)
  if file.stat() != settled { return false }
  @bookings = calendar.parse(text, local)
  @problem = none
  @is_ready = true
  true
}
