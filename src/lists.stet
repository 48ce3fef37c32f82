// The lists of what hasn't been delivered, and why.
import io
import printf
import zone { Zone }
import ./grouping { ImageSet }
import ./inbox { Problem }
import ./plan { Plan, Waiting }
import ./times

pub fn save(out: io.Folder, work: Plan, problems: [Problem], local: Zone) {
  save_lines(out, "incomplete.txt", lines_for(work.incomplete, local))
  save_lines(out, "unassigned.txt", lines_for(work.unassigned, local))
  save_problems(out, problems)
}

pub fn save_problems(out: io.Folder, problems: [Problem]) {
  save_lines(out, "problems.txt", problems.map(problem => "{problem.subject}: {problem.message}"))
}

// The newest come first, since abandoned attempts stay on the list for good.
fn lines_for(all: [Waiting], local: Zone) -> List<Text> {
  all.sorted_by(waiting => waiting.set.time()).reversed().map(waiting => line_for(waiting, local))
}

fn line_for(waiting: Waiting, local: Zone) -> Text {
  set = waiting.set
  booking = match waiting.appointment {
    :booked(appointment) => appointment.booking
    :ambiguous(candidates) => candidates.map(candidate => candidate.booking).join(" or ")
    :unbooked => "no booking"
  }

  counters = set.images.map(image => "#{image.record.counter}").join(" ")
  time = times.format(set.time(), local)
  "{time} {set.camera()} {set.format()} {counters} ({booking}){shortfall(set)}"
}

fn shortfall(set: ImageSet) -> Text {
  lacking = set.lacking().map(exposure => exposure.label())
  if lacking.is_empty() { "" } else { ": lacks {lacking.join(" and ")}" }
}

// A list that hasn't changed is left alone, for the sake of whatever watches or syncs it.
fn save_lines(out: io.Folder, name: Str, lines: [Text]) {
  text = lines.map(line => "{printf.replace_control_chars(line)}\n").join("")
  if not out.exists(name) or out.read(name) != text.bytes { out.save(name, text) }
}
