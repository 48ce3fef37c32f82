// The booking calendar, and which appointment a set was shot at.
import csv
import system
import zone { Zone }
import ./records
import ./times

// Both of these name folders.
pub data Appointment { booking: Text, editor: Text }

// One camera's time at an appointment, which doesn't include `end`.
pub data Slot { appointment: Appointment, camera: Text, start: Moment, end: Moment }
  where start < end

pub type Match = booked(Appointment) | unbooked | ambiguous(List<Appointment>)

pub type Calendar {
  slots: Map<Text, List<Slot>> = Map(),  // by camera
  editors: Map<Text, Text> = Map(),      // by booking
  // The last lines of the bookings that were in earlier versions, and have since left.
  cleared: List<Slot> = [],
}

pub data BadCalendar { message: Text }

pub BadCalendar is Shown {
  fn text(self) -> LogLine { "the calendar is faulty: {system.unquoted_line(@message)}" }
}

data Row { booking: Text, camera: Text, start: Text, end: Text, editor: Text }
Row is csv.Csv

// This is Linux's limit.
const max_name_bytes = 255

pub fn parse(text: Str, local: Zone) -> Calendar {
  read_rows(text, local) catch e {
    fail match e {
      BadCalendar(bad) => bad
      csv.ParseError(cause) => BadCalendar { message: "{cause}" }
      csv.RecordError(cause) => BadCalendar { message: "{cause}" }
    }
  }
}

fn read_rows(text: Str, local: Zone) -> Calendar {
  var rows = csv.named_reader(text, ','), calendar = Calendar {}
  rows.rename_columns(name => name.trim().lower_ascii())
  for column in csv.column_names<Row>() {
    if not rows.names.has(column) { fail BadCalendar { message: "there's no {column} column" } }
  }

  while rows.next() {
    row = rows.decode<Row>(csv.RecordOptions { trim_cells: true })
    calendar.add(row, local) catch e {
      fail BadCalendar { message: "line {rows.line}: {e.message}" }
    }
  }

  calendar
}

table BadRow | message: Str {
  name       | "the booking and the editor must be usable as folder names"
  camera     | "the camera is blank"
  time       | "the start and the end must be times such as 2027-01-08 10:00"
  order      | "the end must be after the start"
  editor     | "an earlier line gives this booking another editor"
}

fn Calendar.add(edit self, row: Row, local: Zone) {
  if not (is_folder_name(row.booking) and is_folder_name(row.editor)) { fail BadRow.name }
  camera = records.parse_camera(row.camera) else fail BadRow.camera
  start = times.parse(row.start, local) else fail BadRow.time
  end = times.parse(row.end, local) else fail BadRow.time
  if end <= start { fail BadRow.order }
  if @editors.get_or_insert(row.booking, row.editor) != row.editor { fail BadRow.editor }

  appointment = Appointment { booking: row.booking, editor: row.editor }
  @slots.get_or_insert(camera, []).push(Slot { appointment, camera, start, end })
}

fn is_folder_name(name: Str) -> Bool {
  1 <= name.size <= max_name_bytes
    and not name.starts_with(".")
    and name.chars.all(char => char != '/' and not char.is_unsafe_to_print())
}

pub fn Calendar.has_booking(self, booking: Str) -> Bool { @editors.has(booking) }

// Returns the lines that a later version has to remember.
pub fn Calendar.history(self) -> List<Slot> {
  claim every slot: Slot { result.has(slot) == (@lists(slot) or @cleared.has(slot)) }

  @slots.values().flat_map(slots => slots) + @cleared
}

spec fn Calendar.lists(self, slot: Slot) -> Bool {
  any _, slots in @slots { slots.has(slot) }
}

// Counts an earlier version's bookings as cleared, apart from those that this has later lines for.
pub fn Calendar.remember(edit self, earlier: [Slot]) {
  claim identical(self, Calendar { ..old self, cleared: @cleared })
  claim every slot: Slot {
    @cleared.has(slot)
      == ((old @cleared).has(slot)
        or (earlier.has(slot) and not (old self).knows(slot.appointment.booking)))
  }

  names = Set.of(@cleared.map(slot => slot.appointment.booking))
  @cleared += earlier.filter(slot => {
    not (@has_booking(slot.appointment.booking) or names.has(slot.appointment.booking))
  })
}

spec fn Calendar.knows(self, booking: Str) -> Bool {
  @editors.has(booking) or any slot in @cleared { slot.appointment.booking == booking }
}

// Whether a cleared booking would be found ahead of all those that are left. A tie doesn't count,
// since a booking that's renamed ties with its old self.
pub fn Calendar.is_cleared_nearest(self, camera: Str, time: Moment, slack: Duration) -> Bool {
  claim result == any gone in @cleared {
    gone.camera == camera
      and gone.start - time <= slack
      and time - gone.end < slack
      and if @slots.get(camera) is some(slots) {
        every rival in slots { gone.is_nearer(rival, time) }
      }
  }

  claim every current: Appointment {
    if @was_at(current, camera, time) { not result }
  }

  claim if slack >= 0s and @was_at_cleared(camera, time) and not result {
    any current: Appointment { @was_at(current, camera, time) }
  }

  @cleared.any(gone => {
    if not (gone.is_within(slack, of: time) and gone.camera == camera) { return false }
    slots = @slots.get(camera) else return true
    slots.all(rival => gone.distance(time) < rival.distance(time))
  })
}

pub spec fn Calendar.was_at_cleared(self, camera: Str, time: Moment) -> Bool {
  any gone in @cleared { gone.camera == camera and gone.covers(time) }
}

// Finds the camera's appointment at that time, or else its nearest one within `slack`.
pub fn Calendar.find(self, camera: Str, time: Moment, slack: Duration) -> Match {
  require slack >= 0s

  claim every appointment: Appointment {
    result.names(appointment) == @is_candidate(appointment, camera, time, slack)
  }

  claim if result is :ambiguous(tied) { has_rivals(tied) }

  // The slack only counts when the camera was at no appointment.
  claim every current: Appointment {
    if @was_at(current, camera, time) { result.names(current) }
  }

  claim every named: Appointment {
    if result.names(named) and not @was_at(named, camera, time) {
      slack > 0s and every other: Appointment { not @was_at(other, camera, time) }
    }
  }

  nearest(@slots.get(camera) else return :unbooked, time, slack)
}

// Whether the camera's set from that time could be for this appointment.
pub spec fn Calendar.is_candidate(
  self,
  appointment: Appointment,
  camera: Str,
  time: Moment,
  slack: Duration,
) -> Bool {
  @slots.get(camera) is some(slots) and is_nearest(appointment, slots, time, slack)
}

// Whether the camera was at this appointment at that time, with no slack.
pub spec fn Calendar.was_at(self, appointment: Appointment, camera: Str, time: Moment) -> Bool {
  @slots.get(camera) is some(slots)
    and any slot in slots { slot.appointment == appointment and slot.covers(time) }
}

spec fn is_nearest(appointment: Appointment, slots: [Slot], time: Moment, slack: Duration) -> Bool {
  any slot in slots {
    slot.appointment == appointment
      and slot.start - time <= slack
      and time - slot.end < slack
      and every rival in slots { not rival.is_nearer(slot, time) }
  }
}

spec fn Slot.is_nearer(self, than: Slot, time: Moment) -> Bool {
  not than.covers(time)
    and (@covers(time) or max(@start - time, time - @end) < max(than.start - time, time - than.end))
}

spec fn Slot.covers(self, time: Moment) -> Bool { @start <= time < @end }

pub spec fn Match.names(self, appointment: Appointment) -> Bool {
  match self {
    :booked(chosen) => chosen == appointment
    :ambiguous(tied) => tied.has(appointment)
    :unbooked => false
  }
}

spec fn has_rivals(tied: [Appointment]) -> Bool {
  any one in tied {
    any other in tied { one != other }
  }
}

fn nearest(slots: [Slot], time: Moment, slack: Duration) -> Match {
  require slack >= 0s

  // It names all the nearest appointments and no others, and is only in doubt if there are several.
  claim every appointment: Appointment {
    result.names(appointment) == is_nearest(appointment, slots, time, slack)
  }

  claim if result is :ambiguous(candidates) { has_rivals(candidates) }

  near = slots.filter(slot => slot.is_within(slack, of: time))
  best = near.min_by(slot => slot.distance(time)) else return :unbooked
  tied = near.filter(slot => slot.distance(time) == best.distance(time))
  if tied.all(slot => slot.appointment == best.appointment) { return :booked(best.appointment) }
  :ambiguous(tied.map(slot => slot.appointment))
}

fn Slot.is_within(self, slack: Duration, of: Moment) -> Bool {
  @start - of <= slack and of - @end < slack
}

// This is negative during the slot, so that it beats one that has only just ended.
fn Slot.distance(self, time: Moment) -> Duration {
  if time < @start { @start - time } else if time >= @end { time - @end } else { -1us }
}
