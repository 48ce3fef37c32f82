// Works in passes. Each one starts from the saved state, so a pass that fails is no different from
// a crash, and the next one finishes its work.
import file_watch { TreeWatch }
import io
import tasks
import zone { Zone }
import ./calendar { Calendar }
import ./calendar_file { CalendarFile }
import ./cameras { CameraBrackets }
import ./editors
import ./examinations { Examined }
import ./grouping
import ./inbox { Problem, Settling }
import ./intake { Intake }
import ./lists
import ./plan
import ./reading { Reader }
import ./store { Store }

pub data Settings {
  inbox: Path,
  calendar: Path,
  out: Path,
  settle: Duration,
  gap: Duration,
  slack: Duration,
  camera_brackets: CameraBrackets,
  local: Zone,
}

// Changes are gathered for this long, so that a burst of them costs one look at the inbox.
const tick = 1s

// Linux doesn't report what other machines write to a network disk, and failures need another try.
const rescan_interval = 1m

const unsettled_calendar = Problem { subject: "the calendar", message: "it's still being saved" }

pub type Watcher { settings: Settings, store: Store, files: Settling, calendar: CalendarFile }

pub fn Watcher.start(take settings: Settings) -> Watcher {
  // The inbox is seen before the calendar, so that it settles first. Otherwise the first pass would
  // drop the refused uploads from problems.txt.
  var files = Settling(settings.settle), unreadable = List<Problem>()
  listing = inbox.list(io.Folder.open_to_read(settings.inbox), edit unreadable)
  _ = files.observe(listing, Clock.monotonic())

  calendar = CalendarFile.open(settings.calendar, settings.settle, settings.local)
  opened = Store.open(settings.out)
  opened.prepare(settings.local)
  Watcher { store: opened, files, calendar, settings }
}

// Deals with the files that are there now, and returns the work that couldn't be done.
pub fn Watcher.run_once(edit self) -> List<Problem> {
  _ = tasks.sleep(@settings.settle)
  _ = @calendar.refresh(@settings.local)
  if @calendar.bookings is none {
    return [unsettled_calendar] + @list_untaken(unsettled_calendar)
  }

  @catch_up(needs_pass: true) catch e { @report_failure("{e}") }
}

// Runs until the process is stopped, which is safe at any point.
pub fn Watcher.run(edit self) {
  var watch: TreeWatch? = none, failures = List<Problem>(), next_look = Clock.monotonic()

  // With no settling time, everything has settled at the start, and won't be news.
  var needs_pass = @calendar.bookings is not none
  while not tasks.is_canceled() {
    inbox_changed = wait_a_tick(edit watch, @settings.inbox)
    calendar_changed = @calendar.refresh(@settings.local)
    if not (inbox_changed or calendar_changed or Clock.monotonic() >= next_look) { continue }

    latest = @catch_up(needs_pass or calendar_changed) catch e { @report_failure("{e}") }

    logged = Set.of(failures)
    for failure in latest.filter(failure => not logged.has(failure)) { Log.line("{failure}") }
    failures = latest
    needs_pass = not failures.is_empty()
    rescan = Clock.monotonic() + rescan_interval
    next_look = min(@files.next_due() else rescan, rescan)
  }
}

// Returns whether the folder may have changed. While it can't be watched, as when it's missing or
// the system has run out of watches, that's true at every tick.
fn wait_a_tick(edit watch: TreeWatch?, folder: Path) -> Bool {
  has_changed = wait_for_change(edit watch, folder) catch _ {
    watch = none
    true
  }

  if has_changed { _ = tasks.sleep(tick) }
  has_changed
}

fn wait_for_change(edit watch: TreeWatch?, folder: Path) -> Bool {
  if edit watch is some(tree) {
    return tasks.limit_waits(tick, () => tree.next()) is not none
  }

  watch = file_watch.watch_tree(folder, [])
  true
}

// One listing of the inbox.
data Look { folder: io.Folder, has_news: Bool, unreadable: List<Problem> }

fn Watcher.look(edit self) -> Look {
  folder = io.Folder.open_to_read(@settings.inbox)
  var unreadable = List<Problem>()
  listing = inbox.list(folder, edit unreadable)
  Look { folder, has_news: @files.observe(listing, Clock.monotonic()), unreadable }
}

// This comes before a look at the inbox, so that a booking is saved even if no pass follows.
fn Watcher.remember_bookings(self) -> Calendar? { @store.remember(try @calendar.bookings) }

fn Watcher.catch_up(edit self, needs_pass: Bool) -> List<Problem> {
  remembered = @remember_bookings()
  look = @look()
  if not (needs_pass or look.has_news or not look.unreadable.is_empty()) { return [] }

  // The calendar's settling will call for a pass.
  bookings = remembered else return @calendar_problems() + @list_untaken(unsettled_calendar)
  @pass(look, bookings)
}

// Returns the work that couldn't be done.
fn Watcher.report_failure(self, message: Str) -> List<Problem> {
  failure = Problem { subject: "will try again", message }
  [failure] + @list_untaken(failure)
}

// People clear the inbox by problems.txt, so it's written even if `cause` has stopped a pass. Only
// what's in the saved state counts as taken. Returns a warning if the list can't be written.
fn Watcher.list_untaken(self, cause: Problem) -> List<Problem> {
  examined = @store.load().examined catch _ { Map<Text, Examined>() }
  var problems = [cause] + @calendar_problems()
  {
    listing = inbox.list(io.Folder.open_to_read(@settings.inbox), edit problems)
    lists.save_problems(@store.out, problems + intake.untaken(listing, examined))
  } catch e {
    message = "this list is out of date, so don't clear the inbox: {e.unquoted()}"
    warning = Problem { subject: "problems.txt", message }
    lists.save_problems(@store.out, [warning]) catch _ {}  // There may be room for one line.
    return [warning]
  }

  []
}

fn Watcher.calendar_problems(self) -> List<Problem> {
  if @calendar.problem is some(problem) { [problem] } else { [] }
}

// Returns the work that couldn't be done.
fn Watcher.pass(self, look: Look, bookings: Calendar) -> List<Problem> {
  local = @settings.local
  var state = @store.load()
  reader = Reader { folder: look.folder, files: @files, store: @store, local }
  taken = Intake { reader, camera_brackets: @settings.camera_brackets }.run(edit state)
  if taken.has_changed_state { @store.save(state) }

  var failures = look.unreadable + taken.failures + @calendar_problems()
  grouped = grouping.group(state.catalog.all(), @settings.gap)
  work = plan.make(grouped, bookings, state.ledger, @settings.slack)
  editors.withdraw(@store, edit state, work.withdrawals, edit failures)
  editors.deliver(@store, edit state, work.deliveries, local, edit failures)
  lists.save(@store.out, work, failures + taken.problems, local)
  failures
}
