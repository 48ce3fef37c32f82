// Works in passes. Each one starts from the saved state, so a pass that fails is no different from
// a crash, and the next one finishes its work.
import io
import tasks
import zone { Zone }
import ./brackets
import ./calendar { Calendar }
import ./editors
import ./inbox { Problem, Settling }
import ./intake { Intake }
import ./lists
import ./plan
import ./store { Store }

pub data Settings {
  inbox: Path,
  calendar: Path,
  out: Path,
  settle: Duration,
  gap: Duration,
  slack: Duration,
  local: Zone,
}

pub type Watcher { settings: Settings, store: Store, files: Settling, bookings: Calendar }

pub fn Watcher.start(take settings: Settings) -> Watcher {
  bookings = calendar.parse(io.read_text(settings.calendar), settings.local)
  Watcher { store: Store.open(settings.out), files: Settling(settings.settle), bookings, settings }
}

// Deals with the files that are there now, and returns the work that couldn't be done.
pub fn Watcher.run_once(edit self) -> List<Problem> {
  var unreadable = List<Problem>()  // The pass finds these again.
  _ = @look(edit unreadable)
  _ = tasks.sleep(@settings.settle)
  @pass()
}

fn Watcher.look(edit self, edit failures: List<Problem>) -> io.Folder {
  folder = io.Folder.open_to_read(@settings.inbox)
  listing = inbox.list(folder, edit failures)
  @files.observe(listing, Clock.monotonic())
  folder
}

fn Watcher.pass(edit self) -> List<Problem> {
  var failures = List<Problem>()
  folder = @look(edit failures)

  var state = @store.load()
  taken = Intake { folder, files: @files, store: @store, local: @settings.local }.run(edit state)
  failures.extend(taken.failures)
  if taken.has_changed_state { @store.save(state) }

  grouped = brackets.group(state.catalog.all(), @settings.gap)
  work = plan.make(grouped, @bookings, state.ledger, @settings.slack)
  editors.withdraw(@store, edit state, work.withdrawals, edit failures)
  editors.deliver(@store, edit state, work.deliveries, @settings.local, edit failures)
  lists.save(@store.out, work, failures + taken.problems, @settings.local)
  failures
}
