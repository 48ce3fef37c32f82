// exposures --inbox FOLDER --calendar FILE --out FOLDER [OPTIONS]
import cli
import error
import io
import system
import zone
import ./cameras
import ./catalog
import ./editors
import ./ledger
import ./states
import ./watcher { Settings, Watcher }

// Assembles arriving photos into sets of dark, normal and bright exposures, and delivers each set
// to its appointment's editor.
data Options {
  inbox: cli.File,      // where cards are uploaded
  calendar: cli.File,   // a CSV file with the columns booking, camera, start, end and editor
  out: cli.File,        // where the editors' folders and the lists go
  settle: Span = 5s,    // how long a file has to stay unchanged before it's taken
  gap: Span = 10s,      // the longest pause between two frames of a set
  slack: Span = 30m,    // how long before or after its appointment a set may be shot
  bracket: List<Text>,  // a camera's bracket line, for its records that have none
  once: Bool,           // deal with the files that are there now, and exit
}

Options is cli.Cli {
  inbox as "--inbox FOLDER"
  calendar as "--calendar FILE"
  out as "--out FOLDER"
  settle as "--settle DURATION"
  gap as "--gap DURATION"
  slack as "--slack DURATION"
  bracket as "--bracket CAMERA=LINE"
}

// A set's images can be released in only one place, which recalls the set first.
claim never uses ledger.Ledger.finish_withdrawal except [editors.withdraw]
claim never uses ledger.Ledger.add except [editors.deliver]

// The ledger and the corrections are told of every image that's displaced.
claim never uses catalog.Catalog.put except [states.State.put]

type Span = Duration where it >= 0s

fn start(options: Options) -> Watcher {
  settings = Settings {
    inbox: options.inbox.path(),
    calendar: options.calendar.path(),
    out: options.out.path(),
    settle: options.settle,
    gap: options.gap,
    slack: options.slack,
    camera_brackets: cameras.parse(options.bracket),
    local: zone.local(system.time_zone()),
  }

  _ = io.Folder.open_to_read(settings.inbox)
  if io.is_within(settings.out, settings.inbox) or io.is_within(settings.inbox, settings.out) {
    fail error.other("the inbox and the output folder must be separate")
  }

  Watcher.start(settings)
}

fn main() -> u8 {
  options = cli.read<Options>("exposures") catch e { return cli.report(e) }
  var running = start(options) catch e { return io.report(2, "exposures: {e}") }
  if not options.once {
    running.run() catch e { return io.report(2, "exposures: {e}") }
    return 0
  }

  failures = running.run_once() catch e { return io.report(2, "exposures: {e}") }
  for failure in failures { Log.line("exposures: {failure}") }
  if failures.is_empty() { 0 } else { 1 }
}
