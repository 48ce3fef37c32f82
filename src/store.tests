// Tests what the real main makes of an output folder that it has used before.
import server/scenarios { remove_file, start_command, wait, write_file }
import ./studio { delivered, in_studio, once, run_once, upload, watching }

with scenarios

test "an editor's folder may be made before the first upload" {
  in_studio(() => {
    _ = run_once()
    write_file("out/editors/maya/welcome.txt", "")
    upload("one", "d1@0 n2@1 b3@2")
    expect run_once() == "delivered editors/maya/elm/set-000001\n"
  })
}

test "it doesn't start with a damaged state" {
  file = each("state", "bookings")
  in_studio(() => {
    write_file("out/.exposures/{file}", "nonsense")
    process = start_command(each(once, watching))
    wait(10s)
    expect process.exit_code() == 2
    expect process.stderr() == "exposures: the output folder's .exposures/{file} is damaged\n"
  })
}

test "whatever was done to the output folder, and however early, a watcher that starts delivers" {
  arrived = each("", "d1@0")
  added = each("editors/maya/elm/brief.txt", "withdrawn/about.txt", "notes.txt")
  damage = each("", "emptied", "removed")
  in_studio(() => {
    upload("one", arrived)
    _ = run_once()
    write_file("out/{added}", "")
    if damage == "emptied" { write_file("out/.exposures/state", "") }
    if damage == "removed" { remove_file("out/.exposures/state") }

    upload("one", "d1@0 n2@1 b3@2")
    process = start_command(watching)
    wait(10s)
    if damage == "emptied" or (damage == "removed" and added.starts_with("editors/")) {
      expect process.exit_code() == 2 and delivered().is_empty()
    } else {
      expect delivered() == ["maya/elm/set-000001: A1 A2 A3"]
      process.signal(:term)
    }
  })
}
