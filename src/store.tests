// Tests what the real main makes of an output folder that it has used before.
import server/scenarios { remove_file, start_command, wait, write_file }
import ./samples { shots_in }
import ./studio { delivered, in_studio, named, once, run_once, upload, upload_all, watching }

with scenarios

test "an editor's folder may be made before the first upload" {
  in_studio(() => {
    _ = run_once()
    write_file("out/editors/maya/welcome.txt", "")
    upload("one", "d1@0 n2@1 b3@2")
    expect run_once() == "delivered editors/maya/elm/set-000001\n"
  })
}

test "it doesn't start with a damaged state" {
  file = each("state", "bookings")
  in_studio(() => {
    write_file("out/.exposures/{file}", "nonsense")
    process = start_command(each(once, watching))
    wait(10s)
    expect process.exit_code() == 2
    expect process.stderr() == "exposures: the output folder's .exposures/{file} is damaged\n"
  })
}

test "whatever was done to the output folder, and however early, a watcher that starts delivers" {
  arrived = each("", "d1@0")
  added = each("editors/maya/elm/brief.txt", "withdrawn/about.txt", "notes.txt")
  damage = each("", "emptied", "removed")
  in_studio(() => {
    upload("one", arrived)
    _ = run_once()
    write_file("out/{added}", "")
    if damage == "emptied" { write_file("out/.exposures/state", "") }
    if damage == "removed" { remove_file("out/.exposures/state") }

    upload("one", "d1@0 n2@1 b3@2")
    process = start_command(watching)
    wait(10s)
    if damage == "emptied" or (damage == "removed" and added.starts_with("editors/")) {
      expect process.exit_code() == 2 and delivered().is_empty()
    } else {
      expect delivered() == ["maya/elm/set-000001: A1 A2 A3"]
      process.signal(:term)
    }
  })
}

// The last build without bracket lines saved this. It took the five frames below, one of them by a
// correction, and delivered #2, #3 and #4 as set 1.
const older_state: [u8] = embed "golden/state_before_bracket_lines"

test "an older build's folder opens, its card makes no work, and it can be repaired" {
  in_studio(() => {
    write_file("out/.exposures/state", older_state)
    expect run_once() == ""
    with_lines = shots_in("-4 -2 0 +2 +4", "A1@900 B2@901 C3@902 D4@903 E5@904")
    upload("again", "d1@900 d2@901 n3@902 b4@903 b5@904")
    upload_all("with lines", with_lines)
    expect run_once() == ""

    upload_all("corrections/repair", with_lines)
    expect run_once()
      == "withdrew editors/maya/elm/set-000001\ndelivered editors/maya/elm/set-000002\n"
  })
}

// The last build that didn't note replaced corrections saved this. The card's #2 was moved by
// corrections/1 and moved back by corrections/2, and #3 in corrections/3 didn't fit --bracket.
const state_with_corrections: [u8] = embed "golden/state_before_replaced_corrections"

test "an older build's corrections stay replaced or refused, and nothing is withdrawn" {
  in_studio(() => {
    write_file("out/.exposures/state", state_with_corrections)
    upload("card", "d1@0 n2@1 b3@2")
    upload("corrections/1", "n2@601")
    upload("corrections/2", "n2@1")
    upload("corrections/3", "n3@2")
    expect run_once() == ""
    expect named() == ["corrections/1/IMG_2.JPG", "corrections/3/IMG_3.JPG"]

    upload("corrections/2", "n2@601")
    expect run_once() == "withdrew editors/maya/elm/set-000002\n"
  })
}
