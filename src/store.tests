// Tests what the real main makes of an output folder that it has used before.
import server/scenarios { remove_file, run_command, start_command, wait, write_file }
import ./samples { shots_in }
import ./studio {
  delivered, in_studio, list, named, once, remove_bracket_lines, run_once, upload, upload_all,
  upload_pixels, watching,
}

with scenarios

test "an editor's folder may be made before the first upload" {
  in_studio(() => {
    _ = run_once()
    write_file("out/editors/maya/welcome.txt", "")
    upload("one", "d1@0 n2@1 b3@2")
    expect run_once() == "delivered editors/maya/elm/set-000001\n"
  })
}

test "it doesn't start with a damaged state" {
  file = each("state", "bookings")
  in_studio(() => {
    write_file("out/.exposures/{file}", "nonsense")
    process = start_command(each(once, watching))
    wait(10s)
    expect process.exit_code() == 2
    expect process.stderr() == "exposures: the output folder's .exposures/{file} is damaged\n"
  })
}

const damaged = "exposures: the output folder's .exposures/state is damaged\n"

test "a state that's damaged or lost isn't taken for an empty one" {
  in_studio(() => {
    write_file("out/editors/.keep", "")
    expect run_command(once).stderr.contains("has editors/, but no .exposures/state")
    write_file("out/.exposures/state", "nonsense")
    expect run_command(once).stderr == damaged
  })
}

test "one flipped bit in the state is noticed" (position: u16) {
  in_studio(() => {
    upload("one", "n1@0")
    _ = run_once()
    var saved = scenarios.read_file_bytes("out/.exposures/state") else panic("a run saves it")
    saved[Int(position) % saved.size] ^= 8
    write_file("out/.exposures/state", saved)
    expect run_command(once).stderr == damaged
  })
}

test "whatever was done to the output folder, and however early, a watcher that starts delivers" {
  arrived = each("", "d1@0")
  added = each("editors/maya/elm/brief.txt", "withdrawn/about.txt", "notes.txt")
  damage = each("", "emptied", "removed")
  in_studio(() => {
    upload("one", arrived)
    _ = run_once()
    write_file("out/{added}", "")
    if damage == "emptied" { write_file("out/.exposures/state", "") }
    if damage == "removed" { remove_file("out/.exposures/state") }

    upload("one", "d1@0 n2@1 b3@2")
    process = start_command(watching)
    wait(10s)
    if damage == "emptied" or (damage == "removed" and added.starts_with("editors/")) {
      expect process.exit_code() == 2 and delivered().is_empty()
    } else {
      expect delivered() == ["maya/elm/set-000001: A1 A2 A3"]
      process.signal(:term)
    }
  })
}

// The last build without bracket lines saved this. It took the five frames below, one of them by a
// correction, and delivered #2, #3 and #4 as set 1.
const older_state: [u8] = embed "golden/state_before_bracket_lines"

test "an older build's folder opens, its card makes no work, and it can be repaired" {
  in_studio(() => {
    write_file("out/.exposures/state", older_state)
    expect run_once() == ""
    with_lines = shots_in("-4 -2 0 +2 +4", "A1@900 B2@901 C3@902 D4@903 E5@904")
    upload("again", "d1@900 d2@901 n3@902 b4@903 b5@904")
    upload_all("with lines", with_lines)
    expect run_once() == ""

    upload_all("corrections/repair", with_lines)
    expect run_once()
      == "withdrew editors/maya/elm/set-000001\ndelivered editors/maya/elm/set-000002\n"
  })
}

// The last build that didn't note replaced corrections saved this. The card's #2 was moved by
// corrections/1 and moved back by corrections/2, and #3 in corrections/3 didn't fit --bracket.
const state_with_corrections: [u8] = embed "golden/state_before_replaced_corrections"

test "an older build's corrections stay replaced or refused, and nothing is withdrawn" {
  in_studio(() => {
    write_file("out/.exposures/state", state_with_corrections)
    upload("card", "d1@0 n2@1 b3@2")
    upload("corrections/1", "n2@601")
    upload("corrections/2", "n2@1")
    upload("corrections/3", "n3@2")
    expect run_once() == ""
    expect named() == ["corrections/1/IMG_2.JPG", "corrections/3/IMG_3.JPG"]

    upload("corrections/2", "n2@601")
    expect run_once() == "withdrew editors/maya/elm/set-000002\n"
  })
}

// The last build whose state had no version saved this, with --bracket "a=-2 0 2" for #1 to #3:
// - corrections/1 brought them, and corrections/2 moved #2, which corrections/3 moved back.
// - #3 in corrections/4 didn't fit.
// - Another image was copied over card/IMG_9.JPG, and corrections/5 then moved #9.
// - The inbox was cleared, and late/IMG_20.JPG didn't fit.
const state_version_1: [u8] = embed "golden/state_version_1"

test "an older build's state keeps all that it remembered of uploads that have left the inbox" {
  in_studio(() => {
    write_file("out/.exposures/state", state_version_1)
    upload_all("corrections/1", shots_in("-2 0 2", "A1@0 B2@301 C3@2"))
    remove_bracket_lines("in/corrections/1")
    upload("corrections/4", "n3@2")
    upload("corrections/5", "d9@960")
    upload_pixels("again", "d9@900", "other")
    expect run_once() == ""
    expect named() == ["corrections/1/IMG_2.JPG", "corrections/4/IMG_3.JPG", "again/IMG_9.JPG"]

    upload("corrections/5", "d9@1020")
    _ = run_once()
    expect list("incomplete") == ["2027-01-08 10:17:00 A jpg #9 (elm): lacks normal and bright"]
  })
}
