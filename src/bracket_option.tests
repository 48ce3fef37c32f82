// Tests what the real main makes of --bracket.
import server/scenarios {
  CommandResult, becomes_true, power_loss, run_command, start_command, write_file,
}
import ./samples { shots_in }
import ./studio {
  are_lists_empty, delivered, files_below, in_studio, list, manifest, once, remove_bracket_lines,
  remove_folder, run_once, upload_all, upload_spelled, watching,
}

with scenarios

// Uploads frames that were shot a second apart, with records that have no bracket line.
fn shoot(folder: Str, first: Int, exposures: Str, camera: Str = "A") {
  for index, exposure in exposures.words().list() {
    upload_spelled(folder, first + index, first + index, exposure, none, camera)
  }
}

// Gives this bracket to camera A, unless it's empty.
fn option(line: Str) -> Text {
  if line.is_empty() { "" } else { "--bracket 'a={line}'" }
}

fn run_with(line: Str) -> Text { run_once(option(line)) }

fn stops_in(lines: [Text]) -> List<Text> {
  lines.flat_map(
    line => line.split_text(", ").filter(part => part.ends_with(" EV")).map(part => Text(part))
  )
}

test "a camera gets its bracket, and next week's leaves the earlier sets alone" {
  in_studio(() => {
    upload_all("a", shots_in("0 -4 -2 +2 +4", "A9998@0 B9999@1 C1@2 D2@3 E3@4"))
    remove_bracket_lines("in/a")
    shoot("b", 11, "-2 0 +2", "B")
    _ = run_with("0 -4 -2 +2 +4")
    expect delivered()
      == ["maya/elm/set-000001: A9999 A1 A9998 A2 A3", "raj/fir/set-000002: B11 B12 B13"]
    expect stops_in(manifest(1)) == ["0 EV", "-4 EV", "-2 EV", "+2 EV", "+4 EV"]
    expect stops_in(list("editors/raj/fir/set-000002/set")).is_empty() and are_lists_empty()

    shoot("next", 4, "-4/3 2/3 8/3")
    expect run_with("-1.3, 0.7, 2.7") == "delivered editors/maya/elm/set-000003\n"
    expect delivered().has("maya/elm/set-000003: A4 A5 A6") and are_lists_empty()
    expect stops_in(manifest(3)) == ["-1.3 EV", "+0.7 EV", "+2.7 EV"]
  })
}

test "a record's own line wins, and each camera has its own option" {
  in_studio(() => {
    upload_all("a", shots_in("-3 0 +3", "A1@0 B2@1 C3@2"))
    shoot("b", 11, "+2", "B")
    shoot("b", 13, "-2", "B")
    _ = run_once("--bracket 'A=0 -4 -2 +2 +4' --bracket 'B=+2 0 -2'")
    expect delivered() == ["maya/elm/set-000001: A1 A2 A3"]
    expect stops_in(manifest(1)) == ["-3 EV", "0 EV", "+3 EV"]
    expect list("incomplete") == ["2027-01-08 10:00:11 B jpg #11 #13 (fir): lacks normal (0)"]
  })
}

test "a card is repaired by copying it into corrections/ as it is" {
  in_studio(() => {
    shoot("card", 1, "0 -2 +2 -4 +4")
    _ = run_once()
    expect run_with("0 -2 +2 -4 +4") == "" and delivered() == ["maya/elm/set-000001: A2 A1 A3"]
    expect list("incomplete") == ["2027-01-08 10:00:04 A jpg #4 #5 (elm): lacks normal"]

    shoot("corrections/card", 1, "0 -2 +2 -4 +4")
    expect run_with("0 -2 +2 -4 +4")
      == "withdrew editors/maya/elm/set-000001\ndelivered editors/maya/elm/set-000002\n"
    expect delivered() == ["maya/elm/set-000002: A4 A2 A1 A3 A5"] and are_lists_empty()
    expect manifest(2).last() == "replaces: set-000001"
  })
}

test "a late frame gets the new bracket, until a correction gives it the old one" {
  in_studio(() => {
    shoot("card", 1, "-2 0")
    _ = run_with("-2 0 +2")
    shoot("late", 3, "+2")
    expect run_with("0 +2 +4") == ""
    expect list("incomplete") == [
      "2027-01-08 10:00:03 A jpg #3 (elm): lacks dark (0) and bright (+4)",
      "2027-01-08 10:00:01 A jpg #1 #2 (elm): lacks bright (+2)",
    ]

    shoot("corrections", 3, "+2")
    _ = run_with("-2 0 +2")
    expect delivered() == ["maya/elm/set-000001: A1 A2 A3"] and are_lists_empty()
  })
}

test "a faulty option stops the watcher before it writes anything" {
  (options, message) = each(
    ("--bracket 'A=-2 0 +2' --bracket 'a=-1 0 +1'", "is given twice for A"),
    ("--bracket 'a=-2 0'", "for A must have 3, 5, 7 or 9 values"),
    ("--bracket '-2 0 +2'", "must begin with a camera's name and =, as in \"r5-a=-2 0 +2\""),
  )
  in_studio(() => {
    shoot("card", 1, "-2 0 +2")
    expect run_command("{once} {options}")
      == CommandResult { exit_code: 2, stderr: "exposures: --bracket {message}\n" }
    expect files_below("out").is_empty()
  })
}

// The card in these tests was shot with the first. It fits the second too, but not the third.
const weeks = ["-2 0 +2", "0 -2 +2 -4 +4", "-1 +1 +3", ""]

test "a repeated card makes no work and no problem, whatever the option has become" {
  (first, later, folder) = (each("-2 0 +2", ""), each(weeks), each("card", "again"))
  in_studio(() => {
    shoot("card", 1, "-2 0 +2")
    _ = run_with(first)
    expect run_with(later) == ""
    shoot(folder, 1, "-2 0 +2")
    write_file("in/{folder}/IMG_1.jpeg", "A1")
    expect run_with(later) == "" and are_lists_empty()
    expect delivered() == ["maya/elm/set-000001: A1 A2 A3"]
  })
}

test "a card that comes again doesn't undo its repair" {
  later = each(weeks)
  in_studio(() => {
    shoot("card", 1, "-2 0 +2")
    _ = run_once()
    shoot("corrections", 1, "-2 0 +2")
    _ = run_with("-2 0 +2")
    shoot("again", 1, "-2 0 +2")
    expect run_with(later) == "" and are_lists_empty()
  })
}

test "the rest of an image keeps the bracket that its start was taken with" {
  (first, later) = (each("-2 0 +2", ""), each(weeks))
  in_studio(() => {
    shoot("card", 1, "-2 0 +2")
    _ = run_with(first)
    stops = stops_in(manifest(1))
    write_file("in/card/IMG_2.JPG", "A2+rest")
    _ = run_with(later)
    expect delivered() == ["maya/elm/set-000002: A1 A2+rest A3"] and are_lists_empty()
    expect stops_in(manifest(2)) == stops
  })
}

test "a repeat with another exposure is a problem that shows the bracket on record" {
  (exposure, later) = (each("0", "-1", "dark"), each(weeks))
  in_studio(() => {
    shoot("card", 1, "-2 0 +2")
    _ = run_with("-2 0 +2")
    shoot("again", 1, exposure)
    expect run_with(later) == ""
    expect list("problems") is [only] and only.ends_with("with the bracket -2 0 +2")
  })
}

test "removing a record's own line is still a problem, unless the option gives the same one" {
  later = each(weeks)
  in_studio(() => {
    upload_all("card", shots_in("-2 0 +2", "A1@1 B2@2 C3@3"))
    _ = run_with("-2 0 +2")
    remove_bracket_lines("in/card")
    expect run_with(later) == ""
    expect list("problems").size == if later == "-2 0 +2" { 0 } else { 3 }
  })
}

test "a correction that's written again isn't made again with another bracket" {
  (first, later) = (each("-2 0 +2", ""), each(weeks))
  in_studio(() => {
    shoot("corrections/card", 1, "-2 0 +2")
    _ = run_with(first)
    expect run_with(later) == ""
    shoot("corrections/card", 1, "-2 0 +2")
    expect run_with(later) == "" and are_lists_empty()
  })
}

test "a correction in a new folder changes a given bracket, or with no option removes it" {
  later = each("-2 0 +2", "")
  in_studio(() => {
    shoot("corrections/1", 1, "-2 0 +2")
    expect run_with("0 -2 +2 -4 +4") == ""
    shoot("corrections/2", 1, "-2 0 +2")
    expect run_with(later) == "delivered editors/maya/elm/set-000001\n" and are_lists_empty()
    expect stops_in(manifest(1)) == later.words().map(value => "{value} EV")
  })
}

test "a correction whose own line is removed is a new one" {
  in_studio(() => {
    shoot("corrections", 1, "-2 0 +2")
    _ = run_with("-2 0 +2")
    upload_all("corrections", shots_in("-4 -2 0 +2 +4", "B1@1 C2@2 D3@3"))
    expect run_with("-2 0 +2") == "withdrew editors/maya/elm/set-000001\n"
    remove_bracket_lines("in/corrections")
    expect run_with("-2 0 +2") == "delivered editors/maya/elm/set-000002\n"
  })
}

fn misfit(path: Str, line: Str) -> Text {
  "{path}.JPG: the record's exposure must be one of --bracket's values, {line}"
}

test "an image that doesn't fit is listed, and tried again with another bracket or none" {
  in_studio(() => {
    shoot("card", 1, "-1.3 +0.7 +2.7")
    shoot("card", 9, "dark")
    for _ in 0..2 {
      expect run_with("-2 0 +2") == "" and list("incomplete").is_empty()
      expect list("problems")
        == [1, 2, 3, 9].map(counter => misfit("card/IMG_{counter}", "-2 0 +2"))
    }

    _ = run_with("-1.3 +0.7 +2.7")
    expect delivered() == ["maya/elm/set-000001: A1 A2 A3"]
    expect list("problems") == [misfit("card/IMG_9", "-1.3 +0.7 +2.7")]

    expect run_once() == "" and list("problems").is_empty()
    expect list("incomplete") == ["2027-01-08 10:00:09 A jpg #9 (elm): lacks normal and bright"]
  })
}

test "a watcher that keeps running also tries them again" {
  in_studio(() => {
    shoot("card", 1, "-2 0 +2 dim")
    _ = run_with("-1 +1 +3")
    process = start_command("{watching} {option("-2 0 +2")}")
    expect becomes_true(10s, () => list("problems") == [misfit("card/IMG_4", "-2 0 +2")])
    expect delivered() == ["maya/elm/set-000001: A1 A2 A3"]
    process.signal(:term)
  })
}

test "a repair that doesn't fit is only made once it's edited, or has a new folder" {
  is_edited = each(true, false)
  in_studio(() => {
    shoot("card", 1, "-1.3 +0.7 +2.7")
    _ = run_once()
    shoot("corrections", 1, "-1.3 +0.7 +2.7")
    expect run_with("-2 0 +2") == "" and list("problems").size == 3
    refusals = list("problems")
    expect run_with("-1.3 +0.7 +2.7") == "" and list("problems") == refusals

    // The inbox is cleared, and then restored by a copy that's interrupted.
    remove_folder("in/corrections")
    shoot("card", 1, "-1.3 +0.7 +2.7")
    _ = run_once()
    shoot("corrections", 1, "-1.3 +0.7 +2.7")
    write_file("in/corrections/IMG_1.txt", "camera: A")
    _ = run_with("-1.3 +0.7 +2.7")
    shoot("corrections", 1, "-1.3 +0.7 +2.7")
    expect run_with("-1.3 +0.7 +2.7") == "" and list("problems") == refusals

    shoot(if is_edited { "corrections" } else { "corrections/new" }, 1, "-4/3 +2/3 +8/3")
    _ = run_with("-1.3 +0.7 +2.7")
    expect delivered() == ["maya/elm/set-000001: A1 A2 A3"] and list("incomplete").is_empty()
    expect list("problems") == if is_edited { [] } else { refusals }
  })
}

test "on another try, a corrected record still only goes to an image that came with it" {
  folder = each("card", "other")
  in_studio(() => {
    shoot("card", 1, "0")
    _ = run_once()
    shoot("corrections", 50, "0")
    write_file("in/corrections/IMG_50.JPG", "A1")
    _ = run_once()

    if folder == "other" { shoot(folder, 1, "0") }
    write_file("in/{folder}/IMG_1.JPG", "another house")
    _ = run_with("-1 +1 +3")
    _ = run_once()
    expect list("incomplete").size == if folder == "other" { 2 } else { 1 }
  })
}

test "a correction that didn't fit never undoes a later one" {
  (older, is_made_first, later) = (each("a", "z"), each(true, false), each(weeks))
  in_studio(() => {
    shoot("corrections/{older}", 1, "-2 0 +2")
    _ = run_with("-3 +1 +5")
    upload_all("corrections/newer", shots_in("-2 0 +2", "A1@1 B2@2 C3@3"))
    if is_made_first { _ = run_with("-3 +1 +5") }
    _ = run_with(later)
    expect run_once() == "" and delivered() == ["maya/elm/set-000001: A1 A2 A3"]
    expect stops_in(manifest(1)) == ["-2 EV", "0 EV", "+2 EV"]

    shoot("corrections/{older}", 1, "-2 0 +2")
    expect run_once() == ""
  })
}

test "a correction that didn't fit stays refused after one to another image" {
  in_studio(() => {
    shoot("corrections/older", 1, "-2 0")
    _ = run_with("-1 +1 +3")
    upload_all("corrections/newer", shots_in("-2 0 +2", "C3@3"))
    _ = run_with("-1 +1 +3")
    expect run_with("-2 0 +2") == ""
    expect list("incomplete")
      == ["2027-01-08 10:00:03 A jpg #3 (elm): lacks dark (-2) and normal (0)"]
    expect list("problems")
      == [1, 2].map(counter => unfit_correction("older/IMG_{counter}", "-1 +1 +3"))
  })
}

test "a mended image that doesn't fit its frame's bracket is listed, whatever the option is" {
  (first, later) = (each(weeks), each(weeks))
  in_studio(() => {
    shoot("card", 1, "-2 0 +2")
    _ = run_with("-2 0 +2")
    shoot("corrections", 1, "-4")
    write_file("in/corrections/IMG_1.JPG", "mended")
    for line in [first, later] {
      expect run_with(line) == "" and list("problems") == [unfit_correction("IMG_1", "-2 0 +2")]
    }
  })
}

fn unfit_correction(path: Str, line: Str) -> Text {
  "corrections/{path}.JPG: this correction doesn't fit the bracket {line}, so edit it or give it a new folder"
}

test "correcting last week's images doesn't break their sets" {
  in_studio(() => {
    shoot("card", 1, "0 -4 -2 +2 +4 0 -4 -2 +2 +4")
    write_file("in/card/IMG_6.JPG", "damaged")
    _ = run_with("0 -4 -2 +2 +4")

    shoot("corrections/1", 2, "-4")
    shoot("corrections/2", 6, "0")
    for line in ["-2 0 +2", ""] {
      _ = run_with(line)
      expect delivered()
        == ["maya/elm/set-000001: A2 A3 A1 A4 A5", "maya/elm/set-000003: A7 A8 A6 A9 A10"]
      expect manifest(3).last() == "replaces: set-000002" and list("incomplete").is_empty()
      expect list("problems") == [unfit_correction("1/IMG_2", "-2 0 +2")]
    }
  })
}

test "giving frames other contents never changes their set's bracket, whatever the option is" (
  has_own_lines: Bool,
  first: Week,
  rounds: [(Week, [FrameIndex; 2], Bool); 3],
) {
  set_time_limit(120s)
  in_studio(() => {
    shoot("card", 1, "-2 0 +2")
    if has_own_lines { upload_all("card", shots_in("-2 0 +2", "A1@1 B2@2 C3@3")) }
    _ = run_with(weeks[first])
    _ = run_once()
    incomplete = list("incomplete")
    stops = delivered().map(_ => stops_in(manifest(1)))

    // Two frames swap their images, or else one is mended.
    var contents: List<Text> = ["A1", "A2", "A3"]
    for number, (week, frames, has_run_between) in rounds {
      contents.swap(frames[0], frames[1])
      if frames[0] == frames[1] { contents[frames[0]] = "mended {number}." }
      for frame in frames {
        shoot("corrections/{number}", frame + 1, ["-2", "0", "+2"][frame])
        write_file("in/corrections/{number}/IMG_{frame + 1}.JPG", contents[frame])
        if has_run_between { _ = run_with(weeks[week]) }
      }

      _ = run_with(weeks[week])
      expect list("incomplete") == incomplete and list("problems").is_empty()
      expect delivered().all(set => set.ends_with(": {contents.join(" ")}"))
      expect delivered().map(set => stops_in(list("editors/{set.cut(':').0}/set"))) == stops
    }
  })
}

test "whatever fails as images are tried again, their set is delivered once, with its bracket" {
  set_time_limit(120s)
  in_studio(() => {
    shoot("card", 1, "-2 0 +2")
    _ = run_with("-1 +1 +3")
    _ = simulate(() => run_command("{once} {option("-2 0 +2")}"))
    _ = run_with("-2 0 +2")
    power_loss()
    _ = run_once()
    expect delivered() == ["maya/elm/set-000001: A1 A2 A3"]
    expect stops_in(manifest(1)) == ["-2 EV", "0 EV", "+2 EV"] and are_lists_empty()
  })
}

type Week = Int where 0 <= it < weeks.size

const frame_stops = ["-2", "+4", "+1"]
type FrameIndex = Int where 0 <= it < frame_stops.size

data Arrival { frame: FrameIndex, own_line: Week?, is_correction: Bool, is_mended: Bool }

// Only a correction brings other contents here.
fn Arrival.has_mended_image(self) -> Bool { @is_correction and @is_mended }

fn Arrival.line(self) -> Str? {
  if @own_line is some(week) and weeks[week] != "" { weeks[week] } else { none }
}

// The frames are far apart, so each has its own line in incomplete.txt.
fn Arrival.upload(self, number: Int) {
  folder = if @is_correction { "corrections/{number}" } else { "{number}" }
  upload_spelled(folder, 100 * @frame, 100 * @frame, frame_stops[@frame], @line())
  if @has_mended_image() {
    write_file("in/{folder}/IMG_{100 * @frame}.JPG", "mended {@frame}.")
  }
}

// A plain model of which bracket each image has, written from the ticket and NOTES.md.
data BracketModel {
  lines: Map<Int, Text> = Map(),
  is_mended: Map<Int, Bool> = Map(),
  waiting: List<Arrival> = [],
}

fn BracketModel.take_in(edit self, given: Str) {
  for arrival in replace(edit @waiting, []).sorted_by(arrival => not arrival.is_correction) {
    has_other_contents = @is_mended.get(arrival.frame) == (not arrival.has_mended_image())
    kept = if has_other_contents { @lines.get(arrival.frame) } else { none }
    line = Text(arrival.line() else kept else given)
    if line != "" and not line.words().has(frame_stops[arrival.frame]) {
      if not arrival.is_correction { @waiting.push(arrival) }
    } else if arrival.is_correction or not @lines.has(arrival.frame) {
      @lines[arrival.frame] = line
      @is_mended[arrival.frame] = arrival.has_mended_image()
    }
  }
}

// A frame's bracket shows in the values that it's said to lack.
fn BracketModel.check_list(self) {
  expect list("incomplete").size == @lines.size
  for frame, line in @lines {
    expect list("incomplete").filter(entry => entry.contains("#{100 * frame} ")) is [entry]
      and entry.split('(').list()[2..].map(part => part.cut(')').0).sorted()
        == line.words().filter(value => value != frame_stops[frame]).sorted()
  }
}

test "options, lines, corrections and repeats may come in any mix" (
  rounds: [(Week, Arrival, Bool); 7],
) {
  set_time_limit(120s)
  in_studio(() => {
    var model = BracketModel {}
    for number, (week, arrival, rewrites_inbox) in rounds {
      if rewrites_inbox {
        for earlier in 0..number { rounds[earlier].1.upload(earlier) }
      }

      arrival.upload(number)
      model.waiting.push(arrival)
      model.take_in(weeks[week])
      _ = run_with(weeks[week])
      model.check_list()
    }
  })
}
