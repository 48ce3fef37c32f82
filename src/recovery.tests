// Tests the rules across kills, power cuts, failing disks and every order of arrival.
import server/scenarios { power_loss, read_file, run_command }
import ./samples { shots_in }
import ./studio {
  delivered, files_below, in_studio, once, remove_folder, run_once, upload, upload_all,
}

with scenarios

// These take a line of `delivered()` apart.
fn path_of(set: Str) -> Text { "out/editors/{set.cut(':').0}" }
fn images_of(set: Str) -> Text { set.cut_text(": ").1 else panic("a set lists its images") }

fn has_notice(set: Str) -> Bool { read_file("{path_of(set)}.WITHDRAWN.txt") is not none }

test "whatever fails, the old set is withdrawn first and its replacement is delivered once" {
  set_time_limit(120s)
  in_studio(() => {
    old_set = "maya/elm/set-000001: A4 A2 A3"
    new_set = "maya/elm/set-000002: A1 A2 A3"
    upload("one", "n2@1 b3@2 d4@8")
    _ = run_once()
    upload("one", "d1@0")
    _ = simulate(() => run_command(once))

    after_fault = delivered()
    expect after_fault.is_empty() or after_fault == [old_set] or after_fault == [new_set]
    expect after_fault.has(old_set) or has_notice(old_set)

    // If the editor takes the new set before the next run, that mustn't deliver it again.
    was_taken = after_fault.has(new_set)
    if was_taken { remove_folder("out/editors/maya/elm/set-000002") }
    _ = run_once()
    power_loss()
    expect if was_taken { delivered().is_empty() } else { delivered() == [new_set] }
    expect has_notice(old_set) and read_file("out/withdrawn/set-000001/dark.jpg") == "A4"
    expect files_below("out/.exposures/staging").is_empty()
  })
}

test "whatever fails in a repair, both old sets are withdrawn before the one that replaces them" {
  set_time_limit(120s)
  in_studio(() => {
    upload("one", "n1@0 d2@1 b3@2 d4@3 b5@4 n6@5")
    _ = run_once()
    old_sets = delivered()
    upload_all("corrections", shots_in("0 -1 1 -2 2", "A1@0 B2@1 C3@2 D4@3 E5@4"))
    _ = simulate(() => run_command(once))

    new_set = "maya/elm/set-000003: A4 A2 A1 A3 A5"
    after_fault = delivered()
    expect after_fault == [new_set] or after_fault.all(set => old_sets.has(set))
    expect old_sets.size == 2 and old_sets.all(set => after_fault.has(set) or has_notice(set))
    _ = run_once()
    power_loss()
    expect delivered() == [new_set] and old_sets.all(set => has_notice(set))
  })
}

test "whatever fails in the first run, the next one delivers the set" {
  set_time_limit(120s)
  in_studio(() => {
    upload("one", "d1@0 n2@1 b3@2")
    _ = simulate(() => run_command(once))
    _ = run_once()
    power_loss()
    expect delivered() == ["maya/elm/set-000001: A1 A2 A3"]
  })
}

// Three views and an abandoned attempt. They're so close together that a part of the card often
// looks like a different set.
const crowded_card = "d9996@0 n9997@0 b9998@1 d9999@4 n1@4 b2@4 d3@7 d4@9 n5@9 b6@10"

type FrameIndex = Int where 0 <= it < 10

test "however a card arrives, its sets end up right" (batches: [List<FrameIndex>; 3]) {
  set_time_limit(120s)
  in_studio(() => {
    frames = crowded_card.words().list()
    parts = batches.map(batch => batch.map(index => frames[index]).join(" "))
    var earlier = List<Text>()
    for number, part in parts + [crowded_card] {
      upload("part {number}", part)
      _ = run_once()
      current = delivered()
      images = current.flat_map(set => images_of(set).words().map(word => Text(word)))
      expect Set.of(images).size == 3 * current.size
      expect earlier.all(set => current.has(set) != has_notice(set))
      earlier = current
    }

    expect earlier.map(set => images_of(set)).sorted()
      == ["A4 A5 A6", "A9996 A9997 A9998", "A9999 A1 A2"]
    upload("again", crowded_card)
    expect run_once() == ""
  })
}
