// Tests what the real main makes of an output folder that it has used before.
import server/scenarios { start_command, wait, write_file }
import ./studio { in_studio, once, run_once, upload, watching }

with scenarios

test "an editor's folder may be made before the first upload" {
  in_studio(() => {
    _ = run_once()
    write_file("out/editors/maya/welcome.txt", "")
    upload("one", "d1@0 n2@1 b3@2")
    expect run_once() == "delivered editors/maya/elm/set-000001\n"
  })
}

test "it doesn't start with a damaged state" {
  in_studio(() => {
    write_file("out/.exposures/state", "nonsense")
    process = start_command(each(once, watching))
    wait(10s)
    expect process.exit_code() == 2
    expect process.stderr() == "exposures: the output folder's .exposures/state is damaged\n"
  })
}
