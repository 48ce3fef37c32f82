// Tests that problems.txt can be relied on when the inbox is cleared, whatever has failed.
import server/scenarios { main_host, run_command }
import ./studio { delivered, in_studio, list, named, once, run_once, upload }

with scenarios

fn limit_files_to(bytes: Int) {
  main_host().edit_disk(disk => { disk.max_file_size = bytes })
}

test "with no room for the state, problems.txt gives the failure and names the new uploads" {
  in_studio(() => {
    for view in 1..=3 {
      upload("{view}", "d{view}1@{view}00 n{view}2@{view}01 b{view}3@{view}02")
    }

    _ = run_once()
    upload("4", "d41@400 n42@401 b43@402")
    limit_files_to(1024)
    expect run_command(once).exit_code == 1
    expect named() == ["will try again", "4/IMG_41.JPG", "4/IMG_42.JPG", "4/IMG_43.JPG"]
    expect list("problems")[0].contains(".exposures/state")

    limit_files_to(1 << 30)
    expect run_once() == "delivered editors/maya/elm/set-000004\n" and named().is_empty()
    expect delivered().last() == "maya/elm/set-000004: A41 A42 A43"
  })
}
