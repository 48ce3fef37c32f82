// Tests that a correction lasts, whatever is uploaded after it.
import server/scenarios { read_file, write_file }
import ./studio { delivered, in_studio, run_once, upload }

with scenarios

const card = "d1@0 n2@1 b3@2"

test "a repeated card that's cut short doesn't bring back a corrected record" {
  in_studio(() => {
    upload("one", card)
    _ = run_once()
    upload("corrections", "b3@3")
    _ = run_once()

    upload("again", card)
    write_file("in/again/IMG_3.JPG", "A")
    expect run_once() == "" and delivered() == ["maya/elm/set-000002: A1 A2 A3"]
    expect read_file("out/problems.txt")
      == "again/IMG_3.JPG: this is only a part of an image that came earlier\n"
  })
}

test "an image that's copied over the last card's doesn't take its corrected record" {
  in_studio(() => {
    upload("one", card)
    _ = run_once()
    upload("corrections", "b3@3")
    _ = run_once()

    write_file("in/one/IMG_3.JPG", "another house")
    expect run_once() == "" and delivered() == ["maya/elm/set-000002: A1 A2 A3"]
  })
}

test "the rest of an image doesn't undo a correction to its record" {
  corrected = each("b3@3", "b3@2")
  in_studio(() => {
    for (folder, word) in [("one", "n3@2"), ("corrections", corrected)] {
      upload(folder, "d1@0 n2@1 {word}")
      write_file("in/{folder}/IMG_3.JPG", "A")
      _ = run_once()
    }

    upload("again", "n3@2")
    expect run_once() == ""
    expect read_file("out/problems.txt")
      == "again/IMG_3.JPG: this record came earlier, and has since been corrected\n"
  })
}
