import ./samples { shot }

test "an image is new once, and a duplicate from then on, even under another extension" {
  var catalog = Catalog.new()
  image = shot(:dark, 1, 0)
  expect catalog.judge(image) == :new
  catalog.put(image)
  expect catalog.judge(image) == :duplicate
  expect catalog.judge(Image { ..image, format: "jpeg" }) == :duplicate
}

test "a counter that comes round again is a new image, and so is a frame's other format" {
  var catalog = Catalog.new()
  catalog.put(shot(:dark, 1, 0))
  expect catalog.judge(shot(:dark, 1, 90000)) == :new
  expect catalog.judge(Image { ..shot(:dark, 1, 0), digest: [7; 32], format: "cr3" }) == :new
}

// There are only three contents and three frames, so most of these contradict each other.
type Choice = u8 where it < 3

test "the catalog matches a plain list" (puts: List<(Choice, Choice)>) {
  var catalog = Catalog.new(), model = List<Image>()
  for at, (contents, counter) in puts {
    image = Image { ..shot(:dark, counter, 0), digest: [contents; 32] }
    expect catalog.judge(image)
      == if model.has(image) {
        Verdict.duplicate
      } else if model.first_where(other => other.digest == image.digest) is some(kept) {
        Verdict.other_record(kept)
      } else if model.first_where(other => other.record == image.record) is some(kept) {
        Verdict.other_contents(kept)
      } else if puts[..at].has((contents, counter)) {
        Verdict.replaced
      } else {
        Verdict.new
      }

    catalog.put(image)
    model.retain(other => other.digest != image.digest and other.record != image.record)
    model.push(image)
    expect catalog.all().size == model.size and catalog.all().all(kept => model.has(kept))
  }
}
