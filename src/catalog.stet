// Every image that has been taken in. It outlasts the uploads, so a card is recognized whenever it
// comes again.
import bytes { Bytes }
import ./images { Digest, Frame, Image }

pub type Catalog { images: Map<Digest, Image> = Map(), by_frame: Map<Frame, Digest> = Map() }

pub Catalog is Bytes

// The last two cases hold the image in the catalog that the offered one contradicts.
pub type Verdict = new | duplicate | other_record(Image) | other_contents(Image)

pub fn Catalog.new() -> Catalog { Catalog {} }

pub fn Catalog.all(self) -> List<Image> { @images.values() }

spec fn Catalog.has(self, image: Image) -> Bool {
  @images.get(image.digest) is some(kept) and kept.record == image.record
}

pub fn Catalog.judge(self, image: Image) -> Verdict {
  claim (result is :duplicate) == @has(image)

  if @images.get(image.digest) is some(kept) {
    return if kept.record == image.record { :duplicate } else { :other_record(kept) }
  }

  digest = @by_frame.get(image.frame()) else return :new
  :other_contents(@images.get(digest) else panic("each frame's image is in the catalog"))
}

// Adds an image, in place of any that it contradicts.
pub fn Catalog.put(edit self, image: Image) {
  claim @has(image)

  // A new image displaces nothing.
  claim if (old self).judge(image) is :new {
    every other: Image {
      if (old self).has(other) { @has(other) }
    }
  }

  if @images.get(image.digest) is some(kept) { _ = @by_frame.swap_remove(kept.frame()) }
  if @by_frame.get(image.frame()) is some(digest) { _ = @images.swap_remove(digest) }
  @by_frame[image.frame()] = image.digest
  @images[image.digest] = image
}
