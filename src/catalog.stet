// Every image that has been taken in. It outlasts the uploads, so a card is recognized whenever it
// comes again.
import bytes { Bytes }
import ./images { Digest, Frame, Image }
import ./records { Exposure, Record }

pub type Catalog {
  images: Map<Digest, Image> = Map(),
  by_frame: Map<Frame, Digest> = Map(),
  // Once an image and its record have both been corrected, only this knows the old card's.
  replaced: Set<(Digest, Record)> = Set(),
  // The format of each image that has left the catalog. Older builds didn't keep it.
  former_formats: Map<Digest, Text> = Map(),
  // The images that a frame has gone back to after having another.
  restored: Set<Digest> = Set(),
  // The last image of each frame that has none, since a correction moved it. Older builds didn't
  // keep it.
  moved_from: Map<Frame, Image> = Map(),
}
  // The two indexes agree, so no frame has two images.
  claim every digest, image in @images {
    image.digest == digest and @by_frame.get(image.frame()) == digest
  }
  claim every frame, digest in @by_frame {
    @images.get(digest) is some(image) and image.frame() == frame
  }

pub Catalog is Bytes

// The last two cases hold the image in the catalog that the offered one contradicts.
pub type Verdict = new | duplicate | replaced | other_record(Image) | other_contents(Image)

pub fn Catalog.new() -> Catalog { Catalog {} }

pub fn Catalog.all(self) -> List<Image> { @images.values() }

// This and the next ask for both the image's contents and its record.
pub spec fn Catalog.has_now_in_any_format(self, image: Image) -> Bool {
  @images.get(image.digest) is some(kept) and kept.record == image.record
}

pub fn Catalog.has_now_in_same_format(self, image: Image) -> Bool {
  @images.get(image.digest) == image
}

pub fn Catalog.has_contents_in_other_format(self, image: Image) -> Bool {
  @images.get(image.digest) is some(kept) and kept.format != image.format
}

// Whether this image's frame had these very bytes before they were displaced or their record was
// corrected. It may have them now too.
pub fn Catalog.once_had_in_same_frame(self, image: Image) -> Bool {
  if @former_formats.get(image.digest) is some(format) and format != image.format { return false }
  @former_images_of_shot(image.record).has(image.digest)
}

// That includes the images that it has now.
pub fn Catalog.ever_had_in_any_frame(self, digest: Digest) -> Bool {
  @images.has(digest) or @replaced.any(((former, _)) => former == digest)
}

pub spec fn Catalog.has_restored(self, image: Image) -> Bool {
  @has_now_in_any_format(image) and @restored.has(image.digest)
}

pub spec fn Catalog.exposure_of(self, frame: Frame) -> Exposure? {
  @images.get(try @by_frame.get(frame))?.record.exposure
}

spec fn Catalog.remembers(self, image: Image) -> Bool {
  @has_now_in_any_format(image) or @replaced.has((image.digest, image.record))
}

pub fn Catalog.judge(self, image: Image) -> Verdict {
  claim (result is :duplicate) == @has_now_in_any_format(image)
  claim if @remembers(image) { result is not :new }

  if @images.get(image.digest) is some(kept) {
    return if kept.record == image.record { :duplicate } else { :other_record(kept) }
  }

  digest = @by_frame.get(image.frame()) else {
    return if @former_holders(image.record).has(image.digest) { :replaced } else { :new }
  }

  :other_contents(@images.get(digest) else panic("each frame's image is in the catalog"))
}

// Returns the shot's image that has these contents, in any format, or else the frame's image.
pub fn Catalog.find(self, digest: Digest, frame: Frame) -> Image? {
  if @images.get(digest) is some(kept) and kept.frame() == Frame { ..frame, format: kept.format } {
    return kept
  }

  @images.get(try @by_frame.get(frame))
}

pub fn Catalog.last_image(self, frame: Frame) -> Image? {
  if @by_frame.get(frame) is some(digest) { @images.get(digest) } else { @moved_from.get(frame) }
}

pub fn Catalog.is_occupied(self, frame: Frame) -> Bool { @by_frame.has(frame) }

// Whether a correction has moved the frame's image away, and left it with none.
pub fn Catalog.is_vacated(self, frame: Frame) -> Bool { @moved_from.has(frame) }

pub fn Catalog.is_restored(self, frame: Frame) -> Bool {
  @by_frame.get(frame) is some(digest) and @restored.has(digest)
}

// Returns the images that have been restored to the frames that this one once had.
pub fn Catalog.restored_over(self, displaced: Digest) -> List<Digest> {
  @replaced
    .filter_map(((digest, held)) => if digest == displaced { held } else { none })
    .flat_map(held => @former_images_of_shot(held))
    .filter(digest => @restored.has(digest))
}

// Returns the other images that have this one's frame, or once had it in any format.
pub fn Catalog.rivals(self, image: Image) -> List<Digest> {
  var found = @former_images_of_shot(image.record)
  if @by_frame.get(image.frame()) is some(current) { found.push_unique(current) }
  found.filter(digest => digest != image.digest)
}

fn Catalog.former_images_of_shot(self, record: Record) -> List<Digest> {
  @replaced.filter_map(((digest, held)) => if held.is_same_shot(record) { digest } else { none })
}

// Returns the images that once had this one's record, unless one of its format still has that.
// While only another format has it, just those of this format count.
pub fn Catalog.corrected_from(self, image: Image) -> List<Digest> {
  former = @former_holders(image.record)
  if former.is_empty() { return [] }
  formats =
    @images.filter_map((_, kept) => if kept.record == image.record { kept.format } else { none })
  if formats.has(image.format) { return [] }
  former.filter(digest => formats.is_empty() or @last_format(digest) == image.format)
}

pub fn Catalog.last_format(self, digest: Digest) -> Text? {
  if @images.get(digest) is some(kept) { kept.format } else { @former_formats.get(digest) }
}

// An old card is recognized even if its bracket lines have been changed.
fn Catalog.former_holders(self, record: Record) -> List<Digest> {
  @replaced.filter_map(((digest, held)) => {
    if held == record or held.differs_in_bracket(record) { digest } else { none }
  })
}

// Returns the other images that have this one's contents or its frame.
pub fn Catalog.displaced_by(self, image: Image) -> List<Image> {
  var found = List<Image>()
  if @images.get(image.digest) is some(kept) and kept != image { found.push(kept) }
  if @by_frame.get(image.frame()) is some(digest) and digest != image.digest {
    found.push(@images.get(digest) else panic("each frame's image is in the catalog"))
  }

  found
}

// Adds an image, in place of any that it contradicts.
pub fn Catalog.put(edit self, image: Image) {
  claim @has_now_in_any_format(image)
  claim every other: Image {
    if (old self).remembers(other) { @remembers(other) }
  }

  // A new image displaces nothing.
  claim if (old self).judge(image) is :new {
    every other: Image {
      if (old self).has_now_in_any_format(other) { @has_now_in_any_format(other) }
    }
  }

  comes_back = @once_had_in_same_frame(image) and @by_frame.get(image.frame()) != image.digest
  if comes_back and not @rivals(image).is_empty() { @restored.add(image.digest) }
  _ = @former_formats.swap_remove(image.digest)
  if @images.get(image.digest) is some(kept) {
    _ = @by_frame.swap_remove(kept.frame())
    @replaced.add((image.digest, kept.record))
    @moved_from[kept.frame()] = kept
  }

  if @by_frame.get(image.frame()) is some(digest) {
    if @images.swap_remove(digest) is some(kept) {
      @replaced.add((digest, kept.record))
      @former_formats[digest] = kept.format
    }
  }

  _ = @moved_from.swap_remove(image.frame())
  @by_frame[image.frame()] = image.digest
  @images[image.digest] = image
}
