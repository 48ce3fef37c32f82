// An image is known by its contents, and never by the name that it was uploaded under.
import ./brackets { Bracket }
import ./records { Counter, Record }

// The SHA-256 of an image's bytes.
pub type Digest = [u8; 32]

// `format` is the file's extension, in lower case.
pub data Image { digest: Digest, format: Text, record: Record }

// One press of a shutter, in one format. Its time tells it from the frames that had the same
// counter before a wrap.
pub data Frame { camera: Text, format: Text, time: Moment, counter: Counter }

pub fn Image.frame(self) -> Frame {
  Frame { camera: @record.camera, format: @format, time: @record.time, counter: @record.counter }
}

pub fn Image.bracket(self) -> Bracket? {
  if @record.exposure is :placed(place) { place.bracket } else { none }
}

pub proof fn a_frame_is_one_shot_in_one_format(one: Image, other: Image) {
  claim (one.frame() == other.frame())
    == (one.format == other.format
      and Record { ..one.record, exposure: other.record.exposure } == other.record)
}
