// Recognizes an image that was copied over a taken one, and so is beside a record that isn't its
// own. That happens when a new card is uploaded into the last one's folder. Such an image mustn't
// get the old record even once a correction has freed it, or it would go to the wrong house.
//
// There are two signs of it:
// - The record's file has been beside a taken image, and hasn't been written since. That's
//   `Examined.is_record_used`, which `note_use_of_record` sets.
// - It was refused as copied over before, as `note_refusal` remembers. Restoring or repeating a
//   card writes its records again, which hides the first sign.
import io
import ./catalog { Catalog }
import ./examinations { Examined, Stamp }
import ./images { Digest }
import ./likeness
import ./offers { Offer }
import ./reading { Reader }
import ./states { State }

// An image that was copied over a taken one, and refused. It's known by its path or its contents.
pub data Stray { path: Text, digest: Digest }

pub fn is_copied_over(offer: Offer, examined: Examined, state: State) -> Bool {
  if examined.is_record_used { return true }
  strays = state.strays.get(offer.frame()) else return false
  strays.any(stray => stray.path == offer.upload.image or stray.digest == offer.digest)
}

// `last` is the upload's last examination, and `record` is how its record's file looks now.
pub fn is_record_still_used(last: Examined?, record: Stamp) -> Bool {
  last is some(examined) and examined.is_record_used and examined.record == record
}

pub fn note_refusal(offer: Offer, edit state: State) {
  stray = Stray { path: offer.upload.image, digest: offer.digest }
  state.strays.get_or_insert(offer.frame(), Set()).add(stray)
}

// This comes after the offer has been taken or refused.
pub fn note_use_of_record(reader: Reader, offer: Offer, known: Catalog, edit examined: Examined) {
  examined.is_record_used = examined.is_record_used or is_copy_of_taken(reader, offer, known)
}

// Whether it's a copy, whole or not, of an image that has been taken for its record's shot. A file
// of zeros could be the start of any image, so it doesn't count.
fn is_copy_of_taken(reader: Reader, offer: Offer, known: Catalog) -> Bool {
  image = offer.try_image(none) else return false
  if known.find(image.digest, image.frame())?.digest == image.digest
      or known.once_had_in_same_frame(image) {
    return true
  }

  // If they can't be compared, this answer at worst keeps an image refused.
  {
    known.rivals(image).any(digest => reader.compare(offer.upload, digest, known) is not :unrelated)
      and not likeness.is_blank(reader.folder.open(offer.upload.image))
  } catch io.Error(_) {
    true
  }
}
