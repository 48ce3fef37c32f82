// What intake last made of each upload, so that it needn't read the files again.
import io
import system
import ./cameras { CameraBracket }

pub data Examined {
  image: Stamp,
  record: Stamp,
  refusal: Text?,
  // The record has been beside an image that was taken, so it isn't the next image's own. Older
  // builds didn't note this, and assuming it sends nothing to the wrong house.
  is_record_used: Bool = true,
  // It was refused, and a correction has been made since.
  is_due_again: Bool = false,
  // It was refused for not fitting this option, and is due again once that changes. Few uploads
  // have one, so the box saves memory.
  unfit_option: Box<CameraBracket>? = none,
}

pub fn Examined.is_of(self, image: Stamp, record: Stamp) -> Bool {
  @image == image and @record == record
}

// Tells whether a file has changed. It leaves out the device, whose number a reboot can change.
pub data Stamp { size: Int, modified: system.FileTime, inode: Int }

pub fn Stamp.new(stat: io.Stat) -> Stamp {
  Stamp { size: stat.size, modified: stat.modified, inode: stat.inode }
}
