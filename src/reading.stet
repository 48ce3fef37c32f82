// Reads settled uploads, and copies them to the store. The inbox is only ever read.
import io
import sha256
import zone { Zone }
import ./catalog { Catalog }
import ./images { Digest }
import ./inbox { Settling, Upload }
import ./likeness { Likeness }
import ./offers { Offer }
import ./records
import ./refusals { Refusal }
import ./store { Store }

// A record is read whole, so a huge one could use up the memory, and do so again at each restart.
pub const max_record_bytes = 16 << 20

pub data Reader {
  folder: read io.Folder,
  files: read Settling,
  store: read Store,
  local: read Zone,
}

// The upload is being written after all.
pub data Unsettled {}

pub fn Reader.read_offer(self, upload: Upload, known: Catalog) -> Offer {
  record = @read_record(upload.record)
  offer = Offer {
    upload,
    draft: records.parse(record, @local) catch e { fail Refusal.bad_record(e) },
    digest: @digest(upload.image),
    record_digest: sha256.sha256(record),
  }

  // This comes before any refusal, since even a replaced image's copy is needed for comparisons.
  if known.ever_had_in_any_frame(offer.digest) and not @store.has_original(offer.digest) {
    @keep_copy(upload.image, offer.digest)
  }

  offer
}

pub fn Reader.keep_copy(self, name: Str, digest: Digest) {
  @store.out.save_with(store.original(digest), add => @read_settled(name, add))
}

// Compares an upload with the store's copy of an earlier image. A lost copy may never come back, so
// it holds up neither a correction nor another format. For any other upload, it's a failure.
pub fn Reader.compare(self, upload: Upload, earlier: Digest, known: Catalog) -> Likeness {
  is_other_format = known.last_format(earlier) is some(format) and format != upload.format
  if (upload.is_correction() or is_other_format) and not @store.has_original(earlier) {
    return :unrelated
  }

  likeness.compare(@folder.open(upload.image), @store.out.open(store.original(earlier)))
}

pub fn Reader.is_part_of_any(self, upload: Upload, earlier: [Digest], known: Catalog) -> Bool {
  earlier.any(digest => @compare(upload, digest, known) is :part)
}

pub fn Reader.completes_any(self, upload: Upload, earlier: [Digest], known: Catalog) -> Bool {
  earlier.any(digest => @compare(upload, digest, known) is :whole)
}

fn Reader.read_record(self, name: Str) -> List<u8> {
  if @files.settled(name) is some(stat) and stat.size > max_record_bytes {
    fail Refusal.huge_record
  }

  var contents = List<u8>()
  @read_settled(name, chunk => contents.extend(chunk))
  contents
}

fn Reader.digest(self, name: Str) -> Digest {
  var hash = sha256.Sha256.new()
  @read_settled(name, chunk => hash.add(chunk))
  if hash.size() == 0 { fail Refusal.empty_image }
  hash.digest()
}

// Passes on a file's bytes, and then fails unless they were those of the file that had settled.
fn Reader.read_settled(self, name: Str, add: fn([u8]) fails io.Error) {
  // A stalled upload looks settled, but its writer still has it open.
  if @folder.is_open_for_writing(name) == true { fail Unsettled {} }
  file = @folder.open(name)
  file.read_with(add)
  if file.stat() != @files.settled(name) { fail Unsettled {} }
}
