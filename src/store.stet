// The watcher's own part of the output folder: its state, the bookings that it has read, and a copy
// of every image. With those copies a set can be made again after the inbox has been cleared or
// overwritten.
import bytes { Bytes }
import codec
import io
import sha256
import zone { Zone }
import ./calendar { Calendar, Slot }
import ./images { Digest }
import ./states { State }
import ./times

pub const editors_folder = "editors"
pub const withdrawn_folder = "withdrawn"
pub const staging_folder = ".exposures/staging"
const own_folder = ".exposures"
const originals_folder = ".exposures/originals"
const state_file = ".exposures/state"
const bookings_file = ".exposures/bookings"
const zone_file = ".exposures/zone"
const checksum_size = 32

// The last lines of every booking that has been read. They're kept apart from the state, which is
// too large to load at every look at the inbox.
data BookingHistory { slots: List<Slot> }

BookingHistory is Bytes { is_saved = true }

pub table Unusable | message: LogLine {
  in_use           | "another watcher is using the output folder"
  state_lost       | "the output folder has editors/, but no .exposures/state to say what's in it"
  state_damaged    | "the output folder's .exposures/state is damaged"
  bookings_damaged | "the output folder's .exposures/bookings is damaged"
  other_zone       | "the time zone isn't the one in the output folder's .exposures/zone, so set TZ"
}

pub Unusable is Shown {
  fn text(self) -> LogLine { @message }
}

// The system releases the lock however the process ends, so it's never left stale.
pub type Store { pub readonly out: io.Folder, _lock: io.Lock }

pub fn Store.open(path: Path) -> Store {
  out = io.Folder.open_or_create(path)
  lock = out.lock(wait: 0s) catch io.Error { reason: :busy, .. } { fail Unusable.in_use }
  out.make_folders(originals_folder)
  out.make_folders(staging_folder)
  Store { out, _lock: lock }
}

// Fails if the state is lost or damaged, or its times were read in another zone.
pub fn Store.prepare(self, local: Zone) {
  state = @load()
  if not @out.exists(state_file) { @save(state) }  // Otherwise it could be taken for lost later.
  _ = @load_bookings()

  offsets = "{times.offsets(local)}\n"
  if not @out.exists(zone_file) { @out.save(zone_file, offsets) }
  if @out.read(zone_file) != offsets.bytes { fail Unusable.other_zone }
}

pub fn Store.load(self) -> State {
  saved = @out.read(state_file) catch io.Error { reason: :missing, .. } {
    // Starting afresh here would deliver everything a second time.
    if @out.exists(editors_folder) { fail Unusable.state_lost }
    return State.new()
  }

  @out.make_folders(originals_folder, durable: false)  // It may have been deleted since the start.

  // A save that was interrupted can be visible before it's durable, and nothing may rest on that.
  @out.sync_all([own_folder, originals_folder])
  encoded = strip_checksum(saved) else fail Unusable.state_damaged
  bytes.try_decode<State>(encoded) else fail Unusable.state_damaged
}

pub fn Store.save(self, state: State) { @save_with_checksum(state_file, bytes.encode(state)) }

// Saves these bookings for later runs, and returns them with the cleared ones of earlier runs.
pub fn Store.remember(self, take bookings: Calendar) -> Calendar {
  saved = @load_bookings()
  bookings.remember(saved.slots)
  history = BookingHistory { slots: bookings.history() }
  if history != saved { @save_with_checksum(bookings_file, bytes.encode(history)) }
  bookings
}

fn Store.load_bookings(self) -> BookingHistory {
  saved = @out.read(bookings_file) catch io.Error { reason: :missing, .. } {
    return BookingHistory { slots: [] }
  }

  encoded = strip_checksum(saved) else fail Unusable.bookings_damaged
  bytes.try_decode<BookingHistory>(encoded) else fail Unusable.bookings_damaged
}

fn Store.save_with_checksum(self, file: Str, encoded: [u8]) {
  @out.save_with(file, add => {
    add(sha256.sha256(encoded))
    add(encoded)
  })
}

// Returns none if the checksum is wrong.
fn strip_checksum(saved: [u8]) -> [u8]? {
  encoded = try saved.slice(checksum_size, saved.size)
  if saved.starts_with(sha256.sha256(encoded)) { encoded } else { none }
}

pub fn Store.has_original(self, digest: Digest) -> Bool { @out.exists(original(digest)) }

// Returns where the copy of an image is, below the output folder.
pub fn original(digest: Digest) -> Text { "{originals_folder}/{codec.hex(digest)}" }
