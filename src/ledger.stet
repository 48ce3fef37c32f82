// Which sets the editors have. A set keeps its images until its withdrawal is finished, so a
// replacement can't be entered before then.
import bytes { Bytes }
import ./calendar { Appointment, Calendar }
import ./grouping { ImageSet }
import ./images { Digest, Frame, Image }

pub type SetNumber = Int

pub fn set_name(number: SetNumber) -> Text { "set-{number.zero_pad(6)}" }

pub data Delivery {
  number: SetNumber,
  appointment: Appointment,
  set: ImageSet,
  replaces: List<SetNumber>,
}

pub Delivery is Bytes { set as "bracket" }  // That's its name in the saved state.

pub table Reason | message: Str {
  regrouped      | "its images have changed or been regrouped"
  rebooked       | "the calendar no longer assigns it here"
}

pub type Ledger {
  pub readonly sets: Map<SetNumber, Delivery> = Map(),
  // The sets whose withdrawal has been decided, but may not have reached the editor yet.
  pub readonly withdrawing: Map<SetNumber, Reason> = Map(),
  // The last set that each image was in, which may since have been withdrawn.
  latest_set: Map<Digest, SetNumber> = Map(),
  // The same for each frame, since an image can be replaced by a better copy.
  latest_by_frame: Map<Frame, SetNumber> = Map(),
  // For an image that has displaced others, and hasn't been in a set since, the sets before those.
  inherited: Map<Digest, Set<SetNumber>> = Map(),
  withdrawn_bookings: Map<SetNumber, Text> = Map(),
  next_number: SetNumber = 1,
}
  claim every number, delivery in @sets { number < @next_number and delivery.set.is_complete() }
  claim every number, delivery in @sets { delivery.number == number }
  claim every number, _ in @withdrawing { @sets.has(number) }
  claim every number, delivery in @sets {
    every image in delivery.set.images { @latest_set.get(image.digest) == number }
  }
  claim every digest, number in @latest_set {
    number < @next_number
      and if @sets.get(number) is some(delivery) {
        any image in delivery.set.images { image.digest == digest }
      }
  }

pub Ledger is Bytes

pub proof fn no_image_is_in_two_sets(ledger: Ledger, first: SetNumber, second: SetNumber) {
  require first != second
  claim if ledger.sets.get(first) is some(one) and ledger.sets.get(second) is some(other) {
    every image in one.set.images {
      every rival in other.set.images { image.digest != rival.digest }
    }
  }
}

pub fn Ledger.new() -> Ledger { Ledger {} }

pub fn Ledger.delivery(self, number: SetNumber) -> read Delivery {
  @sets.get(number) else panic("the delivery is in the ledger")
}

// Finds the delivery of exactly these images, unless it's being withdrawn.
pub fn Ledger.delivery_of(self, set: ImageSet) -> read Delivery? {
  claim if result is some(found) { @sets.get(found.number) == found }
  claim every key, held in @sets {
    (result?.number == key) == (held.set == set and not @withdrawing.has(key))
  }

  number = try @latest_set.get(set.images[0].digest)
  delivery = try @sets.get(number)
  if delivery.set != set or @withdrawing.has(number) { return none }
  delivery
}

fn Ledger.is_free(self, image: Image) -> Bool {
  not (@latest_set.get(image.digest) is some(number) and @sets.has(number))
}

// Whether this is the last set that had the image or its frame, or one that the image has
// inherited.
spec fn Ledger.comes_before(self, number: SetNumber, image: Image) -> Bool {
  @latest_set.get(image.digest) == number
    or @latest_by_frame.get(image.frame()) == number
    or (@inherited.get(image.digest) is some(numbers) and numbers.has(number))
}

fn Ledger.sets_before(self, image: Image) -> List<SetNumber> {
  claim every number: SetNumber { result.has(number) == @comes_before(number, image) }

  var found = @inherited.get(image.digest)?.keys() else []
  if @latest_set.get(image.digest) is some(number) { found.push(number) }
  if @latest_by_frame.get(image.frame()) is some(number) { found.push(number) }
  found
}

// After two corrections an image may share neither its contents nor its frame with the one that was
// delivered, so each image hands the sets before it to the one that displaces it.
pub fn Ledger.pass_on(edit self, displaced: Image, heir: Image) {
  claim every number: SetNumber {
    @comes_before(number, heir)
      == ((old self).comes_before(number, heir) or (old self).comes_before(number, displaced))
  }

  claim identical(self, Ledger { ..old self, inherited: @inherited })

  numbers = @sets_before(displaced)
  if not numbers.is_empty() { @inherited.get_or_insert(heir.digest, Set()).extend(numbers) }
}

// Whether a set that this image's set would replace is being withdrawn.
fn Ledger.is_being_withdrawn(self, image: Image) -> Bool {
  // Only this finds a set that the image has inherited, or was in before its record was corrected.
  if @sets_before(image).any(number => @withdrawing.has(number)) { return true }

  // A replacement may have better copies of all the old set's images, and so share only their
  // frames. The earliest builds didn't keep `latest_by_frame`, so their sets have to be searched.
  @withdrawing.any((number, _) => {
    @delivery(number).set.images.any(other => other.frame() == image.frame())
  })
}

pub spec fn Ledger.accepts(self, delivery: Delivery) -> Bool {
  delivery.number == @next_number
    and delivery.set.is_complete()
    and every image in delivery.set.images { @is_free(image) }
}

// Whether a set has this image, or one that's being withdrawn comes before it or has another copy
// of its frame.
spec fn Ledger.holds_up(self, image: Image) -> Bool {
  any number, delivery in @sets {
    any other in delivery.set.images {
      other.digest == image.digest or (@withdrawing.has(number) and other.frame() == image.frame())
    }
  } or any number, _ in @withdrawing { @comes_before(number, image) }
}

// An inherited set may still stand, if its own images were put back.
fn Ledger.predecessors(self, set: ImageSet) -> List<SetNumber> {
  numbers = set.images.flat_map(image => @sets_before(image))
  Set.of(numbers.filter(number => not @sets.has(number))).keys().sorted()
}

// Whether a set before one of these images was for a booking that has since left the calendar.
pub fn Ledger.replaces_set_of_cleared_booking(self, set: ImageSet, bookings: Calendar) -> Bool {
  claim every _, delivery in @sets {
    if shares_image(set, delivery.set) and not bookings.has_booking(delivery.appointment.booking) {
      result
    }
  }

  claim if result {
    any image in set.images {
      any number: SetNumber { @comes_before(number, image) }
    }
  }

  set.images.any(image => @sets_before(image).any(number => @is_cleared(number, bookings)))
}

pub spec fn shares_image(one: ImageSet, other: ImageSet) -> Bool {
  any image in one.images {
    any held in other.images { held.digest == image.digest }
  }
}

fn Ledger.is_cleared(self, number: SetNumber, bookings: Calendar) -> Bool {
  if @sets.get(number) is some(held) { return not bookings.has_booking(held.appointment.booking) }
  @withdrawn_bookings.get(number) is some(booking) and not bookings.has_booking(booking)
}

// Describes the next delivery, or returns none if a withdrawal has to be finished first.
pub fn Ledger.draft(self, set: ImageSet, appointment: Appointment) -> Delivery? {
  require set.is_complete()
  claim if result is some(delivery) {
    @accepts(delivery) and delivery.set == set and delivery.appointment == appointment
  }

  claim (result is none) == any image in set.images { @holds_up(image) }

  if set.images.any(image => not @is_free(image) or @is_being_withdrawn(image)) { return none }
  Delivery { number: @next_number, appointment, set, replaces: @predecessors(set) }
}

spec fn Ledger.differs_only_in(self, number: SetNumber, earlier: Ledger) -> Bool {
  every other: SetNumber {
    if other != number {
      @sets.get(other) == earlier.sets.get(other)
        and @withdrawing.get(other) == earlier.withdrawing.get(other)
    }
  }
}

pub fn Ledger.add(edit self, delivery: Delivery) {
  proved require @accepts(delivery)
  claim not (old @sets).has(delivery.number) and @sets.get(delivery.number) == delivery
  claim not @withdrawing.has(delivery.number) and @differs_only_in(delivery.number, old self)

  for at, image in delivery.set.images {
    invariant every digest: Digest {
      if any i in 0..at { delivery.set.images[i].digest == digest } {
        @latest_set.get(digest) == delivery.number
      } else {
        @latest_set.get(digest) == (old @latest_set).get(digest)
      }
    }

    @latest_set[image.digest] = delivery.number
    @latest_by_frame[image.frame()] = delivery.number
    _ = @inherited.swap_remove(image.digest)
  }

  @sets[delivery.number] = delivery
  @next_number += 1
}

pub fn Ledger.begin_withdrawal(edit self, number: SetNumber, reason: Reason) {
  require @sets.has(number)
  claim @withdrawing.get(number) == reason and identical(@sets, old @sets)
  claim @differs_only_in(number, old self) and @next_number == old @next_number

  @withdrawing[number] = reason
}

pub fn Ledger.finish_withdrawal(edit self, number: SetNumber) {
  claim not @sets.has(number) and not @withdrawing.has(number)
  claim @differs_only_in(number, old self) and @next_number == old @next_number

  _ = @withdrawing.swap_remove(number)
  if @sets.swap_remove(number) is some(delivery) {
    @withdrawn_bookings[number] = delivery.appointment.booking
  }
}
