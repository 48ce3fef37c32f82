// The terms that the claims about a plan use.
part of plan

spec fn still_fits(delivery: Delivery, bookings: Calendar, slack: Duration) -> Bool {
  first = delivery.set.images[0].record
  if bookings.has_booking(delivery.appointment.booking) {
    bookings.is_candidate(delivery.appointment, first.camera, first.time, slack)
  } else {
    every other: Appointment { not bookings.was_at(other, first.camera, first.time) }
  }
}

spec fn reason_to_withdraw(
  delivery: Delivery,
  all: [ImageSet],
  bookings: Calendar,
  slack: Duration,
) -> Reason? {
  if not all.has(delivery.set) { return :regrouped }
  if still_fits(delivery, bookings, slack) { none } else { :rebooked }
}

spec fn is_sure(set: ImageSet, chosen: Appointment, bookings: Calendar, slack: Duration) -> Bool {
  first = set.images[0].record
  set.is_complete() and every other: Appointment {
    bookings.is_candidate(other, first.camera, first.time, slack) == (other == chosen)
  }
}

spec fn has_image_of_cleared_booking(set: ImageSet, bookings: Calendar, delivered: Ledger) -> Bool {
  any _, delivery in delivered.sets {
    ledger.shares_image(set, delivery.set)
      and not bookings.has_booking(delivery.appointment.booking)
  }
}

spec type Fate = stay | deliver | incomplete | unassigned

spec fn fate(set: ImageSet, bookings: Calendar, delivered: Ledger, slack: Duration) -> Fate {
  if not set.is_complete() { return :incomplete }
  stays = any number, delivery in delivered.sets {
    delivery.set == set
      and not delivered.withdrawing.has(number)
      and still_fits(delivery, bookings, slack)
  }

  if stays { return :stay }
  if bookings.is_cleared_nearest(set.camera(), set.time(), slack) { return :unassigned }
  reach = if delivered.replaces_set_of_cleared_booking(set, bookings) { 0s } else { slack }
  if any chosen: Appointment { is_sure(set, chosen, bookings, reach) } {
    :deliver
  } else {
    :unassigned
  }
}

spec fn Plan.accounts_for(
  self,
  all: [ImageSet],
  bookings: Calendar,
  delivered: Ledger,
  slack: Duration,
) -> Bool {
  @incomplete.map(waiting => waiting.set)
      == all.filter(set => fate(set, bookings, delivered, slack) is :incomplete)
    and @unassigned.map(waiting => waiting.set)
      == all.filter(set => fate(set, bookings, delivered, slack) is :unassigned)
    and @deliveries.map(delivery => delivery.0)
      == all.filter(set => fate(set, bookings, delivered, slack) is :deliver)
}

spec fn are_numbers_of(numbers: Set<SetNumber>, all: [ImageSet], delivered: Ledger) -> Bool {
  every number, delivery in delivered.sets {
    numbers.has(number) == (all.has(delivery.set) and not delivered.withdrawing.has(number))
  }
}

// Whether the withdrawals so far are those of these sets that no longer fit their appointments.
spec fn Plan.rebooks_among(
  self,
  numbers: Set<SetNumber>,
  bookings: Calendar,
  delivered: Ledger,
  slack: Duration,
) -> Bool {
  (every number, _ in @withdrawals { delivered.sets.has(number) })
    and every number, delivery in delivered.sets {
      if numbers.has(number) and not still_fits(delivery, bookings, slack) {
        @withdrawals.get(number) == :rebooked
      } else {
        not @withdrawals.has(number)
      }
    }
}
