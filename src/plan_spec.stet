// The terms that the claims about a plan use.
part of plan

spec fn still_fits(set: Delivery, bookings: Calendar, slack: Duration) -> Bool {
  first = set.bracket.images[0].record
  if bookings.has_booking(set.appointment.booking) {
    bookings.is_candidate(set.appointment, first.camera, first.time, slack)
  } else {
    every other: Appointment { not bookings.was_at(other, first.camera, first.time) }
  }
}

spec fn reason_to_withdraw(
  set: Delivery,
  all: [Bracket],
  bookings: Calendar,
  slack: Duration,
) -> Reason? {
  if not all.has(set.bracket) { return :regrouped }
  if still_fits(set, bookings, slack) { none } else { :rebooked }
}

spec fn is_sure(
  bracket: Bracket,
  chosen: Appointment,
  bookings: Calendar,
  slack: Duration,
) -> Bool {
  first = bracket.images[0].record
  bracket.is_complete() and every other: Appointment {
    bookings.is_candidate(other, first.camera, first.time, slack) == (other == chosen)
  }
}

spec fn has_image_of_cleared_booking(
  bracket: Bracket,
  bookings: Calendar,
  delivered: Ledger,
) -> Bool {
  any _, set in delivered.sets {
    ledger.shares_image(bracket, set.bracket) and not bookings.has_booking(set.appointment.booking)
  }
}

spec type Fate = stay | deliver | incomplete | unassigned

spec fn fate(bracket: Bracket, bookings: Calendar, delivered: Ledger, slack: Duration) -> Fate {
  if not bracket.is_complete() { return :incomplete }
  stays = any number, set in delivered.sets {
    set.bracket == bracket
      and not delivered.withdrawing.has(number)
      and still_fits(set, bookings, slack)
  }

  if stays { return :stay }
  if bookings.is_cleared_nearest(bracket.camera(), bracket.time(), slack) { return :unassigned }
  reach = if delivered.has_lost_booking(bracket, bookings) { 0s } else { slack }
  if any chosen: Appointment { is_sure(bracket, chosen, bookings, reach) } {
    :deliver
  } else {
    :unassigned
  }
}

spec fn Plan.accounts_for(
  self,
  all: [Bracket],
  bookings: Calendar,
  delivered: Ledger,
  slack: Duration,
) -> Bool {
  @incomplete.map(waiting => waiting.bracket)
      == all.filter(bracket => fate(bracket, bookings, delivered, slack) is :incomplete)
    and @unassigned.map(waiting => waiting.bracket)
      == all.filter(bracket => fate(bracket, bookings, delivered, slack) is :unassigned)
    and @deliveries.map(delivery => delivery.0)
      == all.filter(bracket => fate(bracket, bookings, delivered, slack) is :deliver)
}

spec fn are_numbers_of(numbers: Set<SetNumber>, all: [Bracket], delivered: Ledger) -> Bool {
  every number, set in delivered.sets {
    numbers.has(number) == (all.has(set.bracket) and not delivered.withdrawing.has(number))
  }
}

// Whether the withdrawals so far are those of these sets that no longer fit their appointments.
spec fn Plan.rebooks_among(
  self,
  numbers: Set<SetNumber>,
  bookings: Calendar,
  delivered: Ledger,
  slack: Duration,
) -> Bool {
  (every number, _ in @withdrawals { delivered.sets.has(number) })
    and every number, set in delivered.sets {
      if numbers.has(number) and not still_fits(set, bookings, slack) {
        @withdrawals.get(number) == :rebooked
      } else {
        not @withdrawals.has(number)
      }
    }
}
