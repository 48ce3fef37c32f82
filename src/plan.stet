// Compares the sets that the editors should have with those that they do have.
part plan_spec

import ./calendar { Appointment, Calendar, Match }
import ./grouping { ImageSet }
import ./ledger { Delivery, Ledger, Reason, SetNumber }

pub data Plan {
  withdrawals: Map<SetNumber, Reason> = Map(),
  deliveries: List<(ImageSet, Appointment)> = [],
  incomplete: List<Waiting> = [],
  // The complete sets that match no appointment, or more than one, or one that was cleared.
  unassigned: List<Waiting> = [],
}

pub data Waiting { set: ImageSet, appointment: Match }

pub fn make(all: [ImageSet], bookings: Calendar, delivered: Ledger, slack: Duration) -> Plan {
  require slack >= 0s

  // A delivered set is withdrawn exactly if its grouping has gone, or its appointment no longer
  // fits.
  claim every number, _ in result.withdrawals { delivered.sets.has(number) }
  claim every number, delivery in delivered.sets {
    result.withdrawals.get(number)
      == if delivered.withdrawing.has(number) {
        none
      } else {
        reason_to_withdraw(delivery, all, bookings, slack)
      }
  }

  // Each set that doesn't stay with its editor is delivered or listed, once.
  claim result.accounts_for(all, bookings, delivered, slack)

  // An editor only gets a complete set, and never one that could be another appointment's.
  claim every delivery in result.deliveries { is_sure(delivery.0, delivery.1, bookings, slack) }

  // Clearing a booking doesn't hand its images to an appointment that wasn't on at the time.
  claim every delivery in result.deliveries {
    if has_image_of_cleared_booking(delivery.0, bookings, delivered) {
      bookings.was_at(delivery.1, delivery.0.camera(), delivery.0.time())
    }
  }

  // That goes for any set that was shot during it, even one that was never delivered.
  claim every delivery in result.deliveries {
    if bookings.was_at_cleared(delivery.0.camera(), delivery.0.time()) {
      bookings.was_at(delivery.1, delivery.0.camera(), delivery.0.time())
    }
  }

  var plan = Plan {}, still_grouped = Set<SetNumber>()
  for at, set in all {
    invariant plan.accounts_for(all[..at], bookings, delivered, slack)
    invariant are_numbers_of(still_grouped, all[..at], delivered)
    invariant plan.rebooks_among(still_grouped, bookings, delivered, slack)

    if delivered.delivery_of(set) is some(delivery) {
      still_grouped.add(delivery.number)
      if can_stay(delivery, bookings, slack) { continue }
      plan.withdrawals[delivery.number] = :rebooked
    }

    // With its own booking cleared, the nearest appointment would be another house.
    is_orphaned = bookings.is_cleared_nearest(set.camera(), set.time(), slack)
    reach = if delivered.replaces_set_of_cleared_booking(set, bookings) { 0s } else { slack }
    found: Match = if is_orphaned {
      :unbooked
    } else {
      bookings.find(set.camera(), set.time(), reach)
    }

    prove fate(set, bookings, delivered, slack) is not :stay
    prove if set.is_complete() and found is :booked(chosen) {
      is_sure(set, chosen, bookings, reach) and is_sure(set, chosen, bookings, slack)
    }

    prove every chosen: Appointment {
      if not is_orphaned and is_sure(set, chosen, bookings, reach) {
        found.names(chosen) and found is :booked(_)
      }
    }

    prove (fate(set, bookings, delivered, slack) is :deliver)
      == (set.is_complete() and found is :booked(_))
    if not set.is_complete() {
      plan.incomplete.push(Waiting { set, appointment: found })
    } else if found is :booked(appointment) {
      plan.deliveries.push((set, appointment))
    } else {
      plan.unassigned.push(Waiting { set, appointment: found })
    }
  }

  spec rebooked = plan.withdrawals
  for number, _ in delivered.sets {
    invariant every key: SetNumber {
      if delivered.sets.has(key)
          and not (_rest.has(key) or still_grouped.has(key) or delivered.withdrawing.has(key)) {
        plan.withdrawals.get(key) == :regrouped
      } else {
        plan.withdrawals.get(key) == rebooked.get(key)
      }
    }

    if not still_grouped.has(number) and not delivered.withdrawing.has(number) {
      plan.withdrawals[number] = :regrouped
    }
  }

  plan
}

fn can_stay(delivery: Delivery, bookings: Calendar, slack: Duration) -> Bool {
  require slack >= 0s
  claim result == still_fits(delivery, bookings, slack)

  // A set never stays with one appointment if it was shot only during another.
  claim every other: Appointment {
    if result and bookings.was_at(other, delivery.set.camera(), delivery.set.time()) {
      bookings.was_at(delivery.appointment, delivery.set.camera(), delivery.set.time())
    }
  }

  // Clearing old bookings out of the calendar mustn't recall their sets, or hand them to a
  // neighbor.
  if not bookings.has_booking(delivery.appointment.booking) {
    return bookings.find(delivery.set.camera(), delivery.set.time(), 0s) is :unbooked
  }

  match bookings.find(delivery.set.camera(), delivery.set.time(), slack) {
    :booked(appointment) => appointment == delivery.appointment
    :ambiguous(candidates) => candidates.has(delivery.appointment)
    :unbooked => false
  }
}
