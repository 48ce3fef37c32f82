// Compares the sets that the editors should have with those that they do have.
import ./brackets { Bracket }
import ./calendar { Appointment, Calendar, Match }
import ./ledger { Delivery, Ledger, Reason, SetNumber }

pub data Plan {
  withdrawals: Map<SetNumber, Reason> = Map(),
  deliveries: List<(Bracket, Appointment)> = [],
  incomplete: List<Waiting> = [],
  // The complete sets that match no appointment, or more than one.
  unassigned: List<Waiting> = [],
}

pub data Waiting { bracket: Bracket, appointment: Match }

pub fn make(all: [Bracket], bookings: Calendar, delivered: Ledger, slack: Duration) -> Plan {
  var plan = Plan {}, still_grouped = Set<SetNumber>()
  for bracket in all {
    if delivered.delivery_of(bracket) is some(set) {
      still_grouped.add(set.number)
      if can_stay(set, bookings, slack) { continue }
      plan.withdrawals[set.number] = :rebooked
    }

    found = bookings.find(bracket.camera(), bracket.time(), slack)
    if not bracket.is_complete() {
      plan.incomplete.push(Waiting { bracket, appointment: found })
    } else if found is :booked(appointment) {
      plan.deliveries.push((bracket, appointment))
    } else {
      plan.unassigned.push(Waiting { bracket, appointment: found })
    }
  }

  for number, _ in delivered.sets {
    if not still_grouped.has(number) and not delivered.withdrawing.has(number) {
      plan.withdrawals[number] = :regrouped
    }
  }

  plan
}

fn can_stay(set: Delivery, bookings: Calendar, slack: Duration) -> Bool {
  // Clearing old bookings out of the calendar mustn't recall their sets, or hand them to a
  // neighbor.
  if not bookings.has_booking(set.appointment.booking) {
    return bookings.find(set.bracket.camera(), set.bracket.time(), 0s) is :unbooked
  }

  match bookings.find(set.bracket.camera(), set.bracket.time(), slack) {
    :booked(appointment) => appointment == set.appointment
    :ambiguous(candidates) => candidates.has(set.appointment)
    :unbooked => false
  }
}
