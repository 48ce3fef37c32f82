import zone { Zone }
import ./images { Image }
import ./model { Diary, Model }
import ./samples { shots }

const elm = "elm,a,2027-01-08 10:00,2027-01-08 11:00,maya\n"
const oak = "oak,a,2027-01-08 10:00,2027-01-08 11:00,raj\n"
const view = "n2@1 b3@2 d4@8"

fn plan_for(words: Str, rows: Str, delivered: Ledger = Ledger.new()) -> Plan {
  bookings = calendar.parse("booking,camera,start,end,editor\n{rows}", Zone.new_utc())
  make(grouping.group(shots(words), 10s), bookings, delivered, 30m)
}

// Says what has to be done once `view` has been delivered for elm.
fn changes(words: Str, rows: Str) -> Text {
  var delivered = Ledger.new()
  for (set, appointment) in plan_for(view, elm).deliveries {
    delivered.add(delivered.draft(set, appointment) else panic("the ledger is empty"))
  }

  plan = plan_for(words, rows, delivered)
  withdrawals = plan.withdrawals.map((_, reason) => "{reason.name}")
  deliveries = plan.deliveries.map(((_, to)) => "to {to.editor}/{to.booking}")
  (withdrawals + deliveries).join(", ")
}

test "only a complete set with one appointment is delivered" {
  plan = plan_for("d1@0 n2@1 b3@2 d4@60 d5@9000 n6@9001 b7@9002", elm)
  expect plan.deliveries.size == 1 and plan.incomplete.size == 1 and plan.unassigned.size == 1

  doubled = plan_for(view, elm + oak)
  expect doubled.deliveries.is_empty() and doubled.unassigned[0].appointment is :ambiguous([_, _])
}

test "a late image withdraws a set only if it changes that set" {
  expect changes(view, elm) == ""
  expect changes("{view} d9@60", elm) == ""
  expect changes("{view} d1@0", elm) == "regrouped, to maya/elm"
}

test "a set follows a change to its booking" {
  expect changes(view, elm.replace("maya", "raj")) == "rebooked, to raj/elm"
  expect changes(view, elm.replace("01-08", "01-09")) == "rebooked"
  expect changes(view, oak) == "rebooked, to raj/oak"
}

test "a set stays when its booking is cleared out, or gains a rival" {
  expect changes(view, "") == ""
  expect changes(view, oak.replace("10:00", "10:05")) == ""
  expect changes(view, elm + oak) == ""
}

test "a set doesn't stay with a booking that has moved, just because two others now tie" {
  expect changes(view, elm.replace("01-08", "01-09") + oak + oak.replace("oak", "ash"))
    == "rebooked"
}

test "a set that was only near its booking moves to one that comes to cover it" {
  expect changes(view, elm.replace("10:00", "10:05")) == ""
  expect changes(view, elm.replace("10:00", "10:05") + oak) == "rebooked, to raj/oak"
}

// Each camera shoots a view at each of these ticks. With its late image, a view is regrouped.
const view_ticks = [0, 2, 3, 5]

type Arrived = part | mistaken_set | everything
data Round { diary: Diary, arrived: [Arrived; 4], are_recalls_stuck: Bool }

fn Round.sets(self) -> List<ImageSet> {
  var words = ""
  for index, tick in view_ticks {
    second = tick * model.tick_seconds
    words += " n{tick}2@{second} b{tick}3@{second}"
    if @arrived[index] is not :part { words += " d{tick}4@{second + 8}" }
    if @arrived[index] is :everything { words += " d{tick}1@{second}" }
  }

  grouping.group(shots(words, "A") + shots(words, "B"), 10s)
}

test "carrying out each plan leaves the sets where a plain model has them" (rounds: [Round; 4]) {
  var delivered = Ledger.new(), expected = Model {}, earlier = List<calendar.Slot>()
  for round in rounds {
    all = round.sets()
    var bookings = calendar.parse(round.diary.csv(), Zone.new_utc())
    bookings.remember(earlier)
    earlier = bookings.history()
    plan = make(all, bookings, delivered, 30m)
    expected.read_diary(round.diary)
    next = expected.next(all.map(set => set.images), round.diary)
    expect plan.incomplete.map(waiting => waiting.set.images) == next.incomplete
    expect plan.unassigned.map(waiting => waiting.set.images) == next.unassigned

    expected.places.retain((delivery, place) => next.places.get(delivery) == place)
    for number, reason in plan.withdrawals { delivered.begin_withdrawal(number, reason) }
    expect places_in(delivered) == expected.places
    if round.are_recalls_stuck { continue }

    for number in delivered.withdrawing.keys() { delivered.finish_withdrawal(number) }
    for (set, appointment) in plan.deliveries {
      delivered.add(delivered.draft(set, appointment) else panic("nothing holds it up"))
    }

    expect places_in(delivered) == next.places
    expected = next
  }
}

fn places_in(delivered: Ledger) -> Map<List<Image>, Text> {
  current =
    delivered.sets.values().filter(delivery => not delivered.withdrawing.has(delivery.number))
  Map.of(
    current,
    delivery => (
      delivery.set.images,
      "{delivery.appointment.editor}/{delivery.appointment.booking}",
    ),
  )
}
