import ./samples { shots }

const elm = Appointment { booking: "elm", editor: "maya" }

fn set_of(all: [Image]) -> ImageSet { grouping.group(all, 10s)[0] }

fn better_copies(all: [Image]) -> List<Image> {
  all.map(image => Image { ..image, digest: [u8(image.record.counter); 32] })
}

fn Ledger.deliver(edit self, set: ImageSet) -> Delivery? {
  delivery = try @draft(set, elm)
  @add(delivery)
  delivery
}

test "a set is delivered once" {
  var ledger = Ledger.new()
  set = set_of(shots("d1@0 n2@1 b3@2"))
  expect ledger.deliver(set)?.number == 1
  expect ledger.deliver(set) is none and ledger.delivery_of(set)?.number == 1
}

test "a replacement waits until the withdrawal is finished, and other sets don't" {
  var ledger = Ledger.new()
  first = shots("n2@1 b3@2 d4@5")
  shares_images = each(true, false)
  replacement = set_of(if shares_images { shots("d1@0 n2@1 b3@2") } else { better_copies(first) })

  _ = ledger.deliver(set_of(first))
  ledger.begin_withdrawal(1, :regrouped)
  expect ledger.deliver(replacement) is none and ledger.delivery_of(set_of(first)) is none
  expect ledger.deliver(set_of(shots("d7@60 n8@61 b9@62")))?.number == 2

  ledger.finish_withdrawal(1)
  expect ledger.deliver(replacement) is some(delivery)
    and delivery.number == 3
    and delivery.replaces == [1]
}

test "better copies wait for the withdrawal of a set whose frames an early build didn't index" {
  var ledger = Ledger.new()
  first = shots("d1@0 n2@1 b3@2")
  _ = ledger.deliver(set_of(first))
  ledger.latest_by_frame = Map()
  ledger.begin_withdrawal(1, :regrouped)
  expect ledger.deliver(set_of(better_copies(first))) is none
}

type Change = nothing | contents | time

test "a replacement names just the set before it, however its images changed" (
  rounds: [[Change; 3]; 6],
) {
  var ledger = Ledger.new(), view = shots("d1@0 n2@3 b3@6")
  _ = ledger.deliver(set_of(shots("d1@0 n2@3 b3@6", "B")))
  _ = ledger.deliver(set_of(view))
  for round, changes in rounds {
    for index, change in changes {
      if change is :contents { view[index].digest = [u8(3 * round + index); 32] }
      if change is :time { view[index].record.time += 100ms }
    }

    last = round + 2
    ledger.begin_withdrawal(last, :regrouped)
    ledger.finish_withdrawal(last)
    expect ledger.deliver(set_of(view))?.replaces == [last]
  }
}

test "a set that has its own images back isn't replaced by what displaced them" {
  var ledger = Ledger.new()
  first = shots("d1@0 n2@1 b3@2")
  moved = shots("d7@60 n8@61 b9@62")
  _ = ledger.deliver(set_of(first))
  ledger.pass_on(first[0], heir: moved[0])
  expect ledger.deliver(set_of(moved)) is some(delivery) and delivery.replaces.is_empty()
}
