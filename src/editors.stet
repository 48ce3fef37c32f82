// Makes the editors' folders agree with the ledger.
//
// A set is built in the staging folder, saved in the ledger, and then renamed into place. So after
// a crash, a set in the ledger is still owed exactly if it's still staged. Nothing depends on
// finding it in the editor's folder, from which the editor is free to move it.
import codec
import io
import zone { Zone }
import ./calendar { Appointment }
import ./grouping { ImageSet }
import ./images { Image }
import ./inbox { Problem }
import ./ledger { Delivery, Ledger, Reason, SetNumber, set_name }
import ./states { State }
import ./stops
import ./store { Store }
import ./times

// Begins these withdrawals, and finishes them along with any that were interrupted. One that fails
// is added to `failures`, and holds up only its own replacements.
pub fn withdraw(
  opened: Store,
  edit state: State,
  withdrawals: Map<SetNumber, Reason>,
  edit failures: List<Problem>,
) {
  // A set's images are only released once it has been recalled.
  claim before Ledger.finish_withdrawal(_, released) { recall(number: released) returned _ }

  // The editor isn't told until the state has been saved.
  claim before recall(_, _, _, _) { Store.save returned _ }
  claim before Ledger.begin_withdrawal(_, _, _) { not Store.save called }

  for number, reason in withdrawals { state.ledger.begin_withdrawal(number, reason) }
  if state.ledger.withdrawing.is_empty() { return }
  opened.save(state)
  for number, reason in copy state.ledger.withdrawing {
    recall(opened.out, state.ledger, number, reason) catch e {
      message = "can't withdraw: {e.unquoted()}"
      failures.push(Problem { subject: set_name(number), message })
      continue
    }

    state.ledger.finish_withdrawal(number)
  }

  opened.save(state)
}

// Leaves a notice in the set's place. The set is moved and not removed, since the editor may have
// saved work in it. This is safe to repeat.
fn recall(out: io.Folder, delivered: Ledger, number: SetNumber, reason: Reason) {
  claim if succeeds {
    io.Folder.save returned _ or is_staged(number: number) returned true
  }

  if is_staged(out, number) { return }  // The editor never saw it.
  delivery = delivered.delivery(number)
  out.make_folders(folder_of(delivery))
  out.save(
    "{path_of(delivery)}.WITHDRAWN.txt",
    "Stop work on {set_name(number)}. It's withdrawn, because {reason.message}.\n",
  )

  out.make_folders(store.withdrawn_folder)
  moved = "{store.withdrawn_folder}/{set_name(number)}"
  out.rename_new(path_of(delivery), moved) catch io.Error { reason: :missing, .. } {
    // Either the editor has taken it, or an interrupted pass moved it and may not have synced that.
    out.sync(store.withdrawn_folder)
  }

  Log.line("withdrew {path_of(delivery)}")
}

// A set that can't be delivered is added to `failures`, and doesn't hold up the rest.
pub fn deliver(
  opened: Store,
  edit state: State,
  deliveries: [(ImageSet, Appointment)],
  local: Zone,
  edit failures: List<Problem>,
) {
  // A set is entered only once it's staged, and appears only after a sync and a save.
  claim before Ledger.add(_, added) { stage(delivery: added) returned _ }
  claim before Store.save(_, _) { io.Folder.sync_tree returned _ }
  claim before publish(_, _) { Store.save returned _ }
  claim before Ledger.add(_, _) { not Store.save called }

  var owed = recover_staged(opened.out, state.ledger)
  for (set, appointment) in deliveries {
    delivery = state.ledger.draft(set, appointment) else continue
    stage(opened.out, delivery, local) catch e {
      failures.push(Problem {
        subject: folder_of(delivery),
        message: "can't deliver: {e.unquoted()}",
      })

      opened.out.remove_tree(tray(delivery.number))
      continue
    }

    state.ledger.add(delivery)
    owed.push(delivery.number)
  }

  if owed.is_empty() { return }
  opened.out.sync_tree(store.staging_folder)
  opened.save(state)
  for number in owed {
    publish(opened.out, state.ledger.delivery(number)) catch e {
      failures.push(Problem { subject: set_name(number), message: "can't deliver: {e.unquoted()}" })
    }
  }
}

// Returns the sets whose delivery isn't finished, and removes staged ones that aren't in the
// ledger.
fn recover_staged(out: io.Folder, delivered: Ledger) -> List<SetNumber> {
  var owed = List<SetNumber>()
  for name in out.list_names(store.staging_folder) {
    number = name.to_int() else continue
    if not delivered.sets.has(number) {
      out.remove_tree(tray(number))
    } else if not delivered.withdrawing.has(number) {
      owed.push(number)
    }
  }

  owed
}

fn stage(out: io.Folder, delivery: Delivery, local: Zone) {
  folder = staged_path(delivery.number)
  out.make_folders(folder, durable: false)
  for image in delivery.set.images {
    out.copy_file(store.original(image.digest), "{folder}/{file_name(image)}", durable: false)
  }

  out.save("{folder}/set.txt", manifest(delivery, local), durable: false)
}

fn publish(out: io.Folder, delivery: Delivery) {
  out.make_folders(folder_of(delivery))
  if is_staged(out, delivery.number) {
    out.rename_new(staged_path(delivery.number), path_of(delivery))
  } else {
    out.sync(folder_of(delivery))
  }

  out.remove_tree(tray(delivery.number))
  Log.line("delivered {path_of(delivery)}")
}

// A staged set is inside a folder of its own, which stays until the set's rename is durable. So an
// empty tray tells the next pass that a power cut could still undo that delivery.
fn tray(number: SetNumber) -> Text { "{store.staging_folder}/{number}" }

fn staged_path(number: SetNumber) -> Text { "{tray(number)}/set" }

fn is_staged(out: io.Folder, number: SetNumber) -> Bool { out.exists(staged_path(number)) }

fn folder_of(delivery: Delivery) -> Text {
  "{store.editors_folder}/{delivery.appointment.editor}/{delivery.appointment.booking}"
}

fn path_of(delivery: Delivery) -> Text { "{folder_of(delivery)}/{set_name(delivery.number)}" }

fn file_name(image: Image) -> Text {
  name = image.record.exposure.name()
  if image.format.is_empty() { "{name}" } else { "{name}.{image.format}" }
}

fn manifest(delivery: Delivery, local: Zone) -> Text {
  var text = "booking: {delivery.appointment.booking}\ncamera: {delivery.set.camera()}\n"
  for image in delivery.set.images {
    time = times.format(image.record.time, local)
    digest = codec.hex(image.digest)
    exposure = image.record.exposure
    value = if exposure is :placed(place) { ", {stops.format(place.value())} EV" } else { "" }
    text.add("{file_name(image)}: #{image.record.counter}, {time}{value}, SHA-256 {digest}\n")
  }

  for number in delivery.replaces { text.add("replaces: {set_name(number)}\n") }
  text
}
