// Brings back the orders that an earlier run of the daemon left open.
import io
import ./archive { Archive }
import ./case_files { ends_closed, file_name, ids_in }
import ./desk { Desk }
import ./orders { OrderId }
import ./reopening { Reopened, Reopening }

// An order whose file fails is ended, since a later start would otherwise bring back an order that
// nobody could see or cancel.
pub fn all_orders(edit files: Archive, edit state: Desk, now: Moment) {
  for number in ids_in(files.folder) {
    id = OrderId(number)
    one_order(edit files, edit state, id, now) catch e { files.abandon(edit state, id, e) }
  }

  state.expire(now)
}

fn one_order(edit files: Archive, edit state: Desk, id: OrderId, now: Moment) {
  file = files.folder.open(file_name(id)) catch io.Error { reason: :missing, .. } { return }
  if ends_closed(file) { return }
  found = Reopening.begin(files.folder, id).finish(files.folder, now) else return
  if found.has_met_its_error { return found.close(:error_seen, now) }
  Reopened { log, case, .. } = take found
  files.keep_open(case.order, log)

  // allow(slow-guard): it compares the id with those of at most 256 orders.
  state.add(case)
}
