// Makes and writes the open orders' case files. restore.stet takes them up after a restart, and
// repairs.stet closes those that fail.
import error
import file_details
import io
import ./case_files { append, file_name, ids_in }
import ./cases { Batch }
import ./desk { Desk }
import ./orders { Order, OrderId }
import ./repairs { Repairs }

// Holds the latest id, so that none is used again once its file has been moved away.
const counter_name = ".last-order"

type OpenFile { order: Order, log: io.Appender }

// `repairs` has the orders that were ended because their files failed, until their files say so.
pub type Archive {
  pub readonly folder: io.Folder,
  readers: Int?,
  last_id: Int,
  files: Map<OrderId, OpenFile> = Map(),
  pub readonly repairs: Repairs = Repairs(),
}

// Only this user may read the files, and the group `readers` if there is one.
pub fn Archive.open(path: Path, readers: Int?) -> Archive {
  folder = io.Folder.open_or_create(path)
  file_details.set_metadata(
    folder,
    mode: if readers is none { 0o700 } else { 0o750 },
    group: readers,
  )
  counter = folder.read_text(counter_name) catch io.Error { reason: :missing, .. } { "0" }
  counted = counter.trim().to_int() else fail error.other("cases/.last-order isn't a number")
  last_id = max(counted, ids_in(folder).last() else 0)
  Archive { folder, readers, last_id }
}

pub fn Archive.next_id(self) -> OrderId { OrderId(@last_id + 1) }

// Makes the file for `next_id`. Once this returns, the order outlasts a power failure.
pub fn Archive.create(edit self, order: Order, first: Batch) {
  require first.id == @next_id()

  @last_id += 1
  @folder.save(counter_name, "{@last_id}\n")
  name = file_name(first.id)
  file = @folder.create_new(name, replacing: none, mode: 0o600)
  {
    if @readers is some(group) { file_details.set_metadata(file, mode: 0o640, group: group) }
    var log = @folder.open_appender(name, wait: 0s)
    append(edit log, first)
    log.sync()
    @files[first.id] = OpenFile { order, log }
  } catch e {
    @folder.remove(name) catch _ { @repairs.add(first.id, order) }
    fail e
  }
}

// Takes over the file of an order that has been restored.
pub fn Archive.keep_open(edit self, order: Order, take log: io.Appender) {
  @files[order.id] = OpenFile { order, log }
}

// Writes what the desk has gathered. That outlasts a kill, but not a power failure until `sync`.
pub fn Archive.write(edit self, edit state: Desk) {
  for batch in state.next_batches() {
    edit file = @files.get(batch.id) else panic("each open order has a file")
    append(edit file.log, batch) catch e { @abandon(edit state, batch.id, e) }
    if batch.closing is not none { _ = @files.swap_remove(batch.id) }
  }
}

pub fn Archive.sync(edit self, edit state: Desk) {
  var failures = List<(OrderId, io.Error)>()
  for id, edit file in @files {
    if file.log.synced_size < file.log.size {
      file.log.sync() catch e { failures.push((id, e)) }
    }
  }

  for (id, e) in failures { @abandon(edit state, id, e) }
}

// Detail that can't be kept is switched off.
pub fn Archive.abandon(edit self, edit state: Desk, id: OrderId, cause: io.Error) {
  Log.line("order {Int(id)} is ended, since its file can't be written: {cause}")
  _ = state.remove(id)
  @repairs.add(id, @files.swap_remove(id)?.order)
}

pub fn Archive.repair(edit self, now: Moment) { @repairs.step(@folder, now) }

pub fn Archive.repair_all(edit self, now: Moment) { @repairs.try_all(@folder, now) }
