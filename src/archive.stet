// Keeps the case files on the disk, and brings their orders back after a restart.
import error
import file_details
import io
import ./case_files { append, ends_closed, file_name, ids_in }
import ./cases { Batch }
import ./desk { Desk }
import ./history
import ./orders { Order, OrderId }
import ./reopening { Reopened, Reopening }
import ./steps { Progress }

// Holds the latest id, so that none is used again once its file has been moved away.
const counter_name = ".last-order"

// A file that's put back has to be closed within a minute, which includes reading it.
const repair_interval = 30s

type OpenFile { order: Order, log: io.Appender }

// `order` is none if a restart couldn't read it. `due` is when to try closing its file.
data Broken { order: Order?, due: MonotonicTime }

// `broken` has the orders that were ended because their files failed, until their own files say so.
// `repairing` is the one that's being read for that.
pub type Archive {
  folder: io.Folder,
  readers: Int?,
  last_id: Int,
  files: Map<OrderId, OpenFile> = Map(),
  broken: Map<OrderId, Broken> = Map(),
  repairing: Reopening? = none,
}

// Only this user may read the files, and the group `readers` if there is one.
pub fn Archive.open(path: Path, readers: Int?) -> Archive {
  folder = io.Folder.open_or_create(path)
  file_details.set_metadata(
    folder,
    mode: if readers is none { 0o700 } else { 0o750 },
    group: readers,
  )
  counter = folder.read_text(counter_name) catch io.Error { reason: :missing, .. } { "0" }
  counted = counter.trim().to_int() else fail error.other("cases/.last-order isn't a number")
  last_id = max(counted, ids_in(folder).last() else 0)
  Archive { folder, readers, last_id }
}

pub fn Archive.next_id(self) -> OrderId { OrderId(@last_id + 1) }

// Makes the file for `next_id`. Once this returns, the order outlasts a power failure.
pub fn Archive.create(edit self, order: Order, first: Batch) {
  require first.id == @next_id()

  @last_id += 1
  @folder.save(counter_name, "{@last_id}\n")
  name = file_name(first.id)
  file = @folder.create_new(name, replacing: none, mode: 0o600)
  {
    if @readers is some(group) { file_details.set_metadata(file, mode: 0o640, group: group) }
    var log = @folder.open_appender(name, wait: 0s)
    append(edit log, first)
    log.sync()
    @files[first.id] = OpenFile { order, log }
  } catch e {
    @folder.remove(name) catch _ { @broken[first.id] = Broken { order, due: Clock.monotonic() } }
    fail e
  }
}

// Writes what the desk has gathered. That outlasts a kill, but not a power failure until `sync`.
pub fn Archive.write(edit self, edit state: Desk) {
  for batch in state.next_batches() {
    edit file = @files.get(batch.id) else panic("each open order has a file")
    append(edit file.log, batch) catch e { @abandon(edit state, batch.id, e) }
    if batch.closing is not none { _ = @files.swap_remove(batch.id) }
  }
}

pub fn Archive.sync(edit self, edit state: Desk) {
  var failures = List<(OrderId, io.Error)>()
  for id, edit file in @files {
    if file.log.synced_size < file.log.size {
      file.log.sync() catch e { failures.push((id, e)) }
    }
  }

  for (id, e) in failures { @abandon(edit state, id, e) }
}

// Detail that can't be kept is switched off.
fn Archive.abandon(edit self, edit state: Desk, id: OrderId, cause: io.Error) {
  Log.line("order {Int(id)} is ended, since its file can't be written: {cause}")
  _ = state.remove(id)
  @broken[id] = Broken { order: @files.swap_remove(id)?.order, due: Clock.monotonic() }
}

pub fn Archive.is_broken(self, id: OrderId) -> Bool { @broken.has(id) }

// Returns the order whose file `repair` would work on now.
pub fn Archive.due_repair(self) -> OrderId? {
  if @repairing is some(file) { return file.id }
  now = Clock.monotonic()
  for id, broken in @broken {
    if broken.due <= now { return id }
  }

  none
}

// Takes one short step toward closing the files that have failed.
pub fn Archive.repair(edit self, now: Moment) {
  if @due_repair() is some(id) { @repair_step(id, now) }
}

// Tries to close all of them, however long that takes.
pub fn Archive.repair_all(edit self, now: Moment) {
  @repairing = none
  for id in @broken.keys() {
    @repair_step(id, now)
    while @repairing is not none { @repair_step(id, now) }
  }
}

fn Archive.repair_step(edit self, id: OrderId, now: Moment) {
  progress = @close_step(id, now) catch e {
    // A file that's missing may have been removed for good, which isn't news at each try.
    if e is not io.Error { reason: :missing, .. } {
      Log.line("the file of order {Int(id)} can't be closed yet: {e}")
    }

    @broken[id].due = Clock.monotonic() + repair_interval
    return
  }

  if progress is :finished { _ = @broken.swap_remove(id) }
}

// It's finished once the order's own file is closed. Fails if that isn't there, since it could be
// put back, and a restart would then resume it.
fn Archive.close_step(edit self, id: OrderId, now: Moment) -> Progress {
  if @repairing is none {
    file = @folder.open(file_name(id))
    is_its_own = history.first_order(file) is some(found)
      and found.id == id
      and (@broken[id].order is none or @broken[id].order == found)
    if not is_its_own {
      fail error.other("another file has its name, and is left alone")
    }

    if ends_closed(file) { return :finished }
  }

  file = @repairing.take() else Reopening.begin(@folder, id)
  match file.step(@folder, now) {
    :unfinished(rest) => {
      @repairing = rest
      return :unfinished
    }
    :reopened(found) => found.close(:write_failed, now)
    :closed => {}
    :foreign => fail error.other("someone else has changed it")
  }

  :finished
}

// Adds the orders that an earlier run left open. One whose file fails is ended, since a later start
// would otherwise bring back an order that nobody could see or cancel.
pub fn Archive.restore(edit self, edit state: Desk, now: Moment) {
  for number in ids_in(@folder) {
    id = OrderId(number)
    @restore_order(edit state, id, now) catch e { @abandon(edit state, id, e) }
  }

  state.expire(now)
}

fn Archive.restore_order(edit self, edit state: Desk, id: OrderId, now: Moment) {
  file = @folder.open(file_name(id)) catch io.Error { reason: :missing, .. } { return }
  if ends_closed(file) { return }
  found = Reopening.begin(@folder, id).finish(@folder, now) else return
  if found.has_met_its_error { return found.close(:error_seen, now) }
  Reopened { log, case, .. } = take found
  @files[id] = OpenFile { order: case.order, log }

  // allow(slow-guard): it compares the id with those of at most 256 orders.
  state.add(case)
}
