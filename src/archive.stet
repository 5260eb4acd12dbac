// Keeps the case files on the disk, and brings their orders back after a restart.
import error
import file_details
import io
import ./cases { Batch }
import ./desk { Desk }
import ./entries { Outcome, max_ending_bytes }
import ./history
import ./offcuts { Offcut }
import ./orders { Order, OrderId }
import ./steps { Progress }

// Holds the latest id, so that none is used again once its file has been moved away.
const counter_name = ".last-order"

// A file that's put back has to be closed within a minute, which includes reading it.
const repair_interval = 30s

type OpenFile { order: Order, log: io.Appender }

// `order` is none if a restart couldn't read it. `due` is when to try closing its file.
data Broken { order: Order?, due: MonotonicTime }

// `broken` has the orders that were ended because their files failed, until their own files say so.
// `repairing` is the one that's being read for that.
pub type Archive {
  folder: io.Folder,
  readers: Int?,
  last_id: Int,
  files: Map<OrderId, OpenFile> = Map(),
  broken: Map<OrderId, Broken> = Map(),
  repairing: Reading? = none,
}

pub fn file_name(id: OrderId) -> Text { "{Int(id)}.jsonl" }

fn ids_in(folder: io.Folder) -> List<Int> {
  folder.list_names("")
    .filter_map(name => {
      id = try (try name.strip_suffix(".jsonl")).to_int()
      if name == file_name(OrderId(id)) { id } else { none }
    })
    .sorted()
}

// Only this user may read the files, and the group `readers` if there is one.
pub fn Archive.open(path: Path, readers: Int?) -> Archive {
  folder = io.Folder.open_or_create(path)
  file_details.set_metadata(
    folder,
    mode: if readers is none { 0o700 } else { 0o750 },
    group: readers,
  )
  counter = folder.read_text(counter_name) catch io.Error { reason: :missing, .. } { "0" }
  counted = counter.trim().to_int() else fail error.other("cases/.last-order isn't a number")
  last_id = max(counted, ids_in(folder).last() else 0)
  Archive { folder, readers, last_id }
}

pub fn Archive.next_id(self) -> OrderId { OrderId(@last_id + 1) }

// Makes the file for `next_id`. Once this returns, the order outlasts a power failure.
pub fn Archive.create(edit self, order: Order, first: Batch) {
  require first.id == @next_id()

  @last_id += 1
  @folder.save(counter_name, "{@last_id}\n")
  name = file_name(first.id)
  file = @folder.create_new(name, replacing: none, mode: 0o600)
  {
    if @readers is some(group) { file_details.set_metadata(file, mode: 0o640, group: group) }
    var log = @folder.open_appender(name, wait: 0s)
    append(edit log, first)
    log.sync()
    @files[first.id] = OpenFile { order, log }
  } catch e {
    @folder.remove(name) catch _ { @broken[first.id] = Broken { order, due: Clock.monotonic() } }
    fail e
  }
}

fn append(edit log: io.Appender, batch: Batch) {
  require log.size == batch.offset
  claim log.size <= batch.offset + batch.lines.size + (batch.closing?.size else 0)

  log.add(batch.lines)
  if batch.closing is some(line) {
    // A restart takes a closing line to mean that all before it is sound.
    log.sync()
    log.add(line)
    log.sync()
  }
}

// Writes what the desk has gathered. That outlasts a kill, but not a power failure until `sync`.
pub fn Archive.write(edit self, edit state: Desk) {
  for batch in state.next_batches() {
    edit file = @files.get(batch.id) else panic("each open order has a file")
    append(edit file.log, batch) catch e { @abandon(edit state, batch.id, e) }
    if batch.closing is not none { _ = @files.swap_remove(batch.id) }
  }
}

pub fn Archive.sync(edit self, edit state: Desk) {
  var failures = List<(OrderId, io.Error)>()
  for id, edit file in @files {
    if file.log.synced_size < file.log.size {
      file.log.sync() catch e { failures.push((id, e)) }
    }
  }

  for (id, e) in failures { @abandon(edit state, id, e) }
}

// Detail that can't be kept is switched off.
fn Archive.abandon(edit self, edit state: Desk, id: OrderId, cause: io.Error) {
  Log.line("order {Int(id)} is ended, since its file can't be written: {cause}")
  _ = state.remove(id)
  @broken[id] = Broken { order: @files.swap_remove(id)?.order, due: Clock.monotonic() }
}

pub fn Archive.is_broken(self, id: OrderId) -> Bool { @broken.has(id) }

// Returns the order whose file `repair` would work on now.
pub fn Archive.due_repair(self) -> OrderId? {
  if @repairing is some(reading) { return reading.id }
  now = Clock.monotonic()
  for id, broken in @broken {
    if broken.due <= now { return id }
  }

  none
}

// Takes one short step toward closing the files that have failed.
pub fn Archive.repair(edit self, now: Moment) {
  if @due_repair() is some(id) { @repair_step(id, now) }
}

// Tries to close all of them, however long that takes.
pub fn Archive.repair_all(edit self, now: Moment) {
  @repairing = none
  for id in @broken.keys() {
    @repair_step(id, now)
    while @repairing is not none { @repair_step(id, now) }
  }
}

fn Archive.repair_step(edit self, id: OrderId, now: Moment) {
  progress = @close_step(id, now) catch e {
    // A file that's missing may have been removed for good, which isn't news at each try.
    if e is not io.Error { reason: :missing, .. } {
      Log.line("the file of order {Int(id)} can't be closed yet: {e}")
    }

    @broken[id].due = Clock.monotonic() + repair_interval
    return
  }

  if progress is :finished { _ = @broken.swap_remove(id) }
}

// It's finished once the order's own file is closed. Fails if that isn't there, since it could be
// put back, and a restart would then resume it.
fn Archive.close_step(edit self, id: OrderId, now: Moment) -> Progress {
  if @repairing is none {
    file = @folder.open(file_name(id))
    is_its_own = history.first_order(file) is some(found)
      and found.id == id
      and (@broken[id].order is none or @broken[id].order == found)
    if not is_its_own {
      fail error.other("another file has its name, and is left alone")
    }

    if ends_closed(file) { return :finished }
  }

  var reading = @repairing.take() else @start_reading(id)
  if reading.step(@folder, now) is :unfinished {
    @repairing = reading
    return :unfinished
  }

  if reading.reader.history?.closed is not none { return :finished }
  found = reading.reopen(now) else fail error.other("someone else has changed it")
  found.close(:write_failed, now)
  :finished
}

// Adds the orders that an earlier run left open. One whose file fails is ended, since a later start
// would otherwise bring back an order that nobody could see or cancel.
pub fn Archive.restore(edit self, edit state: Desk, now: Moment) {
  for number in ids_in(@folder) {
    id = OrderId(number)
    @restore_order(edit state, id, now) catch e { @abandon(edit state, id, e) }
  }

  state.expire(now)
}

fn Archive.restore_order(edit self, edit state: Desk, id: OrderId, now: Moment) {
  file = @folder.open(file_name(id)) catch io.Error { reason: :missing, .. } { return }
  if ends_closed(file) { return }
  var reading = @start_reading(id)
  while reading.step(@folder, now) is :unfinished {}
  found = reading.reopen(now) else return
  if found.has_met_its_error { return found.close(:error_seen, now) }
  Reopened { log, case, .. } = take found
  @files[id] = OpenFile { order: case.order, log }

  // allow(slow-guard): it compares the id with those of at most 256 orders.
  state.add(case)
}

type Reopened { log: io.Appender, case: cases.Case, has_met_its_error: Bool }

fn Reopened.close(take self, why: Outcome, now: Moment) { append(edit @log, @case.close(why, now)) }

// A file that's being read back, so that more can be added to it. Once it has been read, `case`
// carries on from its sound lines, and `offcut` copies the rest if that has a whole line in it.
type Reading {
  id: OrderId,
  log: io.Appender,
  reader: history.Reader,
  case: cases.Case? = none,
  offcut: Offcut? = none,
}

fn Archive.start_reading(self, id: OrderId) -> Reading {
  Reading { id, log: @folder.open_appender(file_name(id), wait: 0s), reader: history.Reader() }
}

// It's finished once the file is ready for `reopen`.
fn Reading.step(edit self, folder: io.Folder, now: Moment) -> Progress {
  if edit @offcut is some(offcut) { return offcut.step(folder, @log.file) }
  if @reader.step(@log.file) is :unfinished { return :unfinished }
  @case = @resume(now)
  if @case is not none and @reader.history is some(past) and past.size < @reader.lines_end {
    if @reader.lines_end > @log.size { fail @log.file.error(:changed) }
    @offcut = Offcut.begin(folder, file_name(@id), past.size, @log.size)
  }

  if @offcut is none { :finished } else { :unfinished }
}

// Returns none if the file is closed, or isn't one that the daemon could have written.
fn Reading.resume(self, now: Moment) -> cases.Case? {
  name = file_name(@id)
  past = @reader.history else return leave_alone(name)
  if past.closed is not none { return none }
  if past.order.id != @id { return leave_alone(name) }
  past.resume(now) else leave_alone(name)
}

// Cuts off what follows the sound lines. Returns none if there's no case to carry on with.
fn Reading.reopen(take self, now: Moment) -> Reopened? {
  name = file_name(@id)
  past = try @reader.history
  case = try take @case

  // The cut fails if someone else has changed the file's size while it was being read.
  if past.size != @log.size {
    Log.line("{name}: cutting off a damaged end of {@log.size - past.size} bytes")
    @log.cut_to(past.size)

    // Otherwise a power failure could mix the old end with the lines that replace it.
    @log.sync()
  }

  Reopened { log: take @log, case, has_met_its_error: past.has_met_its_error(now) }
}

fn leave_alone(name: Str) -> cases.Case? {
  Log.line("{name} isn't that order's case file, so it's left alone")
  none
}

// This saves reading every finished file at each start. A closing line with a long request takes
// more than one try.
fn ends_closed(file: io.File) -> Bool {
  size = file.size()
  var wanted = max_ending_bytes
  loop {
    start = max(size - wanted, 0)
    tail = file.read_exact(start, size - start) else fail file.error(:changed)
    if tail.trim_end().cut_last('\n').1 is some(line) {
      return entries.parse(line) is some(:closed(_))
    }

    if start == 0 { return false }
    wanted *= 2
  }
}
