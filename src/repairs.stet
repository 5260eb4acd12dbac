// Closes the files of the orders that were ended because those files failed. Until a file says that
// it's closed, a restart would resume its order.
import error
import io
import ./case_files { ends_closed, file_name }
import ./history
import ./orders { Order, OrderId }
import ./reopening { Reopening }
import ./steps { Progress }

// A file that's put back has to be closed within a minute, which includes reading it.
const retry_interval = 30s

// `order` is none if a restart couldn't read it. `due` is when to try closing its file.
data Broken { order: Order?, due: MonotonicTime }

// One file is worked on at a time, and that's `current`.
pub type Repairs { broken: Map<OrderId, Broken> = Map(), current: Reopening? = none }

pub fn Repairs.new() -> Repairs { Repairs {} }

pub fn Repairs.add(edit self, id: OrderId, take order: Order?) {
  @broken[id] = Broken { order, due: Clock.monotonic() }
}

pub fn Repairs.has(self, id: OrderId) -> Bool { @broken.has(id) }

// Returns the order whose file `step` would work on now.
pub fn Repairs.due(self) -> OrderId? {
  if @current is some(file) { return file.id }
  now = Clock.monotonic()
  for id, broken in @broken {
    if broken.due <= now { return id }
  }

  none
}

// Takes one short step, if any is due.
pub fn Repairs.step(edit self, folder: io.Folder, now: Moment) {
  if @due() is some(id) { @work_on(id, folder, now) }
}

// Tries to close every file, however long that takes.
pub fn Repairs.try_all(edit self, folder: io.Folder, now: Moment) {
  @current = none
  for id in @broken.keys() {
    @work_on(id, folder, now)
    while @current is not none { @work_on(id, folder, now) }
  }
}

fn Repairs.work_on(edit self, id: OrderId, folder: io.Folder, now: Moment) {
  progress = @step_toward_closing(id, folder, now) catch e {
    // A file that's missing may have been removed for good, which isn't news at each try.
    if e is not io.Error { reason: :missing, .. } {
      Log.line("the file of order {Int(id)} can't be closed yet: {e}")
    }

    @broken[id].due = Clock.monotonic() + retry_interval
    return
  }

  if progress is :finished { _ = @broken.swap_remove(id) }
}

// It's finished once the order's own file is closed. Fails if that isn't there, since it could be
// put back, and a restart would then resume it.
fn Repairs.step_toward_closing(edit self, id: OrderId, folder: io.Folder, now: Moment) -> Progress {
  if @current is none {
    // Whose it is comes first, or another order's closed file would end the repair.
    file = folder.open(file_name(id))
    if not is_own_file(file, id, @broken[id].order) {
      fail error.other("another file has its name, and is left alone")
    }

    if ends_closed(file) { return :finished }
  }

  reopening = @current.take() else Reopening.begin(folder, id)
  match reopening.step(folder, now) {
    :unfinished(rest) => {
      @current = rest
      return :unfinished
    }
    :reopened(found) => found.close(:write_failed, now)
    :closed => {}
    :foreign => fail error.other("someone else has changed it")
  }

  :finished
}

// Another daemon's order can have the same id, so the whole order is compared if it's known. That's
// stricter than a Reopening's own test, which also has to serve a restart.
fn is_own_file(file: io.File, id: OrderId, known: Order?) -> Bool {
  history.first_order(file) is some(found) and found.id == id and (known is none or known == found)
}
