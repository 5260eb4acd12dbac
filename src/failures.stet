// Which of one order's requests have failed, and so which of its records are to be filed.
import ./orders { RequestId }
import ./records { Level }

// `swept` is when the errors that are over a window old were last removed.
pub type Failures {
  pub readonly window: Duration,
  pub readonly latest_errors: Map<RequestId, Moment> = Map(),
  swept: Moment? = none,
}

pub fn Failures.new(window: Duration) -> Failures { Failures { window } }

pub type Fate = file | hold(RequestId) | drop

pub fn Failures.fate(self, request: RequestId?, level: Level, now: Moment) -> Fate {
  if level.is_error() { return :file }
  id = request else return :drop
  if @latest_errors.get(id) is some(at) and now - at < @window { :file } else { :hold(id) }
}

pub fn Failures.note_error(edit self, request: RequestId, now: Moment) {
  @latest_errors[request] = now
}

// This only saves memory. It visits every request, so it does so once in a window.
pub fn Failures.sweep(edit self, now: Moment) {
  cutoff = now - @window
  if @swept is some(at) and at > cutoff { return }
  @latest_errors.retain((_, at) => at > cutoff)
  @swept = now
}
