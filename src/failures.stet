// Which of one order's requests have failed, and so which of its records are to be filed.
import ./orders { RequestId }
import ./records { Level }

// `swept` is when the errors that are over a window old were last removed.
pub type Failures {
  pub readonly window: Duration,
  pub readonly latest_errors: Map<RequestId, Moment> = Map(),
  pub readonly stop: Stop? = none,
  swept: Moment? = none,
}

// An order that stops after an error files only that error's request, and ends at this time.
pub data Stop { request: RequestId, at: Moment }

pub fn Failures.new(window: Duration) -> Failures { Failures { window } }

pub type Fate = file | hold(RequestId) | drop

pub fn Failures.fate(self, request: RequestId?, level: Level, now: Moment) -> Fate {
  claim if result is :file and not level.is_error() {
    any failed, at in @latest_errors { request == failed and now - at < @window }
  }

  claim if result is :file and @stop is some(stop) { request == stop.request }

  is_eligible = @stop is none or @stop?.request == request
  if level.is_error() {
    return if is_eligible { :file } else { :drop }
  }

  id = request else return :drop
  has_failed = @latest_errors.get(id) is some(at) and now - at < @window
  if is_eligible and has_failed { :file } else { :hold(id) }
}

pub fn Failures.note_error(edit self, request: RequestId, now: Moment, stops: Bool) {
  @latest_errors[request] = now
  if stops and @stop is none { @stop = Stop { request, at: now + @window } }
}

// An order that's waiting to stop waits no longer.
pub fn Failures.forget(edit self, now: Moment) {
  @latest_errors = Map()
  if edit @stop is some(stop) { stop.at = min(stop.at, now) }
}

// This only saves memory. It visits every request, so it does so once in a window.
pub fn Failures.sweep(edit self, now: Moment) {
  claim every request: RequestId? {
    every level: Level {
      @fate(request, level, now) == (old self).fate(request, level, now)
    }
  }

  if @swept is some(at) and now - at < @window { return }
  @latest_errors.retain((_, at) => now - at < @window)
  @swept = now
}
