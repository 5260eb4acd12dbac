// Which of one order's requests have failed, and so which of its records are to be filed.
import ./orders { RequestHash }
import ./records { Level }

// `swept` is when the errors that are over a window old were last removed.
pub type Failures {
  pub readonly window: Duration,
  pub readonly latest_errors: Map<RequestHash, Moment> = Map(),
  pub readonly stop: Stop? = none,
  swept: Moment? = none,
}

// An order that stops after an error files only that error's request, and ends at this time.
pub data Stop { request: RequestHash, at: Moment }

pub fn Failures.new(window: Duration) -> Failures { Failures { window } }

pub type Fate = file | hold(RequestHash) | drop

pub fn Failures.fate(self, request: RequestHash?, level: Level, now: Moment) -> Fate {
  claim if result is :file and not level.is_error() {
    any failed, at in @latest_errors { request == failed and now - at < @window }
  }

  claim if result is :file and @stop is some(stop) { request == stop.request }

  is_eligible = @stop is none or @stop?.request == request
  if level.is_error() {
    return if is_eligible { :file } else { :drop }
  }

  hash = request else return :drop
  has_failed = @latest_errors.get(hash) is some(at) and now - at < @window
  if is_eligible and has_failed { :file } else { :hold(hash) }
}

pub fn Failures.note_error(edit self, request: RequestHash, now: Moment, stops: Bool) {
  @latest_errors[request] = now
  if stops and @stop is none { @stop = Stop { request, at: now + @window } }
}

// An order that's waiting to stop waits no longer.
pub fn Failures.forget(edit self, now: Moment) {
  @latest_errors = Map()
  if edit @stop is some(stop) { stop.at = min(stop.at, now) }
}

// This only saves memory. It visits every request, so it does so once in a window.
pub fn Failures.sweep(edit self, now: Moment) {
  claim every request: RequestHash? {
    every level: Level {
      @fate(request, level, now) == (old self).fate(request, level, now)
    }
  }

  if @swept is some(at) and now - at < @window { return }
  @latest_errors.retain((_, at) => now - at < @window)
  @swept = now
}
