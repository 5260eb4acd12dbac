// Reads a case file back, to report on it or to carry on with it. The files are all the state that
// the daemon has for its orders.
import io
import streams
import system
import ./cases { Case, Listener }
import ./entries { Captured, Closed, Entry, Interruption, Listening, NotListening }
import ./orders { Order, SessionId }
import ./steps { Progress, step_bytes }

// A time during which a service is known to have been listening. It's empty unless `until` is after
// its start. `skipped` is only known once an ending has recorded it.
pub data Span {
  start: Listening,
  until: Moment,
  records: Int = 0,
  skipped: Size? = none,
  ended_by: Interruption? = none,
}

// `size` is where the sound lines end. A crash may have left anything after that.
pub type History {
  pub readonly order: Order,
  pub readonly size: Size,
  pub readonly spans: List<Span> = [],
  pub readonly closed: Closed? = none,
  pub readonly is_damaged: Bool = false,
  pub readonly errors_cut_short: Int = 0,
  unended: Map<SessionId, Int> = Map(),  // positions in `spans`
  latest: Map<SessionId, Int> = Map(),   // the same, with those that have ended
  first_error: Moment? = none,
  request_name: Text? = none,  // from the last error that has one, apart from `new_errors`
  new_errors: List<Captured> = [],
}
  claim every session, at in @unended {
    0 <= at < @spans.size and @spans[at].start.session == session
  }
  claim every session, at in @latest {
    0 <= at < @spans.size and @spans[at].start.session == session
  }

// Returns none if the file doesn't begin with an order.
pub fn read(file: io.File) -> History? {
  var reader = Reader()
  while reader.step(file) is :unfinished {}
  take reader.history
}

// Returns the order that a file begins with, if it does. No order's line is as long as a step.
pub fn first_order(file: io.File) -> Order? {
  var lines = streams.LineReader.new_fail_fast(step_bytes)
  if not file.next_line(edit lines) { return none }
  if entries.parse(lines.line()) is some(:order(order)) { order } else { none }
}

// Reads a file a step at a time. `history` stays none if the file doesn't begin with an order.
// `lines_end` is where the last whole line ends, sound or not.
pub type Reader {
  pub readonly history: History? = none,
  pub readonly lines_end: Size = 0,
  lines: streams.LineReader,
  at: Size = 0,
}

pub fn Reader.new() -> Reader { Reader { lines: streams.LineReader.new(system.no_limit) } }

pub fn Reader.step(edit self, file: io.File) -> Progress {
  start = @at
  while @at - start < step_bytes {
    if @take_in(file.next_at(edit @at)) is :finished { return :finished }
  }

  :unfinished
}

// `chunk` is none at the end of the file.
fn Reader.take_in(edit self, take chunk: List<u8>?) -> Progress {
  is_last = chunk is none
  var bytes: List<u8> = chunk else []
  while @lines.next_from_buffer(edit bytes, is_last) catch _ { panic("the lines have no limit") } {
    is_whole = @lines.line_with_ending().ends_with("\n")
    if is_whole { @lines_end = @lines.at }
    entry = if is_whole { entries.parse(@lines.line()) } else { none }
    if edit @history is some(history) {
      history.add_line(entry, @lines.at)
      if history.closed is not none { return :finished }
    } else {
      some(:order(order)) = entry else return :finished
      @history = History { order, size: @lines.at }
    }
  }

  if edit @history is some(history) { history.find_request_name() }
  if is_last { :finished } else { :unfinished }
}

// Finding a request means parsing its record, so each chunk's errors are tried from the last.
fn History.find_request_name(edit self) {
  while @new_errors.pop() is some(error) {
    @request_name = error.masked_request_name(@order) else continue
    @new_errors.clear()
  }
}

// `entry` is none if the line that ends at `end` isn't one.
fn History.add_line(edit self, entry: Entry?, end: Size) {
  if not @is_damaged and entry is some(next) and @follow(next) {
    @size = end
  } else {
    @is_damaged = true
  }

  // This counts even after damage, so that editing a finished file can't revive its order.
  if entry is some(:closed(closed)) { @closed = closed }
}

// Returns false if the entry can't come next.
fn History.follow(edit self, entry: Entry) -> Bool {
  // A span begins empty, and is only extended to a `last_heard` of its own session.
  claim every at, span in @spans {
    span.until == if at < old @spans.size { (old @spans)[at].until } else { span.start.at }
      or match entry {
        :record(record) => record.session == span.start.session and record.last_heard == span.until
        :not_listening(ending) =>
          ending.session == span.start.session and ending.last_heard == span.until
        else => false
      }
  }

  match entry {
    :order(_) => return false
    :listening(start) => {
      if @unended.has(start.session) { return false }
      @unended[start.session] = @spans.size
      @latest[start.session] = @spans.size
      @spans.push(Span { start, until: start.at })
    }
    :record(record) => {
      if not (@unended.has(record.session) or @may_have_held(record)) { return false }

      // A restart numbers the sessions anew, but it also forgets what's held.
      edit span = @spans[@latest.get(record.session) else return false]
      if record.last_heard is some(heard) { span.until = heard }
      span.records += 1
      if record.lost_until is not none { @errors_cut_short += 1 }
      if record.level.is_error() and @first_error is none { @first_error = record.at }
      if record.level.is_error() and @order.failed_requests is not none { @new_errors.push(record) }
    }
    :not_listening(ending) => {
      at = @unended.swap_remove(ending.session) else return false
      @spans[at].until = ending.last_heard
      @spans[at].ended_by = ending.why
      if ending.why is not :not_recorded { @spans[at].skipped = ending.skipped }
    }
    :closed(_) => {}
  }

  true
}

fn History.may_have_held(self, record: Captured) -> Bool {
  @order.failed_requests is not none and not record.level.is_error() and record.last_heard is none
}

// Whether a restart at `now` ends the order for the error that it was to stop at. It doesn't if the
// order expired while it was waiting to stop.
pub fn History.has_met_its_error(self, now: Moment) -> Bool {
  stop = @first_error.map(at => min(at + @order.window(), now))
  @order.stop_after_error and @order.has_stopped(stop, now)
}

// Returns the case that carries on from the sound lines. Each span that was left open is ended at
// its last `last_heard`, since nothing shows that the service listened any longer.
pub fn History.resume(self, now: Moment) -> Case? {
  claim if result is some(case) { case.listeners.is_empty() }
  claim before Case.stop_listening(_, ending) {
    @unended.get(ending.session) is some(at) and ending.last_heard == @spans[at].until
  }

  listeners =
    Map.of_pairs(@unended.map((session, at) => (session, Listener { noted: @spans[at].until })))
  var case = try Case.resume(@order, @size, listeners)
  sessions = @unended.keys()
  for done, session in sessions {
    // Only the spans that this hasn't reached are still open.
    invariant every left, _ in case.listeners { sessions[done..].has(left) }

    Span { start, until, .. } = @spans[@unended[session]]
    case.stop_listening(NotListening {
      at: now,
      session,
      service: start.service,
      last_heard: until,
      why: :not_recorded,
    })
  }

  if @request_name is some(name) { case.recall(name) }
  case
}
