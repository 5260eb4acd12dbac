// Reads a case file back, to report on it or to carry on with it. The files are all the state that
// the daemon has for its orders.
import io
import streams
import system
import ./cases { Case }
import ./entries { Closed, Entry, Interruption, Listening, NotListening }
import ./orders { Order, SessionId }

// A time during which a service is known to have been listening. It's empty unless `until` is after
// its start.
pub data Span { start: Listening, until: Moment, records: Int = 0, ended_by: Interruption? = none }

// `size` is where the sound lines end. A crash may have left anything after that.
pub type History {
  pub readonly order: Order,
  pub readonly size: Size,
  pub readonly spans: List<Span> = [],
  pub readonly closed: Closed? = none,
  pub readonly is_damaged: Bool = false,
  unended: Map<SessionId, Int> = Map(),  // positions in `spans`
  has_error: Bool = false,
}
  claim every session, at in @unended {
    0 <= at < @spans.size and @spans[at].start.session == session
  }

// Returns none if the file doesn't begin with an order.
pub fn read(file: io.File) -> History? {
  var at: Size = 0
  read_chunks(() => file.next_at(edit at))
}

fn read_chunks(source: fn() -> List<u8>? fails io.Error) -> History? {
  var lines = streams.LineReader.new(system.no_limit)
  if not next_line(edit lines, source) { return none }
  some(:order(order)) = whole_entry(lines) else return none
  var history = History { order, size: lines.at }
  while history.closed is none and next_line(edit lines, source) {
    entry = whole_entry(lines)
    if not history.is_damaged and entry is some(next) and history.follow(next) {
      history.size = lines.at
    } else {
      history.is_damaged = true
    }

    // This counts even after damage, so that editing a finished file can't revive its order.
    if entry is some(:closed(closed)) { history.closed = closed }
  }

  history
}

fn next_line(edit lines: streams.LineReader, source: fn() -> List<u8>? fails io.Error) -> Bool {
  lines.next(() => source()) catch streams.LineTooLong(_) { panic("the lines have no limit") }
}

fn whole_entry(lines: streams.LineReader) -> Entry? {
  if lines.line_with_ending().ends_with("\n") { entries.parse(lines.line()) } else { none }
}

// Returns false if the entry can't come next.
fn History.follow(edit self, entry: Entry) -> Bool {
  // A span begins empty, and is only extended to a `last_heard` of its own session.
  claim every at, span in @spans {
    span.until == if at < old @spans.size { (old @spans)[at].until } else { span.start.at }
      or match entry {
        :record(record) => record.session == span.start.session and record.last_heard == span.until
        :not_listening(ending) =>
          ending.session == span.start.session and ending.last_heard == span.until
        else => false
      }
  }

  match entry {
    :order(_) => return false
    :listening(start) => {
      if @unended.has(start.session) { return false }
      @unended[start.session] = @spans.size
      @spans.push(Span { start, until: start.at })
    }
    :record(record) => {
      edit span = @spans[@unended.get(record.session) else return false]
      if record.last_heard is some(heard) { span.until = heard }
      span.records += 1
      if record.level.is_error() { @has_error = true }
    }
    :not_listening(ending) => {
      at = @unended.swap_remove(ending.session) else return false
      @spans[at].until = ending.last_heard
      @spans[at].ended_by = ending.why
    }
    :closed(_) => {}
  }

  true
}

// Whether the file has the error that its order was to stop at.
pub fn History.has_met_its_error(self) -> Bool { @order.stop_after_error and @has_error }

// Returns the case that carries on from the sound lines. Each span that was left open is ended at
// its last `last_heard`, since nothing shows that the service listened any longer.
pub fn History.resume(self, now: Moment) -> Case? {
  claim if result is some(case) { case.listeners.is_empty() }
  claim before Case.stop_listening(_, ending) {
    @unended.get(ending.session) is some(at) and ending.last_heard == @spans[at].until
  }

  listeners = Map.of_pairs(@unended.map((session, at) => (session, @spans[at].until)))
  var case = try Case.resume(@order, @size, listeners)
  for session, at in @unended {
    Span { start, until, .. } = @spans[at]
    case.stop_listening(NotListening {
      at: now,
      session,
      service: start.service,
      last_heard: until,
      why: :not_recorded,
    })
  }

  case
}
