// The format of a case file, which has one JSON entry on each line.
import json { Json }
import time
import ./orders { Order, Service, ServiceName, SessionId }
import ./privacy { Masked }
import ./records { Level }

// The order comes first. Each record lies between its session's `listening` and `not_listening`,
// except that one that was held may come later.
pub type Entry =
  | order(Order)
  | listening(Listening)
  | record(Captured)
  | not_listening(NotListening)
  | closed(Closed)

pub Entry is Json {
  tag = :member("type")
  is_saved = true
}

pub data Listening { at: Moment, session: SessionId, service: ServiceName, process: Int, user: Int }

// `last_heard` is as in a NotListening, which a crash may keep from being written. To save room,
// it's only given if it's later than the file says already. An error has `lost_until` if records
// that may have been its request's were pushed out of memory, the last of them read at that time.
pub type Captured {
  pub readonly at: Moment,
  pub readonly session: SessionId,
  service: ServiceName,
  pub readonly last_heard: Moment?,
  pub readonly lost_until: Moment?,
  pub readonly level: Level,
  record: json.RawJson,
}

pub Captured is Json

pub fn Captured.new(
  at: Moment,
  service: Service,
  last_heard: Moment?,
  level: Level,
  record: Masked,
  lost_until: Moment? = none,
) -> Captured {
  Service { session, name, .. } = service
  Captured { at, session, service: name, last_heard, lost_until, level, record: record.json() }
}

pub fn Captured.record_bytes(self) -> Size { @record.text().size }

// Returns the name of an error's request, as its file spells it. That's read from the masked
// record, since the name that the service sent may have a secret in it.
pub fn Captured.masked_request_name(self, order: Order) -> Text? {
  claim if result is not none {
    order.failed_requests is not none and @level is :error | :fatal
  }

  path = try order.failed_requests
  if not @level.is_error() { return none }

  // Only an edit to a file can leave a record that isn't one.
  record = records.parse(@record.text()) catch _ { return none }
  copy try record.body.first_id_at(path)
}

// `at` is when the daemon noticed. The service is only known to have listened until `last_heard`.
// If that isn't after its `listening`, it isn't known to have listened for any length of time.
// `skipped` counts the lines that it couldn't pass on, and isn't known if `why` is `not_recorded`.
pub data NotListening {
  at: Moment,
  session: SessionId,
  service: ServiceName,
  last_heard: Moment,
  why: Interruption,
  skipped: Size = 0,
}

pub NotListening is Json { omits_defaults = true }

pub type Interruption =
  | order_ended
  | disconnected
  | unresponsive
  | bad_message
  | daemon_stopped
  | date_changed
  | not_recorded  // The daemon or its disk failed, so later records may have been lost.

// `request` is the masked name of the last failed request in the file, if the order collects those.
pub data Closed { at: Moment, why: Outcome, request: Text? = none }

pub type Outcome = expired | size_limit | error_seen | canceled | write_failed

// The longest that the line of a `not_listening` can be, or of a `closed` with no request.
pub const max_ending_bytes = 256

// A closing line with the longest outcome, and no request.
const bare_closing_bytes = 71

// The room to set aside for a closing line that names this request, however the order ends.
pub fn closing_bytes(request: Text?) -> Size {
  max(bare_closing_bytes + request_member(request).size, max_ending_bytes)
}

// The endings are spelled out, since nothing can be proved of the length of what `encode` writes.
// Their times are in whole milliseconds, as the daemon's are, which leaves room for any count.
pub fn Entry.line(self) -> Text {
  claim if self is :not_listening(_) { result.size <= max_ending_bytes }
  claim if self is :closed(closed) { result.size <= closing_bytes(closed.request) }

  match self {
    :not_listening(NotListening { at, session, service, last_heard, why, skipped }) =>
      "\{\"type\":\"not_listening\",\"at\":\"{time.format_ms(at)}\",\"session\":{Int(session)},"
        + "\"service\":\"{service}\",\"last_heard\":\"{time.format_ms(last_heard)}\","
        + "\"why\":\"{why.name}\"{skipped_member(skipped)}}\n"
    :closed(Closed { at, why, request }) => "\{\"type\":\"closed\",\"at\":\"{time.format_ms(at)}\","
      + "\"why\":\"{why.name}\"{request_member(request)}}\n"
    :order(_) | :listening(_) | :record(_) => json.encode(self) + "\n"
  }
}

fn skipped_member(skipped: Size) -> Text {
  claim result.size <= 28

  prove decimal(skipped).size <= 17 by { unfold decimal(skipped) 17 }
  if skipped == 0 { "" } else { ",\"skipped\":{skipped}" }
}

fn request_member(request: Text?) -> Text {
  if request is some(name) { ",\"request\":{json.quote(name)}" } else { "" }
}

pub fn parse(line: [u8]) -> Entry? { json.try_decode<Entry>(try line.utf8()) }
