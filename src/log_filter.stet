// Turns a service's log into messages for the daemon: the records that its rules ask for, and
// counts of the lines that had to be skipped.
import error
import json
import streams
import ./messages { Logged, Skipped, line_of }
import ./records
import ./rules { Rule }

const report_interval = 1m

pub type LogFilter { lines: streams.LineReader, bad_lines: BadLines }

pub fn LogFilter.new() -> LogFilter {
  LogFilter {
    lines: streams.LineReader.new(messages.max_line_bytes),
    bad_lines: BadLines { next_report: Clock.monotonic() },
  }
}

// Returns the messages for the lines that this chunk completes. No count is held over to the next
// call, so none can come after a later pong.
pub fn LogFilter.messages_for(
  edit self,
  take chunk: List<u8>,
  is_last: Bool,
  wanted: [Rule],
) -> Text {
  var outgoing = Outgoing {}
  while @next_line(edit chunk, is_last, wanted) is some(fate) {
    match fate {
      :sent(message) => outgoing.add_record(message)
      :skipped => outgoing.skipped += 1
      :ignored => {}
    }
  }

  outgoing.add_count()
  take outgoing.text
}

// A line is skipped if it can't be sent, and may have been wanted.
type Fate = sent(Text) | skipped | ignored

// Returns none if the chunk has no more lines.
fn LogFilter.next_line(edit self, edit chunk: List<u8>, is_last: Bool, wanted: [Rule]) -> Fate? {
  {
    if not @lines.next_from_buffer(edit chunk, is_last) { return none }
    fate_of(@lines.line(), wanted)
  } catch e {
    @bad_lines.total += 1
    if @bad_lines.unreported is none { @bad_lines.unreported = "{@lines.number}: {e}" }
    may_be_wanted =
      not wanted.is_empty() and (e is streams.LineTooLong(_) or not is_nobodys(@lines.line()))
    if may_be_wanted { :skipped } else { :ignored }
  }
}

// Fails if the daemon would refuse the line.
fn fate_of(line: [u8], wanted: [Rule]) -> Fate {
  if wanted.is_empty() { return :ignored }
  record = records.parse(line)
  if not wanted.any(rule => rule.matches(record)) { return :ignored }
  message = line_of(:record(Logged { record: record.body.json() }))
  if message.size > messages.max_line_bytes { fail error.other("the line is too long") }
  :sent(message)
}

// Whether the line is blank, or is a sound JSON object with no customer.
fn is_nobodys(line: [u8]) -> Bool {
  doc = json.parse(line) catch _ { return line.trim().is_empty() }
  doc.root().as_object() is not none and doc.root().get("customer") is none
}

// `skipped` counts the lines that have been skipped since the last message in `text`.
type Outgoing { text: Text = "", skipped: Int = 0 }

fn Outgoing.add_record(edit self, message: Str) {
  @add_count()
  @text.add(message)
}

// A chunk has fewer lines than one message may count.
fn Outgoing.add_count(edit self) {
  if @skipped > 0 { @text.add(line_of(:skipped(Skipped { lines: @skipped }))) }
  @skipped = 0
}

// What standard error is told of the lines that aren't records. Unlike the daemon's count, `total`
// includes those that nobody can have wanted. `unreported` describes the first since the last
// report.
type BadLines { total: Int = 0, unreported: LogLine? = none, next_report: MonotonicTime }

pub fn LogFilter.report_if_due(edit self) {
  if Clock.monotonic() >= @bad_lines.next_report { @report() }
}

pub fn LogFilter.report(edit self) {
  example = @bad_lines.unreported.take() else return
  Log.line("skipping lines that aren't records, such as {example} ({@bad_lines.total} so far)")
  @bad_lines.next_report = Clock.monotonic() + report_interval
}
