import ./cases { Arrival }
import ./records { Level }
import ./samples { ending, masked, opened, order_for_failures, record, second, service }

// An order, a service that listens from second 1 until 3, and two records that were read late.
fn open_file() -> Text {
  var case = opened(Order { ..samples.order(), stop_after_error: true })
  expect case.start_listening(service(), second(1))
  for logged in [record(), record(level: :error)] {
    arrival = Arrival { at: second(8), service: service(), last_heard: second(3), record: logged }
    expect case.offer(arrival) == :added
  }

  case.next_batch()?.lines else panic("there are lines")
}

fn read_text(text: Str) -> History? {
  var reader = Reader()
  if reader.take_in(copy text.bytes) is :unfinished { expect reader.take_in(none) is :finished }
  reader.history
}

test "a file that's cut anywhere is read up to its last whole line" {
  whole = open_file()
  now = second(each(0, 9, 99))
  for size in 0..=whole.size {
    cut = whole[..size]
    found = read_text(cut)
    expect found?.size == cut.find_last('\n').map(at => at + 1)
    expect (found is some(history) and history.has_met_its_error(now)) == (size == whole.size)
  }
}

test "resuming ends an open span when its service was last heard" {
  var case = read_text(open_file() + `{"type":"rec`)?.resume(second(50)) else panic("it resumes")
  batch = case.next_batch() else panic("there's an ending")
  expect batch.offset == open_file().size

  history = read_text(open_file() + batch.lines) else panic("it's a case file")
  expect history.spans.map(span => (span.start.at, span.until, span.records))
    == [(second(1), second(3), 2)]
  expect history.spans[0].ended_by == :not_recorded
}

test "nothing after damage is trusted, except that the case was closed" {
  damaged = open_file().replace(`"listening"`, "\0\0")
  expect read_text(damaged) is some(open) and open.is_damaged and open.spans.is_empty()

  closed = Closed { at: second(4), why: :canceled }
  expect read_text(damaged + Entry.closed(closed).line() + "my notes\n")?.closed == closed
}

test "a file from before lines were counted resumes, however full it is" {
  start = Entry.order(samples.order()).line()
    + [
      `{"type":"listening","at":"2027-01-15T08:00:01.000Z","session":1,`
        + `"service":"labels","process":70,"user":33}`,
      `{"type":"not_listening","at":"2027-01-15T08:00:03.000Z","session":1,`
        + `"service":"labels","last_heard":"2027-01-15T08:00:02.000Z","why":"disconnected"}`,
      `{"type":"listening","at":"2027-01-15T08:00:04.000Z","session":2,`
        + `"service":"labels","process":70,"user":33}`,
    ].join("\n")
  history = read_text(start.pad_end(4096 - 2 * 256 - 1) + "\n") else panic("it's a case file")
  expect history.size == 4096 - 2 * 256
  expect history.spans.map(span => span.skipped) == [some(0), none]
  expect history.resume(second(50)) is not none
}

test "only a record that may have been held can follow the end of its span" {
  (holds, session, level) = (each(true, false), each(1, 2), each(Level.debug, :error))
  last_heard = each(none, some(second(2)))
  order = if holds { order_for_failures() } else { samples.order() }
  at = second(3)
  span = cases.listening_line(service(), second(1)) + Entry.not_listening(ending(at)).line()
  late =
    Entry.record(Captured(second(2), service(session), last_heard, level, masked(record()))).line()

  history = read_text(Entry.order(order).line() + span + span + late) else panic("it's a case file")
  is_sound = holds and session == 1 and level is :debug and last_heard is none
  expect history.is_damaged == not is_sound
  expect history.spans.map(found => found.records) == [0, if is_sound { 1 } else { 0 }]
  expect history.spans.all(found => found.until == at)
}

// `request` is JSON.
fn line_with(request: Str, level: Level = :error) -> Text {
  logged =
    records.parse(`{"customer":"acme","level":"` + level.name + `","request":` + request + "}")
  Entry.record(Captured(second(2), service(), none, level, masked(logged))).line()
}

fn begun() -> Text {
  Entry.order(order_for_failures()).line() + cases.listening_line(service(), second(1))
}

test "the last request is found wherever a chunk ends, and not after damage" {
  whole = begun()
    + line_with("1")
    + line_with("2")
    + line_with("null")
    + line_with("3", :debug)
    + each("", "damage\n" + line_with("4"), line_with("4").trim_end())
  for at in 0..=whole.size {
    var reader = Reader()
    for chunk in [whole[..at], whole[at..]] {
      expect reader.take_in(copy chunk.bytes) is :unfinished
    }

    expect reader.take_in(none) is :finished
    expect reader.history?.resume(second(9))?.closing.request_name == "2"
  }
}

test "a file that kept only 256 bytes for its closing line names its request if that fits" {
  (name_bytes, free, is_named) = each((172, 256, true), (173, 256, false), (173, 257, true))
  name = "x".repeat(name_bytes)
  ended = Entry.not_listening(ending(second(3))).line()
  start = begun() + line_with("1") + line_with("\"{name}\"") + ended
  file = start.trim_end().pad_end(4096 - free - 1) + "\n"

  case = read_text(file)?.resume(second(9)) else panic("it resumes")
  line = case.close(:write_failed, second(9)).closing else panic("it's the last batch")
  expect file.size + line.size <= 4096
  expect entries.parse(line) is some(:closed(closed))
    and closed.request == if is_named { name } else { none }
}
