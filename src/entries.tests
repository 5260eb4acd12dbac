import ./samples { masked, record, second, service }

test "an ending fits the room that's set aside for it" (at: Moment, last_heard: Moment) {
  why = each(Interruption.all)
  session = SessionId(Int.min_value())
  ending = NotListening {
    at,
    session,
    service: "a".repeat(64),
    last_heard,
    why,
    skipped: each(0, 1 << 56),
  }

  expect Entry.not_listening(ending).line().size <= max_ending_bytes
  expect Entry.closed(Closed { at, why: each(Outcome.all) }).line().size <= max_ending_bytes
}

test "a closing line fits the room for its request, which is no more than it needs" (name: Text) {
  request = name + each("", "x".repeat(172), "\"".repeat(100))
  sizes = Outcome.all.map(why => Entry.closed(Closed { at: second(9), why, request }).line().size)
  expect closing_bytes(request) == max(sizes.max() else 0, 256)
}

// The system's clock never leaves the years 0 to 9999. A time outside them is written as the
// nearest.
fn is_in_range(at: Moment) -> Bool { time.parse(time.format(at)) == at }

fn in_ms(at: Moment) -> Moment { Moment.from_ms(at.ms()) }

test "an ending is written as the encoder would write it" (ending: NotListening, closed: Closed) {
  (entry, rounded) = each(
    (
      Entry.not_listening(ending),
      Entry.not_listening(NotListening {
        ..ending,
        at: in_ms(ending.at),
        last_heard: in_ms(ending.last_heard),
      }),
    ),
    (:closed(closed), :closed(Closed { ..closed, at: in_ms(closed.at) })),
  )
  expect parse(entry.line()) is not none
  if [ending.at, ending.last_heard, closed.at].all(is_in_range) {
    expect entry.line() == json.encode(rounded) + "\n"
  }
}

test "an order reads back from one line" (order: Order) {
  line = Entry.order(order).line()
  expect line.count("\n") == 1
  expect parse(line) is some(:order(found)) and found == order
}

test "a record's line says when it came, and from where" {
  expect Entry.record(Captured(second(5), service(), none, :debug, masked(record()))).line()
    == `{"type":"record","at":"2027-01-15T08:00:05.000Z","session":1,"service":"labels",`
      + `"level":"debug","record":`
      + `{"customer":"acme","level":"debug","message":"hello","phone":"[masked]"}}`
      + "\n"
}
