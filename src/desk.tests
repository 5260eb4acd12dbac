import ./orders { Order }
import ./samples { record, second, service }

const first = SessionId(1)

fn Desk.place(edit self, order: Order) { @add(samples.opened(order)) }

fn Desk.instruct(edit self, id: SessionId) -> Instructions {
  @next_instructions(id) else panic("the instructions have changed")
}

fn Desk.written(edit self) -> Text {
  @next_batches().map(batch => batch.lines + (batch.closing else "")).join("")
}

test "ending a broad order leaves the narrow one that it covered" {
  narrow = Rule { customer: "acme", conditions: Map.of_pairs([("route", "/labels")]) }
  var desk = Desk.new()
  desk.place(samples.order())
  desk.place(Order { ..samples.order(), id: OrderId(2), rule: narrow })
  desk.connect(service(), second(1))
  expect desk.instruct(first).rules == [samples.order().rule]
  expect desk.next_instructions(first) is none

  expect desk.end(OrderId(1), each(Outcome.all), second(2))
  expect desk.instruct(first).rules == [narrow]
  desk.expire(second(59))
  expect desk.next_instructions(first) is none
  desk.expire(second(60))
  expect desk.instruct(first).rules == []
}

test "confirming older instructions isn't listening to a newer order" {
  var desk = Desk.new()
  desk.connect(service(), second(1))
  older = desk.instruct(first).revision
  desk.place(samples.order())
  expect desk.confirm(first, older + 1, second(2)) fails UnsentRevision {}
  newer = desk.instruct(first).revision
  desk.confirm(first, older, second(2))
  expect not desk.written().contains("listening")

  for _ in 0..2 { desk.confirm(first, newer, second(3)) }
  expect desk.written().count("listening") == 1
}

test "an error ends only the order that asked for that, and goes in both files" {
  var desk = Desk.new()
  desk.place(Order { ..samples.order(), stop_after_error: true })
  desk.place(Order { ..samples.order(), id: OrderId(2) })
  desk.connect(service(), second(1))
  desk.confirm(first, desk.instruct(first).revision, second(1))
  desk.route(first, record("bolt", :error), second(2))
  expect desk.open.size == 2

  desk.route(first, record("acme", each(:error, :fatal), "no such zone"), second(3))
  expect desk.open.map(open => open.case.order.id) == [OrderId(2)]
  written = desk.written()
  expect written.count("no such zone") == 2 and written.count("error_seen") == 1
}

test "a service that keeps reconnecting fills the file, and doesn't overflow it" {
  var desk = Desk.new()
  desk.place(samples.order())
  for number in 0..50 {
    id = SessionId(number)
    desk.connect(service(number), second(1))
    desk.confirm(id, desk.instruct(id).revision, second(1))
    desk.disconnect(id, :disconnected, second(1))
  }

  written = desk.written()
  expect written.size <= 4096 and written.ends_with("\"size_limit\"}\n")
}

// The order expires at second 60, and has a window of 10 seconds.
fn waiting_since(error: u16) -> Desk {
  var desk = Desk.new()
  desk.place(Order {
    ..samples.order(),
    stop_after_error: true,
    failed_requests: "message",
    window_seconds: 10,
  })

  desk.connect(service(), second(1))
  desk.confirm(first, desk.instruct(first).revision, second(1))
  desk.route(first, record(level: :error), second(error))
  desk
}

test "a wait to stop and expiry go by which came first, however late that's noticed" {
  (error, why) = each((u16(49), "error_seen"), (50, "expired"), (51, "expired"))
  var desk = waiting_since(error)
  desk.route(first, record(level: :error), second(55))
  desk.expire(second(59) - 1ms)
  expect desk.open.size == 1
  desk.expire(second(each(min(error + 10, 60), 99)))
  expect desk.open.is_empty() and desk.written().contains(why)
}
