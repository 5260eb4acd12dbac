import ./samples { record, second, service }

fn opened(order: Order) -> Case { Case.open(order) else panic("the order is small") }

fn ending(session: Int) -> NotListening {
  at = second(9)
  NotListening {
    at,
    session: SessionId(session),
    service: "labels",
    last_heard: at,
    why: :order_ended,
  }
}

test "only a listening service's matching records are taken" {
  var case = opened(samples.order())
  expect case.offer(service(), record(), second(1)) == :unwanted
  expect case.start_listening(service(), second(2))
  expect case.offer(service(2), record(), second(3)) == :unwanted
  expect case.offer(service(), record("bolt"), second(3)) == :unwanted
  expect case.offer(service(), record(), second(3)) == :added
  expect case.next_batch()?.lines.count("\n") == 3
  expect case.next_batch() is none
}

test "both the order's private fields and the service's are masked" {
  var case = opened(Order { ..samples.order(), private: ["message"] })
  expect case.start_listening(service(), second(1))
  expect case.offer(service(), record(), second(2)) == :added
  expect case.lines.contains(`"message":"[masked]","phone":"[masked]"`)
}

test "a full file still has room to end" (message_size: u8, services: u8) {
  var case = opened(samples.order())
  for session in 0..=Int(services) { _ = case.start_listening(service(session), second(1)) }
  filler = record(message: "x".repeat(message_size))
  while case.offer(service(0), filler, second(2)) is :added {}
  for session in 0..=Int(services) { case.stop_listening(ending(session)) }

  batch = case.close(Closed { at: second(9), why: :size_limit })
  expect batch.closing is some(line) and batch.lines.size + line.size <= 4096
  expect batch.lines.count(`"listening"`) == batch.lines.count(`"not_listening"`)
}

test "a case needs room for its order and its endings" {
  expect Case.open(Order { ..samples.order(), reason: "x".repeat(4000) }) is none
  expect Case.resume(samples.order(), 3584, Set.of([SessionId(1)])) is not none
  expect Case.resume(samples.order(), 3585, Set.of([SessionId(1)])) is none
}
