import json
import ./samples { ending, opened, order_for_failures, record, second, service }

fn Case.offer_at(edit self, at: Moment, from: Service, offered: Record) -> Offer {
  @offer(Arrival { at, service: from, last_heard: second(0), record: offered })
}

test "only a listening service's matching records are taken" {
  var case = opened(samples.order())
  expect case.offer_at(second(1), service(), record()) == :unwanted
  expect case.start_listening(service(), second(2))
  expect case.offer_at(second(3), service(2), record()) == :unwanted
  expect case.offer_at(second(3), service(), record("bolt")) == :unwanted
  expect case.offer_at(second(3), service(), record()) == :added
  expect case.next_batch()?.lines.count("\n") == 3
  expect case.next_batch() is none
}

test "both the order's private fields and the service's are masked" {
  var case = opened(Order { ..samples.order(), private: ["message"] })
  expect case.start_listening(service(), second(1))
  expect case.offer_at(second(2), service(), record()) == :added
  expect case.lines.contains(`"message":"[masked]","phone":"[masked]"`)
}

test "a full file still has room to end" (message_size: u8, services: u8) {
  var case = opened(samples.order())
  for session in 0..=Int(services) { _ = case.start_listening(service(session), second(1)) }
  filler = record(message: "x".repeat(message_size))
  while case.offer_at(second(2), service(0), filler) is :added {}
  for session in 0..=Int(services) { case.stop_listening(ending(second(9), session)) }

  batch = case.close(:size_limit, second(9))
  expect batch.closing is some(line) and batch.lines.size + line.size <= 4096
  expect batch.lines.count(`"listening"`) == batch.lines.count(`"not_listening"`)
}

test "a case needs room for its order and its endings" {
  expect Case.open(Order { ..samples.order(), reason: "x".repeat(4000) }) is none
  listeners = Map.of_pairs([(SessionId(1), Listener { noted: second(1) })])
  expect Case.resume(samples.order(), 3584, listeners) is not none
  expect Case.resume(samples.order(), 3585, listeners) is none
}

test "a record says how long its service has listened only if that's news" {
  var case = opened(samples.order())
  expect case.start_listening(service(), second(1))
  for (last_heard, notes) in [(second(0), 0), (second(2), 1), (second(2), 1), (second(3), 2)] {
    expect case.offer(Arrival { at: second(9), service: service(), last_heard, record: record() })
      == :added
    expect case.lines.count("last_heard") == notes
  }
}

test "a full file has room for the largest total" {
  var case = opened(samples.order())
  expect case.start_listening(service(), second(1))
  while case.offer_at(second(2), service(), record()) is :added {}
  case.count_skipped(SessionId(1), 1 << 56)
  expect case.count_skipped(SessionId(1), 1) fails CountOverflow {}
  case.stop_listening(ending(second(9)))

  batch = case.close(:size_limit, second(9))
  expect batch.lines.contains(`"skipped":72057594037927936}`)
  expect batch.closing is some(line) and batch.lines.size + line.size <= 4096
}

fn for_failures(window_seconds: Int) -> Case {
  var case = opened(Order { ..order_for_failures(window_seconds), max_bytes: 10 << 20 })
  expect case.start_listening(service(), second(0))
  case
}

fn Case.log(edit self, at: u16, level: records.Level, request: Str = "a", bytes: Int = 100) {
  fields = json.object().put("customer", "acme").put("level", level).put("request", request)
  padding = "x".repeat(bytes - fields.put("message", "").finish().size)
  logged = records.parse(fields.put("message", padding).finish())
  expect @offer_at(second(at), service(), logged) is :added | :set_aside
}

fn Case.filed(self) -> List<Captured> {
  @lines.lines()
    .filter_map(line => if entries.parse(line) is some(:record(entry)) { entry } else { none })
}

test "a record is filed once, if it's less than a window from an error" {
  var case = for_failures(10)
  is_tidy = each(true, false)
  for at in [u16(0), 1, 10, 18, 19, 27, 28] {
    if is_tidy { case.drop_stale(second(at)) }
    case.log(at, if at is 10 | 18 { :error } else { :debug })
  }

  expect case.filed().map(entry => entry.at) == [u16(1), 10, 18, 19, 27].map(second)
  expect case.backlog.records.size == 1
  case.log(30, :error)
  expect case.filed().map(entry => entry.at) == [u16(1), 10, 18, 19, 27, 28, 30].map(second)
  expect not case.lines.contains("lost_until")
}

test "an error says that records were pushed out, for a window after the newest was read" {
  var case = for_failures(10)
  for at in 1..=6 { case.log(u16(at), :debug, "b", 1_000_000) }
  for (at, level) in [(u16(11), records.Level.error), (11, :debug), (12, :error)] {
    case.log(at, level)
  }

  expect case.filed().map(entry => entry.lost_until) == [some(second(2)), none, none]
}
