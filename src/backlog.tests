import ./samples { masked, record, second, service }

// An entry whose masked record has that many bytes.
fn entry(at: u16, bytes: Int = 100) -> Captured {
  empty = masked(record(message: "")).json().text().size
  Captured(second(at), service(), none, :debug, masked(record(message: "x".repeat(bytes - empty))))
}

fn Backlog.times(edit self, request: Str, cutoff: u16 = 0) -> List<Moment> {
  @release(RequestHash(request), second(cutoff)).map(released => released.at)
}

test "a request's records are released once, in the order read" {
  var backlog = Backlog()
  for (request, at) in [("a", 1), ("b", 2), ("a", 4), ("a", 3)] {
    backlog.hold(RequestHash(request), entry(u16(at)))
  }

  expect backlog.times("a") == [second(1), second(4), second(3)]
  expect backlog.times("a") == []
  expect backlog.times("b", cutoff: 2) == []
  expect backlog.records.is_empty() and backlog.numbers.is_empty() and backlog.bytes == 0
}

test "old records leave nothing behind, and don't count as pushed out" {
  var backlog = Backlog()
  for at, request in ["a", "b", "a", "c"] { backlog.hold(RequestHash(request), entry(u16(at + 1))) }
  expect backlog.times("b") == [second(2)]
  backlog.drop_until(second(3))
  expect backlog.records.size == 1 and backlog.numbers.size == 1 and backlog.bytes == 100
  expect backlog.pushed_out is none
}

test "just 4 MiB is held, and then the oldest are pushed out" {
  var backlog = Backlog()
  extra = each(0, 1)
  backlog.hold(RequestHash("a"), entry(1))
  backlog.hold(RequestHash("a"), entry(2))
  backlog.hold(RequestHash("b"), entry(3, (4 << 20) - 200 + extra))
  expect backlog.pushed_out == if extra == 0 { none } else { second(1) }
  expect backlog.times("a") == [second(1), second(2)][extra..]
}

test "a record that's too large to hold pushes itself out too" {
  var backlog = Backlog()
  backlog.hold(RequestHash("a"), entry(1))
  backlog.hold(RequestHash("a"), entry(2, (4 << 20) + 1))
  expect backlog.records.is_empty() and backlog.pushed_out == second(2)
}

type Name = a | b | c

// A record's size, in eighths of the limit.
type Eighths = Int where 1 <= it <= 4
type Step = hold(Name, Eighths) | release(Name, age: u8) | drop(age: u8)

test "a backlog behaves like a plain list" (steps: List<Step>) {
  var backlog = Backlog(), model = List<(Name, Moment, Int)>(), pushed_out: Moment? = none
  for at, step in steps {
    now = second(u16(at))
    match step {
      :hold(name, size) => {
        backlog.hold(RequestHash(name.name), entry(u16(at), size * 100), limit: 800)
        model.push((name, now, size))
        while model.sum(held => held.2) > 8 { pushed_out = model.remove(0).1 }
      }
      :release(name, age) => {
        cutoff = now - 1s * Int(age % 8)
        expect backlog.release(RequestHash(name.name), cutoff).map(released => released.at)
          == model.filter(held => held.0 == name and held.1 > cutoff).map(held => held.1)
        model.retain(held => held.0 != name)
      }
      :drop(age) => {
        cutoff = now - 1s * Int(age % 8)
        backlog.drop_until(cutoff)
        model.retain(held => held.1 > cutoff)
      }
    }

    expect backlog.records.size == model.size and backlog.pushed_out == pushed_out
  }
}
