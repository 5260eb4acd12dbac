// Writes, restores and repairs case files on a fake disk.
import system { FakeDisk, FakeLog }
import ./entries
import ./history
import ./orders { Order, SessionId }
import ./restore
import ./samples { record, second, service }

with Fs, Disk, FileInfo, FileControl = FakeDisk.new(), Log = FakeLog.new()

const session = SessionId(1)

// Leaves the file of an order that a service is listening to, with one error in it.
fn first_run(order: Order) {
  var files = Archive.open("cases", none), state = Desk.new()
  var case = samples.opened(order)
  files.create(order, case.next_batch() else panic("a new case has its order"))
  state.add(case)
  state.connect(service(), second(1))
  state.confirm(session, state.next_instructions(session)?.revision else 0, second(1))
  state.route(session, record(level: :error), second(2))
  files.write(edit state)
}

// Returns how many orders are open.
fn restart(now: Moment) -> Int {
  var files = Archive.open("cases", none), state = Desk.new()
  restore.all_orders(edit files, edit state, now)
  files.write(edit state)
  state.open.size
}

fn saved() -> history.History {
  history.read(io.open("cases/1.jsonl")) else panic("it's there")
}

test "an order is restored until it expires, without its torn end" {
  first_run(samples.order())
  io.save("cases/1.jsonl", io.read_text("cases/1.jsonl") + `{"type":"re`)
  expect restart(second(59)) == 1
  expect not saved().is_damaged and saved().spans[0].ended_by == :not_recorded
  expect restart(second(60)) == 0
  expect saved().closed?.why == :expired
}

test "an order that met its error stays ended, though its closing line was lost" {
  first_run(Order { ..samples.order(), stop_after_error: true })
  whole = io.read_text("cases/1.jsonl")
  io.save("cases/1.jsonl", whole[..whole.size - 5])
  expect restart(second(3)) == 0
  expect saved().closed?.why == :error_seen
}

test "a file that isn't the daemon's is left alone" {
  first_run(samples.order())
  other = each("my notes", io.read_text("cases/1.jsonl"))
  io.save("cases/7.jsonl", other)
  expect restart(second(3)) == 1
  expect io.read_text("cases/7.jsonl") == other
  expect Archive.open("cases", none).next_id() == OrderId(8)
}

test "an id isn't used again after its file is removed" {
  first_run(samples.order())
  io.remove("cases/1.jsonl")
  expect Archive.open("cases", none).next_id() == OrderId(2)
}

fn bytes_read() -> Int {
  Disk.read_at.calls.sum(call => if call.result is :ok(count) { count } else { 0 })
    + Disk.read_at_yielding.calls.sum(call => if call.result is :ok(count) { count } else { 0 })
}

// Leaves a large file that has just failed, and returns the line of its records.
fn fail_large_file(edit files: Archive, records: Int) -> Text {
  first_run(Order { ..samples.order(), max_bytes: 1 << 30 })
  start = io.read_text("cases/1.jsonl")
  line = start.lines()[2].replace("hello", "x".repeat(100_000)) + "\n"
  io.save("cases/1.jsonl", start + line.repeat(records - 1))

  var state = Desk.new()
  files.abandon(edit state, OrderId(1), io.error("cases/1.jsonl", :full))
  line
}

// The daemon serves nobody during a call, and a file may have 1 GiB.
test "closing a large file that has failed reads only a little at a time" {
  var files = Archive.open("cases", none)
  _ = fail_large_file(edit files, 51)
  while files.repairs.has(OrderId(1)) {
    before = bytes_read()
    files.repair(second(3))
    expect 0 < bytes_read() - before <= 2 << 20
  }

  expect saved().closed?.why == :write_failed and saved().spans[0].records == 51
}

test "saving a large offcut reads only a little at a time" {
  var files = Archive.open("cases", none)
  _ = fail_large_file(edit files, 51)
  damaged = io.read_text("cases/1.jsonl").replace(`"listening"`, "damage")
  io.save("cases/1.jsonl", damaged)
  while files.repairs.has(OrderId(1)) {
    before = bytes_read()
    files.repair(second(3))
    expect 0 < bytes_read() - before <= 2 << 20
  }

  expect saved().closed?.why == :write_failed
  expect io.read_text("cases/1.jsonl.cut-1") == damaged.cut('\n').1
}

test "if the offcut can't be saved, nothing is cut and the order doesn't resume" {
  first_run(samples.order())
  damaged = io.read_text("cases/1.jsonl").replace(`"listening"`, "damage")
  io.save("cases/1.jsonl", damaged)
  Disk.free_bytes = each(0, 100)
  expect restart(second(3)) == 0
  expect io.read_text("cases/1.jsonl") == damaged and other_files() == []
}

test "a file that changes while it's being read is closed at a later try" {
  var files = Archive.open("cases", none)
  line = fail_large_file(edit files, 20)
  files.repair(second(3))

  file = io.open_to_write("cases/1.jsonl")
  grows = each(true, false)
  if grows { file.add(line) } else { file.resize(file.size() - line.size) }
  while files.repairs.due() is not none { files.repair(second(3)) }
  expect files.repairs.has(OrderId(1))

  files.repair_all(second(4))
  expect saved().closed?.why == :write_failed
  expect saved().spans[0].records == if grows { 21 } else { 19 }
}

test "a restart knows a closed file by its last line, however long that is" {
  var files = Archive.open("cases", none), state = Desk.new()
  _ = fail_large_file(edit files, 20)
  closed = entries.Closed {
    at: second(3),
    why: :canceled,
    request: "x".repeat(each(1, 176, 177, 100_000)),
  }

  whole = io.read_text("cases/1.jsonl") + entries.Entry.closed(closed).line()
  io.save("cases/1.jsonl", whole)

  // Anyone who may read a file may lock it.
  _lock = io.lock("cases/1.jsonl", shared: true)
  before = bytes_read()
  files = Archive.open("cases", none)
  restore.all_orders(edit files, edit state, second(4))
  expect state.open.is_empty() and not files.repairs.has(OrderId(1))
  expect bytes_read() - before < 500_000 and io.read_text("cases/1.jsonl") == whole
}

// Returns the contents of every file but the case and the counter.
fn other_files() -> List<List<u8>> {
  names = io.list_names("cases").filter(name => name is not "1.jsonl" | ".last-order")
  names.map(name => io.read("cases/{name}"))
}

type Damage = overwrite(u8) | line_break | cut | repeat_the_rest
type Damages = List<(u16, Damage)> where it.size <= 3

test "however a case is damaged, each whole line stays in it or is kept beside it" (
  damages: Damages,
  is_restart: Bool,
) {
  first_run(samples.order())
  var damaged = io.read("cases/1.jsonl")
  for (place, damage) in damages {
    at = damaged.size - 1 - Int(place) % damaged.size
    match damage {
      :overwrite(byte) => damaged[at] = byte
      :line_break => damaged[at] = '\n'
      :cut => damaged.truncate(at + 1)
      :repeat_the_rest => damaged.append(copy damaged[at..])
    }
  }

  io.save("cases/1.jsonl", damaged)
  if is_restart {
    _ = restart(second(3))
  } else {
    var files = Archive.open("cases", none), state = Desk.new()
    files.abandon(edit state, OrderId(1), io.error("cases/1.jsonl", :full))
    files.repair_all(second(3))
  }

  case = io.read("cases/1.jsonl")
  match other_files() {
    [] => expect case.starts_with(damaged.cut_last('\n').0) or not damaged.has('\n')
    [kept] => {
      sound = damaged.strip_suffix(kept) else panic("it's exactly the end of the case")
      expect kept.has('\n') and sound.ends_with("\n") and case.starts_with(sound)
      expect not saved().is_damaged
    }
    else => panic("one cut has one offcut")
  }
}
