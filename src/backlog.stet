// The records that one order holds in memory, in case their requests fail.
import ./entries { Captured }
import ./orders { RequestId }

const max_bytes = 4 << 20

type Limit = Int where 0 <= it <= max_bytes

pub data Held { request: RequestId, entry: Captured }

// Records are numbered in the order read. `numbers` finds those of one request, so that an error's
// cost doesn't grow with all that's held. `pushed_out` is when the newest record that was dropped
// for want of room had been read.
pub type Backlog {
  pub readonly records: Map<Int, Held> = Map(),
  numbers: Map<RequestId, Deque<Int>> = Map(),
  first: Int = 0,
  next: Int = 0,
  bytes: Int = 0,
  pub readonly pushed_out: Moment? = none,
}

pub fn Backlog.new() -> Backlog { Backlog {} }

// Only tests pass a `limit`.
pub fn Backlog.hold(edit self, request: RequestId, take entry: Captured, limit: Limit = max_bytes) {
  @bytes += entry.record_bytes()
  @records[@next] = Held { request, entry }
  @numbers.get_or_insert(request, Deque()).push_back(@next)
  @next += 1
  while @bytes > limit {
    if @drop_first() is some(at) { @pushed_out = at }
  }
}

// Drops the oldest records, up to the first that was read after `cutoff`.
pub fn Backlog.drop_until(edit self, cutoff: Moment) {
  while @first < @next {
    if @records.get(@first) is some(held) and held.entry.at > cutoff { return }
    _ = @drop_first()
  }
}

// Returns when the record with the first number was read, or none if it has been released.
fn Backlog.drop_first(edit self) -> Moment? {
  @first += 1
  held = try @records.swap_remove(@first - 1)
  @bytes -= held.entry.record_bytes()
  edit numbers = @numbers[held.request]
  numbers.pop_front()
  if numbers.is_empty() { _ = @numbers.swap_remove(held.request) }
  held.entry.at
}

// Removes a request's records. Returns those that were read after `cutoff`, in the order read.
pub fn Backlog.release(edit self, request: RequestId, cutoff: Moment) -> List<Captured> {
  var released = List<Captured>()
  numbers = @numbers.swap_remove(request) else return released
  for number in numbers {
    held = @records.swap_remove(number) else panic("each number is a held record's")
    @bytes -= held.entry.record_bytes()
    if held.entry.at > cutoff { released.push(take held.entry) }
  }

  released
}
