// The records that one order holds in memory, in case their requests fail.
import ./entries { Captured }
import ./orders { RequestHash }

const max_bytes = 4 << 20

type Limit = Int where 0 <= it <= max_bytes

pub data Held { request: RequestHash, entry: Captured }

// Records are numbered in the order read. `numbers` finds those of one request, so that an error's
// cost doesn't grow with all that's held. `pushed_out` is when the newest record that was dropped
// for want of room had been read.
pub type Backlog {
  pub readonly records: Map<Int, Held> = Map(),
  numbers: Map<RequestHash, Deque<Int>> = Map(),
  first: Int = 0,
  next: Int = 0,
  pub readonly bytes: Int = 0,
  pub readonly pushed_out: Moment? = none,
}
  claim @bytes == @records.values().sum(held => held.entry.record_bytes())
  claim @first <= @next
  claim every number, held in @records {
    @first <= number < @next and @numbers.get(held.request) is some(numbers) and numbers.has(number)
  }
  claim every request, numbers in @numbers {
    every at in 0..numbers.size { @records.get(numbers[at])?.request == request }
  }
  claim every _, numbers in @numbers {
    every at in 0..numbers.size {
      every earlier in 0..at { numbers[earlier] < numbers[at] }
    }
  }

pub fn Backlog.new() -> Backlog { Backlog {} }

// Only tests pass a `limit`.
pub fn Backlog.hold(
  edit self,
  request: RequestHash,
  take entry: Captured,
  limit: Limit = max_bytes,
) {
  claim @bytes <= 4 << 20

  // Nothing is pushed out while there's room.
  claim if old (@bytes + entry.record_bytes()) <= limit {
    @pushed_out == old @pushed_out
      and identical(@records.values(), old (@records.values() + [Held { request, entry }]))
  }

  @bytes += entry.record_bytes()
  @records[@next] = Held { request, entry }
  @numbers.get_or_insert(request, Deque()).push_back(@next)
  @next += 1
  while @bytes > limit {
    if @drop_first() is some(at) { @pushed_out = at }
  }
}

// Drops the oldest records, up to the first that was read after `cutoff`.
pub fn Backlog.drop_until(edit self, cutoff: Moment) {
  claim @bytes <= old @bytes
  claim every number, held in old @records {
    held.entry.at <= cutoff or identical(@records.get(number), held)
  }

  while @first < @next {
    if @records.get(@first) is some(held) and held.entry.at > cutoff { return }
    _ = @drop_first()
  }
}

// Returns when the record with the first number was read, or none if it has been released.
fn Backlog.drop_first(edit self) -> Moment? {
  proved require @first < @next

  prove if @records.get(@first) is some(held) { @numbers[held.request][0] == @first }
  @first += 1
  held = try @records.swap_remove(@first - 1)
  @bytes -= held.entry.record_bytes()
  edit numbers = @numbers[held.request]
  spec before = numbers
  numbers.pop_front()
  prove every at in 0..numbers.size { numbers[at] == before[at + 1] and numbers[at] >= @first }
  prove every at in 0..numbers.size { @records.get(numbers[at])?.request == held.request }
  if numbers.is_empty() { _ = @numbers.swap_remove(held.request) }
  held.entry.at
}

// Removes a request's records. Returns those that were read after `cutoff`, in the order read.
pub fn Backlog.release(edit self, request: RequestHash, cutoff: Moment) -> List<Captured> {
  claim @bytes <= old @bytes and @pushed_out == old @pushed_out
  claim every entry in result {
    entry.at > cutoff and any _, held in old @records { identical(held, Held { request, entry }) }
  }

  claim every number, held in old @records {
    if held.request == request {
      not @records.has(number)
        and (held.entry.at <= cutoff or any entry in result { identical(entry, held.entry) })
    } else {
      identical(@records.get(number), held)
    }
  }

  var released = List<Captured>()
  numbers = @numbers.swap_remove(request) else return released
  for done, number in numbers {
    invariant every was, held in old @records {
      if any at in 0..done { numbers[at] == was } {
        not @records.has(was)
          and (held.entry.at <= cutoff or any entry in released { identical(entry, held.entry) })
      } else {
        identical(@records.get(was), held)
      }
    }

    held = @records.swap_remove(number) else panic("each number is a held record's")
    @bytes -= held.entry.record_bytes()
    if held.entry.at > cutoff { released.push(take held.entry) }
  }

  released
}
