// Decides when `attach` may answer a ping. A pong tells the daemon that it has all that was logged
// before the ping. That's so once a read that began after the ping has found nothing left, or in a
// flood, once more has been read than could have been waiting.

// This is more than a pipe or a socket holds, unless root has raised the system's limits.
const max_waiting_bytes = 16 << 20

// `unanswered` has the oldest first, and the first `before_read` came before the current read
// began.
pub type Pings { unanswered: List<Ping> = [], before_read: Size = 0 }

data Ping { bytes_read_since: Int = 0 }

pub fn Pings.new() -> Pings { Pings {} }

pub fn Pings.add(edit self) { @unanswered.push(Ping {}) }

pub fn Pings.is_empty(self) -> Bool { @unanswered.is_empty() }

pub fn Pings.begin_read(edit self) { @before_read = @unanswered.size }

// Returns how many pongs to send, once those bytes have been passed on. Only a read that finds
// nothing shows that the input `is_emptied`, and a short one doesn't.
pub fn Pings.end_read(edit self, bytes: Size, is_emptied: Bool) -> Size {
  earlier = replace(edit @before_read, 0)
  for edit ping in @unanswered[..earlier] { ping.bytes_read_since += bytes }
  count = if is_emptied {
    earlier
  } else {
    @unanswered.count(ping => ping.bytes_read_since >= max_waiting_bytes)
  }

  @unanswered.remove_range(0, count)
  count
}
