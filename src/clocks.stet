// Tells a jump of the system's date from time that has passed. Only the latter moves the steady
// clock, which runs on while the daemon is held up.

const max_unnoticed_jump = 2s
const precision = 1ms

pub data Reading { date: Moment, steady: MonotonicTime }

// A stall between reading one clock and the other would look like a jump, or hide one.
pub fn read() -> Reading {
  loop {
    steady = Clock.monotonic()
    date = Clock.now()
    if Clock.monotonic() - steady < precision { return Reading { date, steady } }
  }
}

// In whole milliseconds, every time in a case file has the same length, and so sorts as text.
pub fn Reading.now(self) -> Moment { Moment.from_ms(@date.ms()) }

pub fn Reading.has_jumped_since(self, earlier: Reading) -> Bool {
  jump = (@date - earlier.date) - (@steady - earlier.steady)
  jump.abs().round_down(precision) > max_unnoticed_jump
}
