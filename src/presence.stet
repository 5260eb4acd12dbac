// Works out how long a service is known to have been listening. The time that a line is read shows
// nothing, since it may have waited in the socket while the service gave up. But a pong shows that
// the service was there after its ping was sent, and that its records from before then have come.

// Only one ping is timed at once, so a service that never answers takes no more memory.
pub type Presence {
  pub readonly last_heard: Moment,
  pings: Int = 0,
  pongs: Int = 0,
  timed: Ping? = none,
}

// The first ping is number 1.
data Ping { number: Int, sent: Moment }

// A service can't listen before it has answered its first instructions, which are sent after `now`.
pub fn Presence.new(now: Moment) -> Presence { Presence { last_heard: now } }

pub fn Presence.ping(edit self, now: Moment) {
  @pings += 1
  if @timed is none { @timed = Ping { number: @pings, sent: now } }
}

// A pong answers the oldest ping that has had no answer. If there's none, it's ignored.
pub fn Presence.pong(edit self) {
  if @pongs == @pings { return }
  @pongs += 1
  if @timed is some(ping) and ping.number == @pongs {
    @last_heard = ping.sent
    @timed = none
  }
}
