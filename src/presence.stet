// Works out how long a service is known to have been listening. The time that a line is read shows
// nothing, since it may have waited in the socket while the service gave up. But a pong shows that
// the service was there after its ping was sent, and that its records from before then have come.

// Only one ping is timed at once, so a service that never answers takes no more memory.
// For the claims, `sent` has the time of every ping.
pub type Presence {
  pub readonly last_heard: Moment,
  pings: Int = 0,
  pongs: Int = 0,
  timed: Ping? = none,
  connected: ProofOnly<Moment>,
  sent: ProofOnly<List<Moment>> = proof_only([]),
}
  claim 0 <= @pongs <= @pings and @pings == @sent.size
  claim if @timed is some(ping) {
    @pongs < ping.number <= @pings and @sent[ping.number - 1] == ping.sent
  }

  // A service is only taken to have listened until the time of a ping that it has answered.
  claim @last_heard == @connected or any at in 0..@pongs { @sent[at] == @last_heard }

// The first ping is number 1.
data Ping { number: Int, sent: Moment }

// A service can't listen before it has answered its first instructions, which are sent after `now`.
pub fn Presence.new(now: Moment) -> Presence {
  claim result.connected == now and result.pings == 0

  Presence { last_heard: now, connected: proof_only(now) }
}

pub fn Presence.ping(edit self, now: Moment) {
  claim @sent == old @sent + [now] and @pongs == old @pongs and @connected == old @connected
  claim @last_heard == old @last_heard

  @pings += 1
  @sent = proof_only(@sent + [now])
  if @timed is none { @timed = Ping { number: @pings, sent: now } }
}

// A pong answers the oldest ping that has had no answer. If there's none, it's ignored.
pub fn Presence.pong(edit self) {
  claim @pongs == min(old @pongs + 1, @pings)
    and @sent == old @sent
    and @connected == old @connected

  // A service that keeps up is credited with its latest ping.
  claim if old (@timed is some(ping) and ping.number == @pings and @pongs + 1 == @pings) {
    @sent.last() == @last_heard
  }

  if @pongs == @pings { return }
  @pongs += 1
  if @timed is some(ping) and ping.number == @pongs {
    @last_heard = ping.sent
    @timed = none
  }
}
