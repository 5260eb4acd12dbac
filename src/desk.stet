// The open orders and the connected services. This uses no port: the daemon says what has happened,
// and then asks what to send and what to write.
import json { Json }
import ./cases { Arrival, Batch, Case, Offer }
import ./entries { Interruption, NotListening, Outcome }
import ./orders { Order, OrderId, Service, ServiceName, SessionId }
import ./presence { Presence }
import ./privacy { PrivateFields }
import ./records { Record }
import ./rules { Rule, Rulebook }

// `revision` goes up whenever an order begins or ends. `book` is brought up to date when it's used.
pub type Desk {
  pub readonly open: List<OpenCase> = [],
  sessions: Map<SessionId, Session> = Map(),
  revision: Int = 0,
  book: Rulebook = Rulebook([]),
  last_batches: List<Batch> = [],
}
  claim every i, one in @open {
    every j, other in @open { i == j or one.case.order.id != other.case.order.id }
  }
  claim every id, session in @sessions { session.service.session == id }

  // So raising the revision makes every service due instructions.
  claim every _, session in @sessions {
    if session.sent_revision is some(sent) { sent <= @revision }
  }

  // A case only counts a service as listening while it's connected, and if the order reaches it.
  claim every open in @open {
    every id, _ in open.case.listeners {
      @sessions.get(id) is some(session) and open.case.order.applies_to(session.service)
    }
  }

// `since` is the first revision whose instructions include this order.
pub data OpenCase { case: Case, since: Int }

type Session { service: Service, presence: Presence, sent_revision: Int? = none }

fn Session.ending(self, why: Interruption, now: Moment) -> NotListening {
  Service { session, name, .. } = @service
  NotListening { at: now, session, service: name, last_heard: @presence.last_heard, why }
}

// These replace all that the service was told before.
pub data Instructions { revision: Int, rules: List<Rule> }

pub Instructions is Json

pub fn Desk.new() -> Desk { Desk {} }

spec fn Desk.is_open(self, id: OrderId) -> Bool {
  any open in @open { open.case.order.id == id }
}

// Whether that case is open, and hasn't changed at all.
spec fn Desk.holds(self, case: OpenCase) -> Bool {
  any open in @open { identical(open, case) }
}

// Whether that order has ended, and the last batch for its file begins with `lines`.
spec fn Desk.has_closed(self, id: OrderId, lines: [u8]) -> Bool {
  not @is_open(id) and any batch in @last_batches {
    batch.id == id and lines.is_prefix_of(batch.lines) and batch.closing is not none
  }
}

spec fn Desk.is_listening(self, session: SessionId, id: OrderId) -> Bool {
  any open in @open {
    open.case.order.id == id and open.case.listeners.has(session)
  }
}

// Whether the ending gives the time until which its service is known to have listened.
spec fn Desk.vouches_for(self, ending: NotListening) -> Bool {
  @sessions.get(ending.session) is some(session)
    and ending.last_heard == session.presence.last_heard
}

// Whether no order has begun since `before`, and the services are due instructions if one has
// ended.
spec fn Desk.follows(self, before: Desk) -> Bool {
  identical(@sessions, before.sessions)
    and before.last_batches.is_prefix_of(@last_batches)
    and @revision >= before.revision
    and (every open in @open { before.is_open(open.case.order.id) })
    and (@revision > before.revision or every open in before.open { @is_open(open.case.order.id) })
}

pub fn Desk.add(edit self, take case: Case) {
  require case.listeners.is_empty() and @open.all(open => open.case.order.id != case.order.id)
  claim @revision > old @revision
  claim identical(@open, old @open + [OpenCase { case: old case, since: @revision }])

  @revision += 1
  @open.push(OpenCase { case, since: @revision })
}

// Every order ends through this function. By itself it writes nothing to the order's file.
pub fn Desk.remove(edit self, id: OrderId) -> Case? {
  claim not @is_open(id) and @follows(old self)
  claim (result is not none) == (old self).is_open(id)
  claim every other in old @open { other.case.order.id == id or @holds(other) }
  claim if result is not none { @revision > old @revision }

  at = try @open.find_where(open => open.case.order.id == id)
  @revision += 1
  @open.remove(at).case
}

// Returns false if that order isn't open.
pub fn Desk.end(edit self, id: OrderId, why: Outcome, now: Moment) -> Bool {
  claim not @is_open(id) and @follows(old self)
  claim result == (old self).is_open(id)
  claim never panics except [Desk.remove]  // Its count of revisions could overflow, in theory.
  claim every was in old @open {
    if was.case.order.id == id { @has_closed(id, was.case.lines) } else { @holds(was) }
  }

  claim before Case.stop_listening(_, ending) { (old self).vouches_for(ending) }

  var case = @remove(id) else return false
  listeners = case.listeners.keys()
  for at, listener in listeners {
    invariant every left, _ in case.listeners { listeners[at..].has(left) }

    case.stop_listening(@session(listener).ending(:order_ended, now))
  }

  @last_batches.push(case.close(why, now))
  true
}

fn Desk.end_each(edit self, finished: [(OrderId, Outcome)], now: Moment) {
  claim @follows(old self)
  claim every was in old @open {
    if finished.any(ending => ending.0 == was.case.order.id) {
      @has_closed(was.case.order.id, was.case.lines)
    } else {
      @holds(was)
    }
  }

  for (id, why) in finished { _ = @end(id, why, now) }
}

spec fn is_over(case: Case, now: Moment) -> Bool {
  case.order.expires <= now or (case.failures.stop is some(stop) and stop.at <= now)
}

// Ends the orders that have expired, and those whose wait after an error is over.
pub fn Desk.expire(edit self, now: Moment) {
  claim every open in @open { not is_over(open.case, now) }
  claim every open in old @open { is_over(open.case, now) or @holds(open) }
  claim @follows(old self)

  expired = @open.filter_map(open => (open.case.order.id, try open.case.timed_outcome(now)))

  @end_each(expired, now)
}

pub fn Desk.drop_stale(edit self, now: Moment) {
  for edit open in @open { open.case.drop_stale(now) }
}

pub fn Desk.forget_requests(edit self, now: Moment) {
  for edit open in @open { open.case.forget_requests(now) }
}

pub fn Desk.connect(edit self, take service: Service, now: Moment) {
  proved require not @is_connected(service.session)
  claim @sessions.get(old service.session) is some(session) and session.sent_revision is none
  claim identical(@open, old @open)
  claim identical(@service(old service.session), old service)
  claim before Presence.new(connected) { connected == now }

  @sessions[service.session] = Session { service, presence: Presence(now) }
}

// Does nothing if that session isn't a connected service's.
pub fn Desk.disconnect(edit self, id: SessionId, why: Interruption, now: Moment) {
  claim not @is_connected(id)
  claim @open.size == old @open.size
    and every at, was in old @open { identical(@open[at].case.order, was.case.order) }
  claim before Case.stop_listening(_, ending) {
    ending.session == id and (old self).vouches_for(ending)
  }

  session = @sessions.swap_remove(id) else return
  ending = session.ending(why, now)
  for edit open in @open { open.case.stop_listening(ending) }
}

pub fn Desk.is_connected(self, id: SessionId) -> Bool { @sessions.has(id) }

pub fn Desk.connected(self) -> List<SessionId> { @sessions.keys() }

pub fn Desk.service(self, id: SessionId) -> read Service { @session(id).service }

fn Desk.session(self, id: SessionId) -> edit Session {
  @sessions.get(id) else panic("the session is connected")
}

// Call this just before each ping is sent.
pub fn Desk.ping(edit self, id: SessionId, now: Moment) {
  claim identical(@open, old @open)
  claim Presence.ping.calls.size == 1
  claim before Presence.ping(_, sent) { sent == now }

  @session(id).presence.ping(now)
}

pub fn Desk.pong(edit self, id: SessionId) {
  claim identical(@open, old @open)
  claim Presence.pong.calls.size == 1

  @session(id).presence.pong()
}

// Whether that service, if it's connected, has been given the current instructions.
pub spec fn Desk.is_up_to_date(self, id: SessionId) -> Bool {
  if @sessions.get(id) is some(session) { session.sent_revision == @revision }
}

// Returns what to tell a service, or none if it has been told already.
pub fn Desk.next_instructions(edit self, id: SessionId) -> Instructions? {
  claim (result is none) == old (@session(id).sent_revision == @revision)
  claim if result is some(sent) { asks_for_what_is_needed(sent.rules, @open, old @service(id)) }
  claim if result is some(sent) { sent.revision == @revision }
  claim every other: SessionId {
    @is_up_to_date(other) == (other == id or (old self).is_up_to_date(other))
  }

  claim identical(@open, old @open)

  // There can be hundreds of private names, so no work on each order builds their set.
  claim PrivateFields.new never called

  if @session(id).sent_revision == @revision { return none }
  service = @service(id)
  combined = rules_for(service, @open, edit @book)
  @session(id).sent_revision = @revision
  Instructions { revision: @revision, rules: combined }
}

spec fn asks_for_what_is_needed(sent: [Rule], all: [OpenCase], service: Service) -> Bool {
  every record: Record {
    (any rule in sent { rule.matches(record) }) == any open in all {
      open.case.order.applies_to(service) and open.case.order.rule.matches(record)
    }
  }
}

fn rules_for(service: Service, all: [OpenCase], edit book: Rulebook) -> List<Rule> {
  claim asks_for_what_is_needed(result, all, service)

  current = all.map(open => open.case.order.rule)
  if book.rules != current { book = Rulebook(current) }
  prove every at, open in all {
    every record: Record {
      book.rules[at].matches(record) == open.case.order.rule.matches(record)
    }
  }

  positions = List.filled_by(all.size, at => at)
  wanted = positions.filter(at => all[at].case.reaches(service))
  book.combine(wanted)
}

pub data UnsentRevision {}

// A service counts as listening only once it says that it has applied the instructions.
pub fn Desk.confirm(edit self, id: SessionId, revision: Int, now: Moment) {
  claim fails == not old (@session(id).sent_revision is some(sent) and 0 <= revision <= sent)
  claim @follows(old self)
  claim PrivateFields.new never called
  claim every was in old @open {
    if succeeds and is_confirmed(was, (old self).service(id), revision) {
      if was.case.has_room_for(cases.listening_line((old self).service(id), now).size + 256) {
        @is_listening(id, was.case.order.id)
      } else {
        @has_closed(was.case.order.id, was.case.lines)
      }
    } else {
      @holds(was)
    }
  }

  Session { service, sent_revision, .. } = @session(id)
  if not (sent_revision is some(sent) and 0 <= revision <= sent) { fail UnsentRevision {} }
  full = start_each(edit @open, service, revision, now)
  @end_each(full, now)
}

// Whether those instructions told the service of that order, which it isn't listening to yet.
spec fn is_confirmed(open: OpenCase, service: Service, revision: Int) -> Bool {
  open.since <= revision
    and open.case.order.applies_to(service)
    and not open.case.listeners.has(service.session)
}

// Returns the orders that have no room to say that the service is listening.
fn start_each(
  edit all: [OpenCase],
  service: Service,
  revision: Int,
  now: Moment,
) -> List<(OrderId, Outcome)> {
  claim every at, was in old all {
    all[at].since == was.since
      and if is_confirmed(was, service, revision) {
        all[at].case.was_started(service, now, was.case)
      } else {
        identical(all[at], was)
      }
  }

  claim every id: OrderId {
    result.any(ending => ending.0 == id) == any at, was in old all {
      was.case.order.id == id
        and is_confirmed(was, service, revision)
        and not all[at].case.listeners.has(service.session)
    }
  }

  var full = List<(OrderId, Outcome)>()
  for edit open in all {
    if open.since > revision or open.case.listeners.has(service.session) { continue }
    if not open.case.reaches(service) { continue }
    if not open.case.start_listening(service, now) { full.push((open.case.order.id, :size_limit)) }
  }

  full
}

fn Session.arrival(self, record: Record, now: Moment) -> Arrival {
  // However late a record is read, it doesn't extend its service's span.
  claim result.last_heard == @presence.last_heard
  claim identical(result.service, @service) and identical(result.record, record)

  Arrival { at: now, service: @service, last_heard: @presence.last_heard, record }
}

pub fn Desk.route(edit self, id: SessionId, record: Record, now: Moment) {
  claim @follows(old self)
  claim PrivateFields.new never called

  // Each case gets what it would if it were the only one, as `Case.offer` claims. It's closed only
  // for want of room, or by an error that its order was to stop at.
  claim every was in old @open {
    (case, answer) = was.case.offered((old self).session(id).arrival(record, now))
    if ends(case.order, record, answer) {
      @has_closed(case.order.id, case.lines)
    } else {
      @holds(OpenCase { case, since: was.since })
    }
  }

  session = @sessions.get(id) else panic("the session is connected")
  finished = offer_to_each(edit @open, session.arrival(record, now))
  @end_each(finished, now)
}

// Returns the orders that the record ends.
fn offer_to_each(edit all: [OpenCase], arrival: Arrival) -> List<(OrderId, Outcome)> {
  claim every at, was in old all {
    all[at].since == was.since and identical(all[at].case, was.case.offered(arrival).0)
  }

  claim every id: OrderId {
    result.any(ending => ending.0 == id) == any was in old all {
      was.case.order.id == id and ends(was.case.order, arrival.record, was.case.offered(arrival).1)
    }
  }

  var finished = List<(OrderId, Outcome)>()
  for edit open in all {
    match open.case.offer(arrival) {
      :unwanted | :set_aside => {}
      :no_room => finished.push((open.case.order.id, :size_limit))
      :added => if open.case.order.stops_at_once(arrival.record) {
        finished.push((open.case.order.id, :error_seen))
      }
    }
  }

  finished
}

spec fn ends(order: Order, record: Record, answer: Offer) -> Bool {
  answer is :no_room
    or (answer is :added
      and order.stop_after_error
      and record.level is :error | :fatal
      and (order.request_hash(record) returns _)
      and order.request_hash(record) is none)
}

// Nobody can tell whose lines they were, so they count for each span that the service has open.
pub fn Desk.count_skipped(edit self, id: SessionId, count: Size) {
  // A count ends no order, and adds nothing to a file yet.
  claim @open.size == old @open.size and every at, was in old @open {
    identical(@open[at].case.order, was.case.order) and @open[at].case.lines == was.case.lines
  }

  claim if succeeds {
    every at, was in old @open {
      every session, before in was.case.listeners {
        @open[at].case.listeners.get(session) is some(after)
          and after.skipped == before.skipped + if session == id { count } else { 0 }
      }
    }
  }

  for edit open in @open { open.case.count_skipped(id, count) }
}

// Returns all that's waiting to be written.
pub fn Desk.next_batches(edit self) -> List<Batch> {
  claim (old @last_batches).is_prefix_of(result) and @last_batches.is_empty()
  claim @open.size == old @open.size and every at, was in old @open {
    identical(@open[at].case.order, was.case.order)
      and @open[at].case.lines.is_empty()
      and (was.case.lines.is_empty() or any batch in result {
        batch.id == was.case.order.id and batch.lines == was.case.lines
      })
  }

  var batches = replace(edit @last_batches, [])
  for edit open in @open {
    if open.case.next_batch() is some(batch) { batches.push(batch) }
  }

  batches
}
