// Decides what goes in one order's case file. Room is always set aside for the lines that end it,
// so even a full file says when each service stopped listening, and why it was closed.
import ./backlog { Backlog }
import ./entries { Captured, Closed, Entry, Listening, NotListening, Outcome, max_ending_bytes }
import ./failures { Failures }
import ./orders { Order, OrderId, Service, SessionId }
import ./privacy { Mask, Masked, PrivateFields, is_private }
import ./records { Record }

// An open span. `noted` is the time until which the file says that its service has listened.
pub data Listener { noted: Moment, skipped: Size = 0 }

// `handed_over` counts the bytes of earlier batches, and `lines` are those of the next one. Only an
// order for failed requests has anything in `backlog` or `failures`.
pub type Case {
  pub readonly order: Order,
  private: PrivateFields,
  pub readonly listeners: Map<SessionId, Listener>,
  handed_over: Size,
  pub readonly lines: Text,
  pub readonly backlog: Backlog = Backlog(),
  pub readonly failures: Failures,
}
  claim @private.names == @order.private
  claim @handed_over + @lines.size + (@listeners.size + 1) * max_ending_bytes <= @order.max_bytes

// Lines to be written at `offset`. The last batch of a case has its closing line too.
pub type Batch {
  pub readonly id: OrderId,
  pub readonly offset: Size,
  pub readonly lines: Text,
  pub readonly closing: Text?,
}

// Returns none if the order's own description would fill its file.
pub fn Case.open(take order: Order) -> Case? {
  lines = Entry.order(order).line()
  if lines.size + max_ending_bytes > order.max_bytes { return none }
  private = PrivateFields(order.private)
  Case {
    order,
    private,
    listeners: Map(),
    handed_over: 0,
    lines,
    failures: Failures(order.window()),
  }
}

// Carries on with a file of `size` bytes. Returns none if that leaves no room to end it.
pub fn Case.resume(
  take order: Order,
  size: Size,
  take listeners: Map<SessionId, Listener>,
) -> Case? {
  if size + (listeners.size + 1) * max_ending_bytes > order.max_bytes { return none }
  private = PrivateFields(order.private)
  Case {
    order,
    private,
    listeners,
    handed_over: size,
    lines: "",
    failures: Failures(order.window()),
  }
}

fn Case.mask_for(self, service: Service) -> Mask {
  Mask { order: @private, service: service.private }
}

pub fn Case.reaches(self, service: Service) -> Bool {
  claim result == @order.applies_to(service)

  @order.names(service) and @order.exposed_field(@mask_for(service)) is none
}

pub fn Case.size(self) -> Int { @handed_over + @lines.size }

// Whether that many more bytes leave room for each listener's ending, and for the closing line.
pub spec fn Case.has_room_for(self, bytes: Int) -> Bool {
  @handed_over + @lines.size + bytes + (@listeners.size + 1) * 256 <= @order.max_bytes
}

fn Case.room(self) -> Int {
  @order.max_bytes - @size() - (@listeners.size + 1) * max_ending_bytes
}

pub fn listening_line(service: Service, now: Moment) -> Text {
  Service { session, name, process, user, .. } = service
  Entry.listening(Listening { at: now, session, service: name, process, user }).line()
}

// Whether this is what `before` becomes when that service starts to listen.
pub spec fn Case.was_started(self, service: Service, now: Moment, before: Case) -> Bool {
  if not (listening_line(service, now) returns _) { return false }
  line = listening_line(service, now)
  if not before.has_room_for(line.size + 256) { return identical(self, before) }
  identical(@order, before.order) and @lines == before.lines + line and every id: SessionId {
    @listeners.has(id) == (id == service.session or before.listeners.has(id))
  }
}

// Returns false if there's no room to say so.
pub fn Case.start_listening(edit self, service: Service, now: Moment) -> Bool {
  claim @was_started(service, now, old self)
  claim result == (old self).has_room_for(listening_line(service, now).size + 256)

  line = listening_line(service, now)
  if line.size + max_ending_bytes > @room() { return false }
  @lines.add(line)
  @listeners[service.session] = Listener { noted: now }
  true
}

// The ending gets its span's count. Does nothing if that session wasn't listening.
pub fn Case.stop_listening(edit self, ending: NotListening) {
  claim identical(@order, old @order)
  claim every id: SessionId {
    @listeners.has(id) == (id != ending.session and (old @listeners).has(id))
  }

  claim @lines
    == old @lines
      + if (old @listeners).get(ending.session) is some(listener) {
        Entry.not_listening(NotListening { ..ending, skipped: listener.skipped }).line()
      } else {
        ""
      }

  listener = @listeners.swap_remove(ending.session) else return
  @lines.add(Entry.not_listening(NotListening { ..ending, skipped: listener.skipped }).line())
}

// A total can't pass 2^56, which takes 72 billion of the largest counts.
pub data CountOverflow {}

// Does nothing if that session isn't listening. A count takes no room until its span ends.
pub fn Case.count_skipped(edit self, session: SessionId, count: Size) {
  edit listener = @listeners.get(session) else return
  listener.skipped = Size.of(listener.skipped + count) else fail CountOverflow {}
}

// A record that's set aside is held or dropped, since its request hasn't failed.
pub type Offer = unwanted | set_aside | added | no_room

// A record as it came in. Its service is known to have listened until `last_heard`.
pub data Arrival { at: Moment, service: read Service, last_heard: Moment, record: read Record }

pub spec fn Case.wants(self, arrival: Arrival) -> Bool {
  @listeners.has(arrival.service.session) and @order.rule.matches(arrival.record)
}

// Whether this is what `before` becomes when it's offered that record.
pub spec fn Case.was_offered(self, arrival: Arrival, before: Case) -> Bool {
  if not before.wants(arrival) { return identical(self, before) }
  if not (before.line_for(arrival) returns _) { return false }
  line = before.line_for(arrival)
  if before.has_room_for(line.size) {
    identical(@order, before.order)
      and @listeners.keys() == before.listeners.keys()
      and @lines == before.lines + line
      and line.size > 0
  } else {
    identical(self, before)
  }
}

pub fn Case.offer(edit self, arrival: Arrival) -> Offer {
  claim (result is not :unwanted)
    == (@listeners.has(arrival.service.session) and @order.rule.matches(arrival.record))
  claim if result is :added {
    @lines == old @lines + (old self).line_for(arrival)
  } else {
    @lines == old @lines
  }

  claim if result is not :unwanted {
    (result is :added) == (old self).has_room_for((old self).line_for(arrival).size)
  }

  claim @was_offered(arrival, old self)

  // One customer's records never go in another's file.
  claim if arrival.record.customer != @order.rule.customer { @lines == old @lines }

  if not @order.rule.matches(arrival.record) { return :unwanted }
  if not @listeners.has(arrival.service.session) { return :unwanted }
  if @order.failed_requests is none { @file(arrival, []) } else { @sift(arrival) }
}

fn Case.sift(edit self, arrival: Arrival) -> Offer {
  Arrival { at, service, record, .. } = arrival
  request = @order.request_of(record)
  match @failures.fate(request, record.level, at) {
    :drop => :set_aside
    :hold(id) => {
      // It has no `last_heard`, since its span may have ended by the time that it's filed.
      @backlog.hold(id, Captured(at, service, none, record.level, @masked(arrival)))
      :set_aside
    }
    :file => if record.level.is_error() and request is some(id) {
      @failures.note_error(id, at, stops: @order.stop_after_error)
      held = @backlog.release(id, at - @order.window())
      @file(arrival, held)
    } else {
      @file(arrival, [])
    }
  }
}

// Adds a record if it fits, after as many of the newest of `held` as fit with it.
fn Case.file(edit self, arrival: Arrival, held: [Captured]) -> Offer {
  line = @line_for(arrival)
  if line.size > @room() { return :no_room }
  earlier = newest_lines(held, @room() - line.size)
  for kept in earlier { @lines.add(kept) }
  @lines.add(line)
  edit listener = @listeners[arrival.service.session]
  listener.noted = max(listener.noted, arrival.last_heard)
  if earlier.size == held.size { :added } else { :no_room }
}

fn newest_lines(held: [Captured], room: Int) -> List<Text> {
  var lines = List<Text>(), left = room
  for entry in reverse held {
    line = Entry.record(entry).line()
    if line.size > left { break }
    left -= line.size
    lines.push(line)
  }

  lines.reverse()
  lines
}

// Drops what was read a whole window ago.
pub fn Case.drop_stale(edit self, now: Moment) {
  if @order.failed_requests is none { return }
  @backlog.drop_until(now - @order.window())
  @failures.sweep(now)
}

// A window can't be measured across a jump of the date.
pub fn Case.forget_requests(edit self, now: Moment) {
  @backlog = Backlog()
  @failures.forget(now)
}

// Returns why the order's time is up, if it is.
pub fn Case.timed_outcome(self, now: Moment) -> Outcome? {
  if @order.has_stopped(@failures.stop?.at, now) { return :error_seen }
  if @order.has_expired(now) { :expired } else { none }
}

fn Case.masked(self, arrival: Arrival) -> Masked {
  @mask_for(arrival.service).apply(arrival.record)
}

pub fn Case.line_for(self, arrival: Arrival) -> Text {
  claim any Captured.new(_, _, _, _, _, _) returned captured {
    result == Entry.record(captured).line()
  }

  claim before Captured.new(_, _, heard, _, _, _) { heard is none or heard == arrival.last_heard }

  // The record is masked by all that the order and the service declare, and by nothing else.
  claim before Captured.new(_, _, _, _, masked, _) {
    any Mask.apply(mask, record) returned made {
      identical(made, masked) and identical(record, arrival.record) and every path: Text {
        mask.covers(path)
          == (is_private(path, @order.private) or is_private(path, arrival.service.private.names))
      }
    }
  }

  Arrival { at, service, last_heard, record } = arrival
  is_news = @listeners.get(service.session) is some(listener) and last_heard > listener.noted
  heard: Moment? = if is_news { last_heard } else { none }
  captured = Captured(at, service, heard, record.level, @masked(arrival), @lost_until(arrival))
  Entry.record(captured).line()
}

fn Case.lost_until(self, arrival: Arrival) -> Moment? {
  lost = try @backlog.pushed_out
  if arrival.record.level.is_error() and arrival.at - lost < @order.window() { lost } else { none }
}

// Returns the lines that have been added since the last batch, if there are any.
pub fn Case.next_batch(edit self) -> Batch? {
  claim if result is some(batch) {
    batch.offset == old @handed_over
      and batch.offset + batch.lines.size == @handed_over
      and @handed_over <= @order.max_bytes
  }

  if @lines.is_empty() { return none }
  offset = @handed_over
  @handed_over += @lines.size
  Batch { id: @order.id, offset, lines: replace(edit @lines, ""), closing: none }
}

pub fn Case.close(take self, closed: Closed) -> Batch {
  require @listeners.is_empty()
  claim result.closing is some(line)
    and result.offset == old @handed_over
    and result.offset + result.lines.size + line.size <= old @order.max_bytes

  Batch { id: @order.id, offset: @handed_over, lines: @lines, closing: Entry.closed(closed).line() }
}
