// Decides what goes in one order's case file. Room is always set aside for the lines that end it,
// so even a full file says when each service stopped listening, and why it was closed.
import ./backlog { Backlog }
import ./entries { Captured, Closed, Entry, Listening, NotListening, Outcome, max_ending_bytes }
import ./failures { Failures }
import ./orders { Order, OrderId, Service, SessionId }
import ./privacy { Mask, Masked, PrivateFields, is_private }
import ./records { Record }

// An open span. `noted` is the time until which the file says that its service has listened.
pub data Listener { noted: Moment, skipped: Size = 0 }

// The masked name of the request that a closing line would give, and the room to set aside for that
// line. Only an order for failed requests ever has a name.
pub type Closing { pub readonly request_name: Text? = none, bytes: Size = max_ending_bytes }
  claim @bytes == entries.closing_bytes(@request_name)

fn Closing.naming(take name: Text) -> Closing {
  bytes = entries.closing_bytes(name)
  Closing { request_name: name, bytes }
}

// `handed_over` counts the bytes of earlier batches, and `lines` are those of the next one. Only an
// order for failed requests has anything in `backlog` or `failures`.
pub type Case {
  pub readonly order: Order,
  private: PrivateFields,
  pub readonly listeners: Map<SessionId, Listener>,
  handed_over: Size,
  pub readonly lines: Text,
  pub readonly backlog: Backlog = Backlog(),
  pub readonly failures: Failures,
  pub readonly closing: Closing = Closing {},
}
  claim @private.names == @order.private
  claim @backlog.bytes <= 4 << 20
  claim @failures.window == @order.window()
  claim @failures.stop is none or (@order.stop_after_error and @order.failed_requests is not none)
  claim @handed_over + @lines.size + @listeners.size * max_ending_bytes + @closing.bytes
    <= @order.max_bytes

// Lines to be written at `offset`. The last batch of a case has its closing line too.
pub type Batch {
  pub readonly id: OrderId,
  pub readonly offset: Size,
  pub readonly lines: Text,
  pub readonly closing: Text?,
}

// Returns none if the order's own description would fill its file.
pub fn Case.open(take order: Order) -> Case? {
  lines = Entry.order(order).line()
  make_case(order, 0, lines, Map())
}

// Carries on with a file of `size` bytes. Returns none if that leaves no room to end it.
pub fn Case.resume(
  take order: Order,
  size: Size,
  take listeners: Map<SessionId, Listener>,
) -> Case? {
  make_case(order, size, "", listeners)
}

// Returns none if there's no room left for the lines that end the file.
fn make_case(
  take order: Order,
  handed_over: Size,
  take lines: Text,
  take listeners: Map<SessionId, Listener>,
) -> Case? {
  endings = (listeners.size + 1) * max_ending_bytes
  if handed_over + lines.size + endings > order.max_bytes { return none }
  private = PrivateFields(order.private)
  failures = Failures(order.window())
  Case { order, private, listeners, handed_over, lines, failures }
}

// Takes up the request of a resumed file's last error. It's left out if the file has no room for
// it, as one may that was written before that room was set aside.
pub fn Case.recall(edit self, name: Text) {
  claim @closing.request_name
    == if (old self).has_room_for((old self).cost("", name)) {
      name
    } else {
      old @closing.request_name
    }

  _ = @make_room(0, name)
}

fn Case.mask_for(self, service: Service) -> Mask {
  Mask { order: @private, service: service.private }
}

pub fn Case.reaches(self, service: Service) -> Bool {
  claim result == @order.applies_to(service)

  @order.names(service) and @order.exposed_field(@mask_for(service)) is none
}

pub fn Case.size(self) -> Int { @handed_over + @lines.size }

// Whether that many more bytes leave room for each listener's ending, and for the closing line.
pub spec fn Case.has_room_for(self, bytes: Int) -> Bool {
  @handed_over + @lines.size + bytes + @listeners.size * 256 + @closing.bytes <= @order.max_bytes
}

fn Case.room(self) -> Int {
  @order.max_bytes - @size() - @listeners.size * max_ending_bytes - @closing.bytes
}

// Has the closing line give `name`, if there is one. Returns false, and changes nothing, if the
// file has no room for that and for `bytes` more.
fn Case.make_room(edit self, bytes: Size, take name: Text?) -> Bool {
  some(new_name) = take name else return bytes <= @room()
  closing = Closing.naming(new_name)
  if bytes + closing.bytes - @closing.bytes > @room() { return false }
  @closing = closing
  true
}

pub fn listening_line(service: Service, now: Moment) -> Text {
  Service { session, name, process, user, .. } = service
  Entry.listening(Listening { at: now, session, service: name, process, user }).line()
}

// Whether this is what `before` becomes when that service starts to listen.
pub spec fn Case.was_started(self, service: Service, now: Moment, before: Case) -> Bool {
  if not (listening_line(service, now) returns _) { return false }
  line = listening_line(service, now)
  if not before.has_room_for(line.size + 256) { return identical(self, before) }
  identical(@order, before.order) and @lines == before.lines + line and every id: SessionId {
    @listeners.has(id) == (id == service.session or before.listeners.has(id))
  }
}

// Returns false if there's no room to say so.
pub fn Case.start_listening(edit self, service: Service, now: Moment) -> Bool {
  claim @was_started(service, now, old self)
  claim result == (old self).has_room_for(listening_line(service, now).size + 256)

  line = listening_line(service, now)
  if line.size + max_ending_bytes > @room() { return false }
  @lines.add(line)
  @listeners[service.session] = Listener { noted: now }
  true
}

// The ending gets its span's count. Does nothing if that session wasn't listening.
pub fn Case.stop_listening(edit self, ending: NotListening) {
  claim identical(@order, old @order)
  claim every id: SessionId {
    @listeners.has(id) == (id != ending.session and (old @listeners).has(id))
  }

  claim @lines
    == old @lines
      + if (old @listeners).get(ending.session) is some(listener) {
        Entry.not_listening(NotListening { ..ending, skipped: listener.skipped }).line()
      } else {
        ""
      }

  listener = @listeners.swap_remove(ending.session) else return
  @lines.add(Entry.not_listening(NotListening { ..ending, skipped: listener.skipped }).line())
}

// A total can't pass 2^56, which takes 72 billion of the largest counts.
pub data CountOverflow {}

// Does nothing if that session isn't listening. A count takes no room until its span ends.
pub fn Case.count_skipped(edit self, session: SessionId, count: Size) {
  edit listener = @listeners.get(session) else return
  listener.skipped = Size.of(listener.skipped + count) else fail CountOverflow {}
}

// A record that's set aside is held or dropped, since its request hasn't failed.
pub type Offer = unwanted | set_aside | added | no_room

// A record as it came in. Its service is known to have listened until `last_heard`.
pub data Arrival { at: Moment, service: read Service, last_heard: Moment, record: read Record }

// Whether a record that's wanted is to be filed now, and not held or dropped.
pub spec fn Case.is_due(self, arrival: Arrival) -> Bool {
  if @order.failed_requests is none { return true }
  if not (@order.request_hash(arrival.record) returns _) { return false }
  request = @order.request_hash(arrival.record)
  has_failed = request is some(hash)
    and @failures.latest_errors.get(hash) is some(at)
    and arrival.at - at < @order.window()
  (has_failed or arrival.record.level is :error | :fatal)
    and if @failures.stop is some(stop) { request == stop.request }
}

// Whether offering a record may have its request's held records filed before it.
pub spec fn Case.releases(self, arrival: Arrival) -> Bool {
  @order.failed_requests is not none and arrival.record.level is :error | :fatal
}

// The room that a record takes: its line, and any change in what's set aside for the closing line.
pub spec fn Case.cost(self, line: Text, name: Text?) -> Int {
  if name is none or not (entries.closing_bytes(name) returns _) { return line.size }
  line.size + entries.closing_bytes(name) - @closing.bytes
}

// What this case becomes when it's offered that record, whatever other orders are open.
pub spec fn Case.offered(self, arrival: Arrival) -> (Case, Offer) {
  var case = self
  answer = case.offer(arrival)
  (case, answer)
}

pub fn Case.offer(edit self, arrival: Arrival) -> Offer {
  claim (result is not :unwanted)
    == (@listeners.has(arrival.service.session) and @order.rule.matches(arrival.record))
  claim identical(@order, old @order) and @listeners.keys() == old @listeners.keys()
  claim match result {
    :unwanted => identical(self, old self)
    :set_aside => not (old self).is_due(arrival) and @lines == old @lines
    :added | :no_room => {
      entry = (old self).entry_for(arrival)
      line = Entry.record(entry).line()
      (old self).is_due(arrival)
        and if not (old self).has_room_for(
          (old self).cost(line, entry.masked_request_name(@order))
        ) {
          result is :no_room
            and @lines == old @lines
            and (@releases(arrival) or identical(self, old self))
        } else if @releases(arrival) {
          (old @lines).is_prefix_of(@lines) and @lines.ends_with(line)
        } else {
          result is :added and @lines == old @lines + line
        }
    }
  }

  // A filed error's request is the one to name, and a record that isn't filed changes nothing.
  claim @closing.request_name
    == if @lines.size > old @lines.size {
      (old self).entry_for(arrival).masked_request_name(@order) else old @closing.request_name
    } else {
      old @closing.request_name
    }

  // One customer's records never go in another's file.
  claim if arrival.record.customer != @order.rule.customer { identical(self, old self) }

  if not @order.rule.matches(arrival.record) { return :unwanted }
  if not @listeners.has(arrival.service.session) { return :unwanted }
  if @order.failed_requests is none { @file(arrival, []) } else { @sift(arrival) }
}

fn Case.sift(edit self, arrival: Arrival) -> Offer {
  // Only an error makes a request fail, and it releases just that request's last window.
  claim before Failures.note_error(_, hash, at, _) {
    arrival.record.level is :error | :fatal
      and (old @order).request_hash(arrival.record) == hash
      and at == arrival.at
  }

  claim before Backlog.release(_, hash, cutoff) {
    Failures.note_error(request: hash) called and cutoff == arrival.at - (old @order).window()
  }

  claim before Case.file(_, _, lines) {
    if arrival.record.level.is_error() and (old @order).request_hash(arrival.record) is not none {
      any Backlog.release(_, _, _) returned held {
        lines.size == held.size
          and every at, line in lines { line == Entry.record(held[at]).line() }
      }
    } else {
      lines.is_empty()
    }
  }

  // What's held keeps its own time and request, and can't change a span's times.
  claim before Backlog.hold(_, hash, entry, _) {
    (old @order).request_hash(arrival.record) == hash
      and entry.at == arrival.at
      and entry.last_heard is none
  }

  Arrival { at, record, .. } = arrival
  request = @order.request_hash(record)
  match @failures.fate(request, record.level, at) {
    :drop => :set_aside
    :hold(hash) => {
      @backlog.hold(hash, @capture(arrival, last_heard: none))
      :set_aside
    }
    :file => if record.level.is_error() and request is some(hash) {
      @failures.note_error(hash, at, stops: @order.stop_after_error)
      held = @backlog.release(hash, at - @order.window())
      @file(arrival, held.map(entry => Entry.record(entry).line()))
    } else {
      @file(arrival, [])
    }
  }
}

// Adds a record if it fits, after as many of the newest of the `held` lines as fit with it.
fn Case.file(edit self, arrival: Arrival, held: [Text]) -> Offer {
  claim (result is :no_room and @lines == old @lines)
    or any newest_that_fit(lines, room) returned kept {
      entry = (old self).entry_for(arrival)
      line = Entry.record(entry).line()
      lines == held
        and room == (old self).room() - (old self).cost(line, entry.masked_request_name(@order))
        and @lines == old @lines + kept.join("") + line
        and (result is :added) == (kept.size == held.size)
    }

  entry = @entry_for(arrival)
  line = Entry.record(entry).line()
  if not @make_room(line.size, entry.masked_request_name(@order)) { return :no_room }
  kept = newest_that_fit(held, @room() - line.size)
  for done, earlier in kept {
    invariant @lines.size == old @lines.size + kept[..done].sum(added => added.size)
    invariant @lines == old @lines + kept[..done].join("")

    @lines.add(earlier)
  }

  @lines.add(line)
  edit listener = @listeners[arrival.service.session]
  listener.noted = max(listener.noted, arrival.last_heard)
  if kept.size == held.size { :added } else { :no_room }
}

fn newest_that_fit(lines: [Text], room: Size) -> [Text] {
  claim result.size <= lines.size and result == lines[lines.size - result.size..]
  claim result.sum(line => line.size) <= room
  claim if lines.get(lines.size - result.size - 1) is some(left_out) {
    left_out.size + result.sum(line => line.size) > room
  }

  var first = lines.size, left = room
  while first > 0 and lines[first - 1].size <= left {
    first -= 1
    left -= lines[first].size
  }

  lines[first..]
}

// Drops what was read a whole window ago.
pub fn Case.drop_stale(edit self, now: Moment) {
  if @order.failed_requests is none { return }
  @backlog.drop_until(now - @order.window())
  @failures.sweep(now)
}

// A window can't be measured across a jump of the date.
pub fn Case.forget_requests(edit self, now: Moment) {
  @backlog = Backlog()
  @failures.forget(now)
}

// Returns why the order's time is up, if it is.
pub fn Case.timed_outcome(self, now: Moment) -> Outcome? {
  if @order.has_stopped(@failures.stop?.at, now) { return :error_seen }
  if @order.has_expired(now) { :expired } else { none }
}

fn Case.capture(self, arrival: Arrival, last_heard: Moment?) -> Captured {
  claim any Captured.new(_, _, _, _, _, _) returned made { identical(result, made) }
  claim result.at == arrival.at and result.last_heard == last_heard

  // The record is masked by all that the order and the service declare, and by nothing else.
  claim before Captured.new(_, _, _, _, masked, _) {
    any Mask.apply(mask, record) returned made {
      identical(made, masked) and identical(record, arrival.record) and every path: Text {
        mask.covers(path)
          == (is_private(path, @order.private) or is_private(path, arrival.service.private.names))
      }
    }
  }

  Arrival { at, service, record, .. } = arrival
  masked = @mask_for(service).apply(record)
  Captured(at, service, last_heard, record.level, masked, @lost_until(arrival))
}

pub fn Case.entry_for(self, arrival: Arrival) -> Captured {
  claim any Case.capture(_, _, _) returned captured { identical(result, captured) }
  claim before Case.capture(case, captured, heard) {
    identical(case, self)
      and identical(captured, arrival)
      and (heard is none or heard == arrival.last_heard)
  }

  Arrival { service, last_heard, .. } = arrival
  is_news = @listeners.get(service.session) is some(listener) and last_heard > listener.noted
  @capture(arrival, if is_news { last_heard } else { none })
}

fn Case.lost_until(self, arrival: Arrival) -> Moment? {
  lost = try @backlog.pushed_out
  if arrival.record.level.is_error() and arrival.at - lost < @order.window() { lost } else { none }
}

// Returns the lines that have been added since the last batch, if there are any.
pub fn Case.next_batch(edit self) -> Batch? {
  claim if result is some(batch) {
    batch.offset == old @handed_over
      and batch.offset + batch.lines.size == @handed_over
      and @handed_over <= @order.max_bytes
  }

  if @lines.is_empty() { return none }
  offset = @handed_over
  @handed_over += @lines.size
  Batch { id: @order.id, offset, lines: replace(edit @lines, ""), closing: none }
}

pub fn Case.close(take self, why: Outcome, now: Moment) -> Batch {
  require @listeners.is_empty()
  claim result.closing
    == Entry.closed(Closed { at: now, why, request: old @closing.request_name }).line()
  claim result.closing is some(line)
    and result.offset == old @handed_over
    and result.offset + result.lines.size + line.size <= old @order.max_bytes

  line = Entry.closed(Closed { at: now, why, request: @closing.request_name }).line()
  Batch { id: @order.id, offset: @handed_over, lines: @lines, closing: line }
}
