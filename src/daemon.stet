// The event loop. One task owns all the state, and handles what has arrived a round at a time.
import conns { Conns }
import json { Json }
import net
import sockets
import streams
import tasks
import ./answers
import ./archive { Archive }
import ./backlog
import ./cases
import ./clocks
import ./control { Refused, Reply }
import ./desk { Desk }
import ./entries { Interruption }
import ./failures
import ./history
import ./home { Home }
import ./messages { FromService, ToService, max_silence }
import ./orders { Service, SessionId }
import ./presence
import ./privacy { FieldName, PrivateFields }
import ./records
import ./restore

const tick_interval = 1s
const max_services = 512

// However many services try to connect, an engineer can still cancel an order.
const max_connections = max_services + 64

// This is room for a few rounds of the largest instructions.
const max_unsent_bytes = 4 * answers.max_open_orders * control.max_line_bytes

pub data Options { private: List<FieldName>, support_group: Int?, service_group: Int? }

// A caller's role is set by the socket that it came to.
table Role | max_line_bytes: Size {
  engineer | control.max_line_bytes
  service  | messages.max_line_bytes
}

// `last_line` is by the steady clock, so that setting the date disconnects nobody.
type Peer {
  role: Role,
  who: sockets.Credentials,
  lines: streams.LineReader,
  last_line: MonotonicTime,
}

// A connection leaves `peers` when it starts to close, and `service_slots` when it has closed.
// `now` is when this round began, and `reading` is what the clocks said then.
type Daemon {
  private: List<FieldName>,
  state: Desk,
  files: Archive,
  orders_socket: net.Conn,
  services_socket: net.Conn,
  connections: Conns<SessionId>,
  peers: Map<SessionId, Peer> = Map(),
  service_slots: Set<SessionId> = Set(),
  last_session: Int = 0,
  now: Moment,
  reading: clocks.Reading,
  next_tick: MonotonicTime,
}

// Serves until a signal arrives. The open orders are left for the next run.
pub fn run(folder: Home, options: Options) {
  // The operator's private names apply to every service.
  claim before Desk.connect(_, service, _) { options.private.is_prefix_of(service.private.names) }

  // A record has no other way into a case file.
  claim never uses entries.Captured.new except [Desk.route]
  claim never uses entries.Captured.new except [cases.Case.capture]

  // Nothing but a record can make a request fail, or release what's held for it.
  claim never uses failures.Failures.note_error except [cases.Case.sift]
  claim never uses backlog.Backlog.release except [cases.Case.sift]

  // Nothing but a service's own lines can begin or extend its span.
  claim never uses Desk.confirm except [Daemon.hear_service]
  claim never uses Desk.pong except [Daemon.hear_service]
  claim never uses presence.Presence.pong except [Desk.pong]

  _lock = folder.take_over()
  sockets.receive_signals([:term, :int, :hup], signals => {
    var daemon = Daemon.start(folder, options)
    Log.line("ready, with {daemon.state.open.size} orders open")
    loop {
      (_, signal) = tasks.race(() => daemon.wait(), () => signals.next())
      daemon.run_round()
      if signal is not none { break }
    }

    daemon.stop()
  })
}

fn Daemon.start(folder: Home, options: Options) -> Daemon {
  var state = Desk.new(), files = Archive.open(folder.cases(), options.support_group)
  reading = clocks.read()
  restore.all_orders(edit files, edit state, reading.now())
  Daemon {
    private: options.private,
    state,
    files,
    orders_socket: home.listen(folder.orders_socket(), options.support_group),
    services_socket: home.listen(folder.services_socket(), options.service_group),
    connections: Conns<SessionId>.new(conns.Limits {
      max_unsent_bytes,
      max_connections,
      idle_timeout: forever,
      write_timeout: max_silence,
    }),
    now: reading.now(),
    reading,
    next_tick: Clock.monotonic(),
  }
}

fn Daemon.wait(edit self) {
  listeners = [@orders_socket.id(), @services_socket.id()]
  limit = if @files.repairs.due() is none { @next_tick - Clock.monotonic() } else { 1ms }
  tasks.limit_waits(limit, () => @connections.wait_and_accept(listeners))
}

fn Daemon.run_round(edit self) {
  claim before Daemon.receive(daemon, _, _) {
    any Desk.expire(_, at) returned _ { at == daemon.now }
  }

  // So no service from before a jump of the date is heard, or sees an order expire, after it.
  claim before Desk.expire(state, at) {
    any clocks.read() returned reading {
      at == reading.now()
        and if reading.has_jumped_since(old @reading) {
          every id: SessionId { not state.is_connected(id) }
        }
    }
  }

  claim every id: SessionId { @state.is_up_to_date(id) }

  // Nobody is served meanwhile, so a round mustn't take as long as reading a whole case file.
  claim history.read never called

  // These come before the input, so that after a stall nothing late is taken to be on time.
  @read_clocks()
  @state.expire(@now)
  @state.drop_stale(@now)
  @dismiss_silent_peers()

  while @connections.next() is some(event) {
    match take event {
      :accepted(connection, listener) => {
        @accept(connection, if listener == @orders_socket.id() { :engineer } else { :service })
      }
      :data(id, bytes) => {
        @receive(id, bytes)

        // Otherwise a round would hold all its input once for each order.
        @files.write(edit @state)
      }
      :read_closed(id) => @hang_up(id, :disconnected)
      :closed(id, _) => {
        @hang_up(id, :disconnected)
        @service_slots.swap_remove(id)
      }
      :writable(_) => {}
    }
  }

  @files.write(edit @state)
  if Clock.monotonic() >= @next_tick { @tick() }
  @files.repair(@now)

  // This comes last, since any of the steps above may have ended an order.
  @send_instructions()
}

fn Daemon.send_instructions(edit self) {
  claim every id: SessionId { @state.is_up_to_date(id) }

  for id in @state.connected() {
    if @state.next_instructions(id) is some(current) { @send(id, ToService.instructions(current)) }
  }
}

// A connection's times are compared with each other, so none may outlast a jump of the date.
fn Daemon.read_clocks(edit self) {
  earlier = replace(edit @reading, clocks.read())
  @now = @reading.now()
  if not @reading.has_jumped_since(earlier) { return }
  @state.forget_requests(@now)
  services = @state.connected()
  for done, id in services {
    invariant every left: SessionId {
      if @state.is_connected(left) { services[done..].has(left) }
    }

    @hang_up(id, :date_changed)
  }
}

fn Daemon.tick(edit self) {
  @files.sync(edit @state)
  for id in @state.connected() {
    @state.ping(id, @now)
    @send(id, ToService.ping)
  }

  @next_tick = Clock.monotonic() + tick_interval
}

fn Daemon.stop(edit self) {
  for id in @state.connected() { @state.disconnect(id, :daemon_stopped, @now) }
  @files.write(edit @state)
  @files.sync(edit @state)
  @files.repair_all(@now)
}

fn Daemon.dismiss_silent_peers(edit self) {
  cutoff = Clock.monotonic() - max_silence
  silent = @peers.filter_map((id, peer) => if peer.last_line < cutoff { id } else { none })
  for id in silent { @refuse(id, "nothing came for {max_silence}", :unresponsive) }
}

fn Daemon.accept(edit self, take connection: net.Conn, role: Role) {
  :known(who) = Sockets.peer_credentials(connection)
    else return Log.line("a caller was turned away, since the system can't say who it is")

  if role is :service and @service_slots.size >= max_services {
    return Log.line("process {who.process} was turned away: {max_services} services are connected")
  }

  @last_session += 1
  id = SessionId(@last_session)
  if not @connections.add(id, connection) { panic("a connection is accepted only if there's room") }
  if role is :service { @service_slots.add(id) }
  lines = streams.LineReader.new_fail_fast(role.max_line_bytes)
  @peers[id] = Peer { role, who, lines, last_line: Clock.monotonic() }
}

fn Daemon.receive(edit self, id: SessionId, take bytes: List<u8>) {
  loop {
    edit peer = @peers.get(id) else return
    has_line = peer.lines.next_from_buffer(edit bytes, false) catch _ {
      return @refuse(id, "the line is too long", :bad_message)
    }

    if not has_line { return }
    peer.last_line = Clock.monotonic()
    (who, line) = (peer.who, copy peer.lines.line())
    match peer.role {
      :engineer => @answer_engineer(id, who, line)
      :service => @hear_service(id, who, line) catch e {
        reason = match e {
          json.Error(mistake) => "{mistake}"
          Refused(refused) => refused.reason
          desk.UnsentRevision(_) => "that revision hasn't been sent"
          cases.CountOverflow(_) => "a span can't count any more skipped lines"
        }

        @refuse(id, reason, :bad_message)
      }
    }
  }
}

fn Daemon.answer_engineer(edit self, id: SessionId, who: sockets.Credentials, line: [u8]) {
  context = answers.Context { user: who.user, now: @now, private: @private }
  @send(id, answers.answer(line, context, edit @state, edit @files))
  @hang_up(id, :disconnected)
}

fn Daemon.hear_service(edit self, id: SessionId, who: sockets.Credentials, line: [u8]) {
  claim before Desk.connect(_, service, _) {
    any json.decode_strict<FromService>(_) returned said {
      said is :hello(hello) and service.private.names == old @private + hello.private
    }
  }

  // Only the service's own word shows that it's listening.
  claim before Desk.confirm(_, session, revision, _) {
    session == id and any json.decode_strict<FromService>(_) returned said {
      said is :applied(applied) and applied.revision == revision
    }
  }

  claim before Desk.pong(_, session) {
    session == id and any json.decode_strict<FromService>(_) returned said { said is :pong }
  }

  claim Desk.pong.calls.size <= 1

  // Reading is strict, so that a misspelled "private" can't leave a field unmasked.
  message = json.decode_strict<FromService>(line)
  if (message is :hello(_)) == @state.is_connected(id) {
    fail Refused { reason: "hello must come first, and only once" }
  }

  match message {
    :hello(hello) => {
      sockets.Credentials { process, user, .. } = who
      private = PrivateFields(@private + hello.private)
      @state.connect(Service { session: id, name: hello.service, process, user, private }, @now)
      Log.line("service {hello.service} has connected, from process {process}")
    }
    :applied(applied) => @state.confirm(id, applied.revision, @now)
    :record(logged) => @state.route(id, records.parse(logged.record.text()), @now)
    :skipped(skipped) => @state.count_skipped(id, skipped.lines)
    :pong => @state.pong(id)
  }
}

// A peer that has stopped reading is cut off, and the next round hears that it's gone.
fn Daemon.send<T: Json>(edit self, id: SessionId, message: T) {
  if @connections.send(id, json.encode(message) + "\n") is :full { @connections.abort(id) }
}

// A refusal is written the same way in both protocols.
fn Daemon.refuse(edit self, id: SessionId, reason: Str, why: Interruption) {
  @send(id, Reply.refused(Refused { reason }))
  @hang_up(id, why)
}

fn Daemon.hang_up(edit self, id: SessionId, why: Interruption) {
  claim every other: SessionId {
    @state.is_connected(other) == (other != id and (old @state).is_connected(other))
  }

  if @state.is_connected(id) { Log.line("service {@state.service(id).name} is gone: {why}") }
  @state.disconnect(id, why, @now)
  if @peers.swap_remove(id) is not none { @connections.close(id) }
}
