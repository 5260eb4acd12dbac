// The event loop. One task owns all the state, and handles what has arrived a round at a time.
import conns { Conns }
import json { Json }
import net
import sockets
import streams
import tasks
import ./answers
import ./archive { Archive }
import ./desk { Desk }
import ./home { Home }
import ./orders { SessionId }
import ./privacy { FieldName }
import ./requests { Refused, Reply }

const tick_interval = 1s
const repair_interval = 1m
const max_silence = 15s
const max_engineers = 64

// This is room for a few rounds of the largest instructions.
const max_unsent_bytes = 4 * answers.max_open_orders * requests.max_line_bytes

pub data Options { private: List<FieldName>, support_group: Int? }

// `last_line` is by the steady clock, so that setting the date disconnects nobody.
type Peer { who: sockets.Credentials, lines: streams.LineReader, last_line: MonotonicTime }

// `peers` has the connections that aren't closing yet. `now` is when this round began.
type Daemon {
  private: List<FieldName>,
  state: Desk,
  files: Archive,
  orders_socket: net.Conn,
  connections: Conns<SessionId>,
  peers: Map<SessionId, Peer> = Map(),
  last_session: Int = 0,
  now: Moment,
  next_tick: MonotonicTime,
  next_repair: MonotonicTime,
}

// Serves until a signal arrives. The open orders are left for the next run.
pub fn run(folder: Home, options: Options) {
  _lock = folder.take_over()
  sockets.receive_signals([:term, :int, :hup], signals => {
    var daemon = Daemon.start(folder, options)
    Log.line("ready, with {daemon.state.open.size} orders open")
    loop {
      (_, signal) = tasks.race(() => daemon.wait(), () => signals.next())
      daemon.run_round()
      if signal is not none { break }
    }

    daemon.stop()
  })
}

fn Daemon.start(folder: Home, options: Options) -> Daemon {
  var state = Desk.new(), files = Archive.open(folder.cases(), options.support_group)
  files.restore(edit state, Clock.now())
  Daemon {
    private: options.private,
    state,
    files,
    orders_socket: home.listen(folder.orders_socket(), options.support_group),
    connections: Conns<SessionId>.new(conns.Limits {
      max_unsent_bytes,
      max_connections: max_engineers,
      idle_timeout: forever,
      write_timeout: max_silence,
    }),
    now: Clock.now(),
    next_tick: Clock.monotonic(),
    next_repair: Clock.monotonic(),
  }
}

fn Daemon.wait(edit self) {
  listeners = [@orders_socket.id()]
  tasks.limit_waits(@next_tick - Clock.monotonic(), () => @connections.wait_and_accept(listeners))
}

fn Daemon.run_round(edit self) {
  // These come before the input, so that after a stall nothing late is taken to be on time.
  @now = Clock.now()
  @state.expire(@now)
  @dismiss_silent_peers()

  while @connections.next() is some(event) {
    match take event {
      :accepted(connection, _) => @accept(connection)
      :data(id, bytes) => @receive(id, bytes)
      :read_closed(id) | :closed(id, _) => @hang_up(id)
      :writable(_) => {}
    }
  }

  @files.write(edit @state)
  if Clock.monotonic() >= @next_tick { @tick() }
}

fn Daemon.tick(edit self) {
  @files.sync(edit @state)
  if Clock.monotonic() >= @next_repair {
    @files.repair(@now)
    @next_repair = Clock.monotonic() + repair_interval
  }

  @next_tick = Clock.monotonic() + tick_interval
}

fn Daemon.stop(edit self) {
  @files.sync(edit @state)
  @files.repair(@now)
}

fn Daemon.dismiss_silent_peers(edit self) {
  cutoff = Clock.monotonic() - max_silence
  silent = @peers.filter_map((id, peer) => if peer.last_line < cutoff { id } else { none })
  for id in silent { @refuse(id, "nothing came for {max_silence}") }
}

fn Daemon.accept(edit self, take connection: net.Conn) {
  :known(who) = Sockets.peer_credentials(connection)
    else return Log.line("a caller was turned away, since the system can't say who it is")

  @last_session += 1
  id = SessionId(@last_session)
  if not @connections.add(id, connection) { panic("a connection is accepted only if there's room") }
  lines = streams.LineReader.new_fail_fast(requests.max_line_bytes)
  @peers[id] = Peer { who, lines, last_line: Clock.monotonic() }
}

fn Daemon.receive(edit self, id: SessionId, take bytes: List<u8>) {
  loop {
    edit peer = @peers.get(id) else return
    has_line = peer.lines.next_from_buffer(edit bytes, false) catch _ {
      return @refuse(id, "the line is too long")
    }

    if not has_line { return }
    context = answers.Context { user: peer.who.user, now: @now, private: @private }
    @send(id, answers.answer(peer.lines.line(), context, edit @state, edit @files))
    @hang_up(id)
  }
}

// A peer that has stopped reading is cut off, and the next round hears that it's gone.
fn Daemon.send<T: Json>(edit self, id: SessionId, message: T) {
  if @connections.send(id, json.encode(message) + "\n") is :full { @connections.abort(id) }
}

fn Daemon.refuse(edit self, id: SessionId, reason: Str) {
  @send(id, Reply.refused(Refused { reason }))
  @hang_up(id)
}

fn Daemon.hang_up(edit self, id: SessionId) {
  if @peers.swap_remove(id) is not none { @connections.close(id) }
}
