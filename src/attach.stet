// Speaks for a service that only prints its log. It reads that on standard input, and passes on the
// records that the daemon's instructions ask for.
import error
import json
import net
import streams
import system
import tasks
import ./home { Home }
import ./log_filter { LogFilter }
import ./messages { Applied, Hello, ToService, line_of }
import ./pings { Pings }
import ./rules { Rule }

const retry_interval = 1s

// The service's own output backs up while this waits for the daemon, so it soon gives up.
const patience = 2s

// Before it answers a ping, this waits a moment for input.
const pong_delay = 10ms

const chunk_bytes = 64 << 10

// The instructions go with the connection, so none outlasts the daemon that gave them.
type Link {
  connection: net.Conn,
  lines: streams.LineReader,
  last_line: MonotonicTime,
  wanted: List<Rule>? = none,
  pings: Pings = Pings(),
}

fn Link.open(folder: Home, hello: Hello) -> Link {
  connection = tasks.limit_waits(100ms, () => net.connect_at(folder.services_socket()))
  lines = streams.LineReader.new(system.no_limit)
  link = Link { connection, lines, last_line: Clock.monotonic() }
  link.send(line_of(:hello(hello)))
  link
}

// Each chunk has its own time limit, so that a long line can reach a daemon that's only slow.
fn Link.send(self, lines: [u8]) {
  for chunk in lines.chunks(chunk_bytes) {
    tasks.limit_waits(patience, () => @connection.add(chunk))
  }
}

// Takes in whatever the daemon has sent, without waiting for more.
fn Link.catch_up(edit self) {
  var bytes = List<u8>()
  if Net.read_some(@connection, edit bytes, 64 << 10) is not :ok(_) {
    fail error.other("it hung up")
  }

  while @lines.next_from_buffer(edit bytes, false) {
    @last_line = Clock.monotonic()
    match json.decode<ToService>(@lines.line()) {
      :ping => @pings.add()
      :instructions(current) => {
        @wanted = current.rules
        @send(line_of(:applied(Applied { revision: current.revision })))
      }
      :refused(refused) => fail error.other("it refused this service: {refused.reason}")
    }
  }

  if Clock.monotonic() - @last_line > messages.max_silence { fail error.other("it's silent") }
}

// `next_attempt` is when to try connecting again, if there's no link.
type Relay {
  folder: Home,
  hello: Hello,
  filter: LogFilter,
  link: Link? = none,
  next_attempt: MonotonicTime,
}

// Returns when the input ends.
pub fn run(folder: Home, hello: Hello) {
  var relay = Relay { folder, hello, filter: LogFilter(), next_attempt: Clock.monotonic() }
  relay.await_instructions()

  // A read drops the part of a packet that doesn't fit, so there's room for the longest line.
  var buffer = List.filled(messages.max_line_bytes, u8(0))
  loop {
    var bytes = List<u8>()
    found = relay.read(edit buffer, edit bytes)
    relay.keep_in_touch()

    // The daemon works on one chunk while this prepares the next.
    for chunk in bytes.chunks(chunk_bytes) { relay.forward(chunk, is_last: false) }
    match found {
      :input | :nothing => relay.answer_pings(bytes.size, is_emptied: found is :nothing)
      :end => break
      :failure => fail error.other("standard input can't be read")
    }

    relay.filter.report_if_due()
  }

  relay.forward([], is_last: true)
  relay.filter.report()
}

// What a read of standard input found.
type Found = input | nothing | end | failure

// Waits for input, and adds it to `bytes`. While a ping is unanswered, this reads on to find out
// whether any is left, since a terminal gives one line at a time, and some sockets one packet.
fn Relay.read(edit self, edit buffer: [u8], edit bytes: List<u8>) -> Found {
  if edit @link is some(link) { link.pings.begin_read() }
  owes_pongs = @link is some(link) and not link.pings.is_empty()
  var found = read_input(edit buffer, edit bytes, () => @wait())

  // These reads don't wait, as a busy service's log may never pause.
  while owes_pongs and found is :input and bytes.size < chunk_bytes {
    found = read_input(edit buffer, edit bytes, () => { _ = tasks.sleep(0s) })
  }

  found
}

// Adds to `bytes` whatever comes before `wait` is over.
fn read_input(edit buffer: [u8], edit bytes: List<u8>, wait: concurrent fn()) -> Found {
  (answer, _) = tasks.race(() => Stdin.read_into(edit buffer), wait)
  match answer {
    :ok(size) => {
      bytes.extend(buffer[..size])
      :input
    }
    :timed_out | :canceled => :nothing
    :closed => :end
    :failed(_) | :malformed => :failure
  }
}

// Without this, a service's first records would always be missed.
fn Relay.await_instructions(edit self) {
  deadline = Clock.monotonic() + patience
  @keep_in_touch()
  while @link is some(link) and link.wanted is none and Clock.monotonic() < deadline {
    @wait()
    @keep_in_touch()
  }

  if @link?.wanted is none {
    Log.line("the daemon can't be reached yet, so this will keep trying")
  }
}

fn Relay.wait(self) {
  if @link is some(link) {
    limit = if link.pings.is_empty() { retry_interval } else { pong_delay }
    _ = tasks.limit_waits(limit, () => Net.wait_for_any([link.connection.id()], []))
  } else {
    _ = tasks.sleep(retry_interval)
  }
}

fn Relay.keep_in_touch(edit self) {
  if edit @link is some(link) {
    link.catch_up() catch e { @lose_link("{e}") }
  } else if Clock.monotonic() >= @next_attempt {
    // That there's no daemon has been logged once, and isn't news at each attempt.
    @link = Link.open(@folder, @hello) catch _ { none }
    @next_attempt = Clock.monotonic() + retry_interval
  }
}

fn Relay.answer_pings(edit self, bytes_read: Size, is_emptied: Bool) {
  edit link = @link else return
  pongs = link.pings.end_read(bytes_read, is_emptied)
  @send(line_of(:pong).repeat(pongs))
}

// Does nothing if there's no daemon.
fn Relay.send(edit self, lines: Str) {
  link = @link else return
  link.send(lines) catch e { @lose_link("{e}") }
}

fn Relay.lose_link(edit self, cause: LogLine) {
  Log.line("lost the daemon, so this will keep trying: {cause}")
  @link = none
}

fn Relay.forward(edit self, take chunk: List<u8>, is_last: Bool) {
  wanted: [Rule] = if @link?.wanted is some(rules) { rules } else { [] }
  outgoing = @filter.messages_for(chunk, is_last, wanted)
  @send(outgoing)
}
