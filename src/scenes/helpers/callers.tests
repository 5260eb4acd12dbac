// Talks to the daemon over its sockets, as an engineer's client or a service would.
import json
import net
import streams
import tasks
import server/scenarios { main_host, wait }
import /src/messages

pub data Caller { connection: net.Conn, lines: streams.LineReader }

pub fn Caller.new(socket: Path) -> Caller {
  connection = main_host().run_function(() => net.connect_at(socket) catch e { panic("{e}") })
  Caller { connection, lines: streams.LineReader.new(1 << 20) }
}

pub fn Caller.say(self, line: Str) {
  @connection.add("{line}\n") catch e { panic("{e}") }
}

// Returns none once the daemon has hung up.
pub fn Caller.hear(edit self) -> Text? {
  has_line = tasks.limit_waits(1m, () => @connection.next_line(edit @lines)) catch e {
    panic("{e}")
  }

  if has_line { @lines.line().utf8_lossy() } else { none }
}

pub const order_line = `{"type":"place","rule":{"customer":"acme"},"seconds":60,"max_bytes":4096}`

pub fn ask(line: Str) -> Text {
  var caller = Caller("run/orders.sock")
  caller.say(line)
  caller.hear() else panic("there was no reply")
}

pub fn is_listed(customer: Str) -> Bool { ask(`{"type":"list"}`).contains(customer) }

pub fn connect_service(name: Str) -> Caller {
  caller = Caller("run/services.sock")
  caller.say(`{"type":"hello","private":["phone"],"service":` + json.quote(name) + "}")
  caller
}

// `customers` are those that its first instructions have to ask for.
pub fn listening_service(name: Str, customers: [Text] = ["acme"]) -> Caller {
  var service = connect_service(name)
  expect service.apply() == customers
  service
}

// Answers pings until instructions come, confirms those, and returns their customers.
pub fn Caller.apply(edit self) -> List<Text> {
  loop {
    match json.try_decode<messages.ToService>(@hear() else panic("the daemon hung up")) {
      some(:ping) => @say(`{"type":"pong"}`)
      some(:instructions(told)) => {
        @say(json.object().put("type", "applied").put("revision", told.revision).finish())
        return told.rules.map(rule => rule.customer)
      }
      else => panic("the daemon refused the service")
    }
  }
}

// Answers that many pings, which come a second apart.
pub fn Caller.answer_pings(edit self, count: Int) {
  for _ in 0..count {
    expect @hear() == `{"type":"ping"}`
    @say(`{"type":"pong"}`)
  }
}

pub fn record_message(logged: Str) -> Text { `{"type":"record","record":` + logged + "}" }

// Waits a moment, so that different services' records are read in the order sent.
pub fn Caller.send(self, logged: Str) {
  @say(record_message(logged))
  wait(10ms)
}
