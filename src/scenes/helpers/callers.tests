// Talks to the daemon over its sockets, as an engineer's client or a service would.
import json
import net
import streams
import tasks
import server/scenarios { main_host, wait }
import /src/messages

pub data Caller { connection: net.Conn, lines: streams.LineReader }

pub fn Caller.new(socket: Path) -> Caller {
  connection = main_host().run_function(() => net.connect_at(socket) catch e { panic("{e}") })
  Caller { connection, lines: streams.LineReader.new(1 << 20) }
}

pub fn Caller.say(self, line: Str) {
  @connection.add("{line}\n") catch e { panic("{e}") }
}

// Returns none once the daemon has hung up.
pub fn Caller.hear(edit self) -> Text? {
  has_line = tasks.limit_waits(1m, () => @connection.next_line(edit @lines)) catch e {
    panic("{e}")
  }

  if has_line { @lines.line().utf8_lossy() } else { none }
}

pub const order_line = `{"type":"place","rule":{"customer":"acme"},"seconds":60,"max_bytes":4096}`

pub fn ask(line: Str) -> Text {
  var caller = Caller("run/orders.sock")
  caller.say(line)
  caller.hear() else panic("there was no reply")
}

pub fn is_listed(customer: Str) -> Bool { ask(`{"type":"list"}`).contains(customer) }

pub fn connect_service(name: Str) -> Caller {
  caller = Caller("run/services.sock")
  caller.say(`{"type":"hello","private":["phone"],"service":` + json.quote(name) + "}")
  caller
}

pub fn listening_service(name: Str) -> Caller {
  var service = connect_service(name)
  expect service.apply() == ["acme"]
  service
}

// Answers pings until instructions come, confirms those, and returns their customers.
pub fn Caller.apply(edit self) -> List<Text> {
  loop {
    match json.try_decode<messages.ToService>(@hear() else panic("the daemon hung up")) {
      some(:ping) => @say(`{"type":"pong"}`)
      some(:instructions(told)) => {
        @say(json.object().put("type", "applied").put("revision", told.revision).finish())
        return told.rules.map(rule => rule.customer)
      }
      else => panic("the daemon refused the service")
    }
  }
}

// Answers that many pings, which come a second apart.
pub fn Caller.answer_pings(edit self, count: Int) {
  for _ in 0..count {
    expect @hear() == `{"type":"ping"}`
    @say(`{"type":"pong"}`)
  }
}

pub fn Caller.log(self, customer: Str, message: Str, level: Str = "debug") {
  record = json.object().put("customer", customer).put("level", level).put("message", message)
  secrets = record.put("phone", "555-0100").put("card", "4111-1111")
  @say(json.object().put("type", "record").object("record", secrets).finish())
}

// Waits a moment, so that different services' records are read in the order sent.
pub fn Caller.send(self, record: Str) {
  @say(`{"type":"record","record":` + record + "}")
  wait(10ms)
}

pub fn Caller.send_error(self, request: Str) { @send(request_record("error", request, "error")) }

// Sends one record from a service that declares "phone" private.
pub fn send_record(record: Str) {
  var service = connect_service("labels")
  _ = service.apply()
  service.say(`{"type":"record","record":` + record + "}")
  wait(1s)
}

pub fn log_line(customer: Str, message: Str) -> Text {
  record = json.object().put("customer", customer).put("level", "debug")
  record.put("message", message).put("phone", "555-0100").finish() + "\n"
}

// `request` is JSON.
pub fn request_record(message: Str, request: Str, level: Str = "debug") -> Text {
  start = json.object().put("customer", "acme").put("level", level).put("message", message)
  start.put("request", json.RawJson.read_json(request) else panic("it's JSON")).finish()
}

pub const record_line = `{"type":"record","record":{"customer":"acme","level":"debug"}}`

pub fn sized_record(bytes: Int, message: Str, request: Str, level: Str = "debug") -> Text {
  request_record(message.pad_end(bytes - request_record("", request, level).size), request, level)
}
