// These run the real main on a simulated machine, and talk to it over its sockets.
import net
import streams
import tasks
import server/scenarios {
  HostProcess, becomes_true, main_host, read_file, run_command, start_command, wait,
}

with scenarios

fn start_daemon() -> HostProcess {
  process = start_command("serve -d run --private card")
  expect becomes_true(5s, () => process.stderr().contains("ready"))
  process
}

fn with_daemon(scene: fn(HostProcess)) {
  scenarios.run(main, autostart: false, () => scene(start_daemon()))
}

type Caller { connection: net.Conn, lines: streams.LineReader }

fn Caller.new(socket: Path) -> Caller {
  connection = main_host().run_function(() => net.connect_at(socket) catch e { panic("{e}") })
  Caller { connection, lines: streams.LineReader.new(1 << 20) }
}

fn Caller.say(self, line: Str) {
  @connection.add("{line}\n") catch e { panic("{e}") }
}

// Returns none once the daemon has hung up.
fn Caller.hear(edit self) -> Text? {
  has_line = tasks.limit_waits(1m, () => @connection.next_line(edit @lines)) catch e {
    panic("{e}")
  }

  if has_line { @lines.line().utf8_lossy() } else { none }
}

fn ask(line: Str) -> Text {
  var caller = Caller("run/orders.sock")
  caller.say(line)
  caller.hear() else panic("there was no reply")
}

fn case_file(id: Int) -> Text {
  read_file("run/cases/{id}.jsonl") else panic("there's no file")
}

const order_line = `{"type":"place","rule":{"customer":"acme"},"seconds":60,"max_bytes":4096}`

test "an order outlasts a power failure, and then expires by itself" {
  with_daemon(_ => {
    expect ask(order_line).starts_with(`{"type":"placed","id":1,`)
    scenarios.power_loss()
    _ = start_daemon()
    wait(58s)
    expect ask(`{"type":"list"}`).contains("acme")
    wait(3s)
    expect case_file(1).ends_with("\"expired\"}\n")
  })
}

test "a folder has one daemon at a time" {
  with_daemon(first => {
    second = run_command("serve -d run")
    expect second.exit_code == 1 and second.stderr.contains("another daemon")
    first.signal(each(:term, :int))
    expect first.wait_for_exit(1s) == 0
    _ = start_daemon()
  })
}

test "a caller that says nothing, or too much, holds nobody up and is dropped" {
  with_daemon(_ => {
    var silent = Caller("run/orders.sock")
    expect ask("x".repeat(20_000)) == `{"type":"refused","reason":"the line is too long"}`
    expect silent.hear() == `{"type":"refused","reason":"nothing came for 15s"}`
    expect silent.hear() is none
  })
}

fn try_place(options: Str) -> scenarios.CommandResult {
  run_command("place -d run --customer acme {options}")
}

test "the commands place, list and cancel an order" {
  with_daemon(_ => {
    placed = try_place("--for 1h --max-size 1M --where query=a=b --service labels --level trace")
    expect placed.stdout.starts_with("order 1 is open until 2027-03-01T10:00")
    expect case_file(1)
      .contains(`"level":"trace","conditions":{"query":"a=b"}},"services":["labels"]`)
    expect run_command("list -d run").stdout.ends_with("{case_file(1).size}/1048576  (nobody)\n")

    expect run_command("cancel 1 -d run").stdout == "order 1 is canceled\n"
    expect run_command("cancel 1 -d run")
      == scenarios.CommandResult { exit_code: 1, stderr: "debug-orders: order 1 isn't open\n" }
    expect run_command("list -d run").stdout == "no orders are open\n"
  })
}

test "a mistake on the command line places nothing" {
  with_daemon(_ => {
    for options in [
      "--for 1h",
      "--max-size 1M",
      "--for 0s --max-size 1M",
      "--for 721h --max-size 1M",
      "--for 1h --max-size 2G",
      "--for 1h --max-size 1M --where route",
      "--for 1h --max-size 1M --where to=DE --where to=FR",
    ] {
      expect try_place(options).exit_code == 2
    }

    expect read_file("run/cases/1.jsonl") is none
  })
}
