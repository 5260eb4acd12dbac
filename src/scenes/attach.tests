// What `attach` passes on, what it counts as skipped, and when it answers a ping.
import json
import streams
import unix
import server/scenarios { HostProcess, main_host, start_command, wait }
import /src/home
import /src/main
import ./helpers/callers { Caller }
import ./helpers/commands {
  cancel, listing, place, run_attach, shown_span, start_attach, type_lines,
}
import ./helpers/logs { record }
import ./helpers/machine { start_daemon, with_daemon }
import ./helpers/written { case_file }

with scenarios

// Runs attach against a stand-in for the daemon, which has ordered acme's records.
fn with_attach(scene: fn(HostProcess, edit Caller)) {
  scenarios.run(main.main, autostart: false, () => {
    listener = main_host().run_function(() => {
      home.listen("services.sock", none) catch e { panic("{e}") }
    })

    service = start_command("attach labels -d .")
    :ok(connection) = Net.accept(listener) else panic("attach connects")
    var link = Caller { connection, lines: streams.LineReader.new(1 << 20) }
    link.say(`{"type":"instructions","revision":1,"rules":[{"customer":"acme"}]}`)
    for word in ["hello", "applied"] { expect link.hear() is some(line) and line.contains(word) }
    scene(service, edit link)
  })
}

test "attach passes on what's ordered, from the first line to the last" {
  with_daemon(_ => {
    place()
    phone = `"phone":"555-0100"`
    input = [
      record("first", more: phone),
      "starting up",
      record("other", customer: "bolt", more: phone),
      record("last", more: phone),
    ].join("\n")
    attached = run_attach(input, "--private phone")
    expect attached.exit_code == 0 and attached.stderr.contains("aren't records, such as 2")
    wait(1s)
    expect case_file(1).count(`"type":"record"`) == 2
    for word in ["first", "last"] { expect case_file(1).contains(word + `","phone":"[masked]"`) }
  })
}

test "attach says so if it has to start without instructions" {
  with_daemon(daemon => {
    place()
    daemon.signal(each(:term, :stop))
    wait(1s)
    attached = run_attach(record("dropped") + "\n")
    expect attached.stderr.contains("the daemon can't be reached yet")
  })
}

test "attach stays connected while it's idle, and follows a daemon that's restarted" {
  with_daemon(first => {
    place()
    service = start_attach()
    wait(40s)
    expect not case_file(1).contains("not_listening")

    (signal, why) = each((unix.SignalKind.term, "daemon_stopped"), (:kill, "not_recorded"))
    first.signal(signal)
    wait(3s)
    type_lines(service, record("in the gap"))
    _ = start_daemon()
    place(customer: "bolt")
    wait(2s)
    for customer in ["acme", "bolt"] {
      type_lines(service, record("afterward", customer: customer))
    }

    wait(1s)
    expect case_file(1).contains(why) and not case_file(1).contains("in the gap")
    for id in [1, 2] { expect case_file(id).count("afterward") == 1 }
  })
}

test "attach gives up on a daemon that takes nothing, but not on one that's slow" {
  with_attach((service, edit link) => {
    is_stuck = each(true, false)
    type_lines(service, record("x".repeat(1_000_000)))
    if is_stuck { wait(3s) }

    var heard = List<u8>()
    while not heard.has('\n') and Net.read(link.connection, edit heard, 64 << 10) is :ok(_) {
      wait(400ms)
    }

    expect heard.has('\n') == not is_stuck
    expect service.stderr().contains("lost the daemon") == is_stuck
  })
}

// The daemon takes a pong to mean that it has all that was logged before the ping.
test "attach answers a ping only after the input that was waiting" {
  with_attach((service, edit link) => {
    if each(true, false) { main_host().pause(1s) }
    type_lines(service, record("waiting"))
    for _ in 0..2 { link.say(`{"type":"ping"}`) }
    expect link.hear() is some(line) and line.contains("waiting")
    for _ in 0..2 { expect link.hear() == `{"type":"pong"}` }
  })
}

// A socket holds this much, and so does a pipe that has been enlarged.
test "attach answers a ping only after a backlog that takes several reads" {
  with_attach((service, edit link) => {
    main_host().pause(1s)
    type_lines(service, record("x".repeat(4000)), times: 50)
    link.say(`{"type":"ping"}`)
    for _ in 0..50 {
      expect link.hear() is some(line) and line.starts_with(`{"type":"record"`)
    }

    expect link.hear() == `{"type":"pong"}`
  })
}

// Records of 4 KB that are logged together, and then a ping.
data Burst { records: BurstSize, pause_ms: u8 }

type BurstSize = Int where 0 <= it <= 60
type Bursts = List<Burst> where it.size <= 4

test "each pong comes after all that was logged before its ping" (bursts: Bursts) {
  with_attach((service, edit link) => {
    for burst in bursts {
      main_host().pause(Duration.from_ms(burst.pause_ms))
      type_lines(service, record("x".repeat(4000)), times: burst.records)
      link.say(`{"type":"ping"}`)
    }

    var logged = 0, heard = 0
    for burst in bursts {
      logged += burst.records
      while (link.hear() else panic("attach hung up")) != `{"type":"pong"}` { heard += 1 }
      expect heard >= logged
    }
  })
}

test "attach says within a minute that it has skipped a line, and no more often" {
  with_daemon(_ => {
    place()
    service = start_attach()
    type_lines(service, "starting up")
    wait(5s)
    type_lines(service, `{"customer":"acme","level":"error","id":1,"id":2}`, times: 100)
    wait(1m)
    expect service.stderr().contains("such as 2: has a duplicate key")
    wait(5m)
    expect service.stderr().count("skipping") == 2
  })
}

test "a file says how many lines attach has skipped" {
  with_daemon(_ => {
    place()
    service = start_attach()
    for line in [
      `{"customer":"acme","level":50}`,
      "starting up",
      "",
      `{"level":"info","message":"health check"}`,
      `{"customer":"acme","level":"error","id":1,"id":2}`,
      `{"customer":"acme","level":"info"}`,
    ] {
      type_lines(service, line)
    }

    wait(2s)
    expect listing().ends_with("  labels (3 skipped)\n")
    expect shown_span()[4..] == ["1", "unknown", "-"]

    cancel()
    expect case_file(1).contains(`"why":"order_ended","skipped":3}`)
    expect shown_span()[4..] == ["1", "3", "order_ended"]
    expect scenarios.count_writes_containing("starting up") == 0
  })
}

type Fate = sent | counted | ignored

table Printed   | text: Str                               | fate: Fate {
  wanted        | `{"customer":"acme","level":"info"}`    | :sent
  unwanted      | `{"customer":"bolt","level":"info"}`    | :ignored
  empty         | ""                                      | :ignored
  spaces        | " \t\r"                                 | :ignored
  no_customer   | `{"level":50,"to":{"customer":"acme"}}` | :ignored
  null_customer | `{"customer":null,"level":"info"}`      | :counted
  numeric_level | `{"customer":"bolt","level":50}`        | :counted
  repeated_name | `{"id":1,"id":2}`                       | :counted
  not_utf8      | `{"customer":"acme","level":"info","message":"?"}` | :counted
  list          | `[{"customer":"acme","level":"info"}]`  | :counted
  banner        | "starting up"                           | :counted
}

// A ping follows each group of lines.
type Groups = List<List<Printed>> where it.size <= 4

test "each line that might be wanted is sent or counted, in order and before the next pong" (
  groups: Groups,
) {
  with_attach((service, edit link) => {
    for lines in groups {
      service.type_bytes(lines.map(line => "{line.text}\n").join("").bytes.replace("?", [0xff]))
      link.say(`{"type":"ping"}`)
      var fates = List<Fate>()
      loop {
        message = json.parse(link.hear() else panic("attach hung up")) catch e { panic("{e}") }
        match message.at("type").as_text() {
          some("record") => fates.push(:sent)
          some("skipped") =>
            fates.grow_by(message.at("lines").as_int() else panic("no count"), :counted)
          else => break
        }
      }

      expect fates == lines.map(line => line.fate).filter(fate => fate is not :ignored)
    }
  })
}

fn nested_record(depth: Size) -> Text {
  record(more: `"a":` + "[".repeat(depth - 1) + "]".repeat(depth - 1))
}

test "attach counts a line that's too long or too deep, even as it exits" {
  with_daemon(_ => {
    place()
    longest = (1 << 20) - record("").size - "\n".size
    lost = each(record("x".repeat(longest)), record("x".repeat(longest + 2)), nested_record(101))
    input = "\n{lost}\n{nested_record(100)}\n{lost}"
    expect run_attach(input).exit_code == 0
    wait(1s)
    expect shown_span()[4..] == ["1", "2", "disconnected"]
  })
}

test "attach counts nothing while it has no rules" {
  with_attach((service, edit link) => {
    link.say(`{"type":"instructions","revision":2,"rules":[]}`)
    expect link.hear() == `{"type":"applied","revision":2}`
    service.type_text("starting up\n" + "x".repeat(1 << 20) + "\n")
    link.say(`{"type":"ping"}`)
    expect link.hear() == `{"type":"pong"}`
  })
}
