// The protocol of services.sock: instructions, records, counts of skipped lines and mistakes.
import json
import tasks
import server/scenarios { becomes_true, wait }
import ./helpers/callers {
  Caller, ask, connect_service, is_listed, listening_service, record_message,
}
import ./helpers/commands { cancel, listing, place }
import ./helpers/logs { record }
import ./helpers/machine { with_daemon }
import ./helpers/written { case_file, closing_members }

with scenarios

test "a service has to begin with a sound hello" {
  with_daemon(_ => {
    var service = Caller("run/services.sock")
    service.say(
      each(
        `{"type":"pong"}`,
        `{"type":"skipped","lines":1}`,
        `{"type":"hello","service":"labels","privat":["phone"]}`,
      )
    )
    expect service.hear() is some(line) and line.starts_with(`{"type":"refused"`)
    expect service.hear() is none
  })
}

test "a service is told of each change, and of those that it missed while it was away" {
  with_daemon(_ => {
    var service = connect_service("labels")
    expect service.apply() == []
    place()
    expect service.apply() == ["acme"]
    Net.close(service.connection)

    place(customer: "bolt")
    place("--stop-after-error", customer: "bolt")
    cancel(1)
    service = connect_service("labels")
    expect service.apply() == ["bolt"]
    service.send(record("no such zone", level: "error", customer: "bolt"))
    expect service.apply() == ["bolt"]
    expect case_file(3).ends_with("\"error_seen\"}\n")
    cancel(2)
    expect service.apply() == []
  })
}

test "a critical record is filed as fatal, keeps its own spelling, and stops an order" {
  with_daemon(_ => {
    place("--stop-after-error", size: "10M")
    critical = record(level: "CRITICAL")
    listening_service("labels").send(critical)
    expect case_file(1).contains(`"level":"fatal","record":` + critical)
    expect closing_members() == `"why":"error_seen"`
  })
}

test "services that log at once fill each customer's file, and no secret is written" {
  with_daemon(_ => {
    since = scenarios.checkpoint()
    place()
    place(customer: "bolt", size: "4K")
    secrets = `"phone":"555-0100","card":"4111-1111"`
    simulate(only: [], () => {
      _ = tasks.map(["labels", "rates", "customs"], name => {
        var service = connect_service(name)
        expect service.apply().has("acme")
        for _ in 0..10 {
          for customer in ["acme", "bolt", "cobb"] {
            service.say(record_message(record("for {customer}", customer: customer, more: secrets)))
          }
        }

        wait(1s)
      })
    })

    // The simulation may have paused the daemon for a few seconds.
    expect becomes_true(10s, () => case_file(1).count("disconnected") == 3)
    expect not is_listed("bolt")
    expect case_file(1).count("for acme") == 30 and case_file(1).count("for ") == 30
    expect case_file(2).count("for bolt") == case_file(2).count("for ")
    expect case_file(2).size <= 4096 and case_file(2).ends_with("\"size_limit\"}\n")
    expect scenarios.count_writes_containing("for bolt") > 0
    for secret in ["555-0100", "4111-1111"] {
      expect scenarios.count_writes_containing(secret) == 0 and not since.was_logged(secret)
    }
  })
}

test "a service that hangs or breaks the protocol is dropped, and the file says so" {
  with_daemon(_ => {
    place()
    var service = listening_service("labels")
    mistake: Str? = each(
      none,
      `{"type":"hello","service":"rates"}`,
      `{"type":"applied","revision":99}`,
      `{"type":"record","record":{"customer":"acme"}}`,
      `{"type":"skipped"}`,
      `{"type":"skipped","lines":-1}`,
      `{"type":"skipped","lines":1000001}`,
      `{"type":"skipped","lines":1.5}`,
      `{"type":"skipped","lines":"1"}`,
      "not JSON",
    )
    if mistake is some(line) { service.say(line) }
    while service.hear() is not none {}
    expect case_file(1).contains(if mistake is none { "unresponsive" } else { "bad_message" })
  })
}

fn Caller.skip(self, lines: Int) {
  @say(json.object().put("type", "skipped").put("lines", lines).finish())
}

test "skipped lines count for each span that's open" {
  with_daemon(_ => {
    place()
    var service = listening_service("labels")
    service.skip(2)
    place(customer: "bolt")
    service.skip(1)
    expect service.apply() == ["acme", "bolt"]
    service.skip(4)
    service.skip(0)
    expect service.hear() is some(line) and line.starts_with(`{"type":"refused"`)
    expect service.hear() is none
    expect case_file(1).contains(`"why":"bad_message","skipped":7}`)
    expect case_file(2).contains(`"why":"bad_message","skipped":4}`)
  })
}

test "list gives each service's total for its open spans" {
  with_daemon(_ => {
    place()
    var services = ["labels", "rates", "labels"].map(name => connect_service(name))
    for edit service in services { _ = service.apply() }
    wait(1s)
    expect ask(`{"type":"list"}`).ends_with(`"listening":["labels","labels","rates"]}]}`)

    services[0].skip(1_000_000)
    services[2].skip(2)
    wait(1s)
    expect ask(`{"type":"list"}`).ends_with(`"rates"],"skipped":{"labels":1000002}}]}`)
    expect listing().ends_with("  labels labels (1000002 skipped) rates\n")

    Net.close(services[0].connection)
    wait(1s)
    expect listing().ends_with("  labels (2 skipped) rates\n")
  })
}
