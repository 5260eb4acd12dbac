// How private names are declared, and what's masked in a case file.
import json
import server/scenarios { read_file, run_command, start_command }
import ./helpers/callers { Caller, ask, listening_service, order_line }
import ./helpers/commands { listing, place, place_for_failures, shown_fact }
import ./helpers/logs { error_in, record }
import ./helpers/machine { start_daemon, stop, with_daemon }
import ./helpers/written { case_file, filed }

with scenarios

test "a private name with a comma is refused, with what to do instead" {
  with_daemon(_ => {
    for command in [
      "place -d run --customer acme --for 1h --max-size 1M",
      "attach labels -d run",
      "serve -d other",
    ] {
      refused = run_command("{command} --private card,phone")
      expect refused.exit_code == 2 and refused.stderr.contains("give each name separately")
    }

    var service = Caller("run/services.sock")
    service.say(`{"type":"hello","service":"labels","private":["card,phone"]}`)
    placed = ask(order_line.replace("4096", `4096,"private":["card,phone"]`))
    for reply in [service.hear() else "", placed] {
      expect reply.starts_with(`{"type":"refused"`) and reply.contains("give each name separately")
    }

    expect read_file("run/cases/1.jsonl") is none
    place(`--private "Card Number"`)
  })
}

table NamePart | text: Str | separates: Bool {
  word         | "Card"    | false
  space        | " "       | false
  dash         | "-"       | false
  comma        | ","       | true
  dot          | "."       | true
}

type NameParts = List<NamePart> where it.size <= 4

test "wherever a private name is declared, it's accepted only if it's one name" (parts: NameParts) {
  with_daemon(_ => {
    name = json.quote(parts.map(part => part.text).join(""))
    is_one_name = not parts.is_empty() and not parts.any(part => part.separates)
    for command in [
      "place -d run --customer acme --for 1h --max-size 1M",
      "attach labels -d run",
      "serve -d other",
    ] {
      process = start_command("{command} --private zip --private={name}")
      expect (process.wait_for_exit(1s) == 2) == not is_one_name
    }

    var service = Caller("run/services.sock")
    service.say(`{"type":"hello","service":"labels","private":["zip",` + name + "]}")
    placed = ask(order_line.replace("4096", `4096,"private":["zip",` + name + "]"))
    for reply in [service.hear() else "", placed] {
      expect reply.starts_with(`{"type":"refused"`) == not is_one_name
    }
  })
}

test "an order that was placed when a name could have a comma still resumes and shows" {
  with_daemon(first => {
    place("--private card-phone")
    first.signal(:kill)
    scenarios.write_file("run/cases/1.jsonl", case_file(1).replace("card-phone", "card,phone"))
    _ = start_daemon()
    listening_service("labels").send(`{"customer":"acme","level":"info","card,phone":1}`)
    expect listing().contains("acme") and case_file(1).contains(`"card,phone":"[masked]"`)
    expect shown_fact("customer") == "acme" and shown_fact("warning") is none
  })
}

test "a private value is masked where its record quotes it" {
  with_daemon(_ => {
    place()
    listening_service("labels").send(
      `{"customer":"acme","level":"error","to":{"phone":"555-0100"},`
        + `"message":"bad phone 555-0100 (555 0100)","body":"{\"phone\":\"555-0100\"}"}`
    )
    expect scenarios.count_writes_containing("555-0100") == 0
    expect case_file(1).contains(
      `{"customer":"acme","level":"error","to":{"phone":"[masked]"},`
        + `"message":"bad phone [masked] (555 0100)","body":"{\"phone\":\"[masked]\"}"}`
    )
  })
}

fn record_with_body(body: Str) -> Text {
  record(body, request: "7", more: `"calls":[{"body":` + json.quote(body) + "}]")
}

test "a private field is masked in a logged body, at any depth, and if it's held first" {
  with_daemon(_ => {
    (body, expected) = each(
      (`{"card":"4111111111111111","zip":"0"}`, `{"card":"[masked]","zip":"0"}`),
      (
        `POST /labels {"To.Phone" : 5550100, "card":{"cvv":"123"}} failed`,
        `POST /labels {"To.Phone" : "[masked]", "card":"[masked]"} failed`,
      ),
      (`{"card":"41\"11","zip":"0"}`, `{"card":"[masked]","zip":"0"}`),
      (`{"zip":"0","card":"41111`, `{"zip":"0","card":"[masked]"`),
      (`{"cards":2,"kind":"card"}`, `{"cards":2,"kind":"card"}`),
      ("card=4111111111111111", "card=4111111111111111"),
    )
    place()
    place_for_failures()
    service = listening_service("labels")
    service.send(record_with_body(body))
    service.send(error_in("7"))
    for id in [1, 2] { expect case_file(id).contains(record_with_body(expected)) }
    for value in ["41111", "5550100", "cvv"] {
      expect expected.contains(value) or scenarios.count_writes_containing(value) == 0
    }
  })
}

test "a name in a body is found even if it's one of the record's secrets" {
  with_daemon(_ => {
    place()
    listening_service("labels").send(
      `{"customer":"acme","level":"info","card":{"holder":"Ann Lee","contact":"phone"},`
        + `"message":"{\"name\":\"Ann Lee\",\"phone\":\"555-0100\"}"}`
    )
    expect filed() == [`{"name":"[masked]","[masked]":"[masked]"}`]
  })
}

test "a name that a body writes with an escape is another spelling" {
  with_daemon(daemon => {
    stop(daemon)
    _ = start_daemon(private: "tél")
    place(size: "10M")
    listening_service("labels").send(record(`{"t\u00e9l":"555-0100","tél":"555-0199"}`))
    expect filed() == [`{"t\u00e9l":"555-0100","tél":"[masked]"}`]
  })
}

test "an order's secrets are masked only in its own file" {
  with_daemon(_ => {
    place("--private to")
    place()
    logged = `{"customer":"acme","level":"info",`
      + `"to":{"zip":90210,"unit":"12B","names":["Ann Lee","Lee Road"]},`
      + `"notes":["Ann Lee Road 12B, 9021090210"],"weight":90210}`
    listening_service("labels").send(logged)
    expect case_file(1)
      .contains(`"to":"[masked]","notes":["[masked] 12B, [masked]"],"weight":90210}`)
    expect case_file(2).contains(logged)
  })
}

test "a record is matched before it's masked, and keeps its customer" {
  with_daemon(_ => {
    place("--private payer --where account=acme-freight", customer: "acme-freight")
    start = `{"customer":"acme-freight","level":"debug",`
    service = listening_service("labels", ["acme-freight"])
    service.send(start + `"payer":"acme-freight","account":"acme-freight"}`)
    expect case_file(1).contains(start + `"payer":"[masked]","account":"[masked]"}`)
  })
}
