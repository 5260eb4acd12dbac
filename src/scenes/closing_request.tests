// Which failed request a case's closing line names.
import json
import server/scenarios { wait }
import ./helpers/callers { is_listed, listening_service, record_message }
import ./helpers/commands { cancel, listing, place, place_for_failures, shown_fact, try_cancel }
import ./helpers/logs { error_in, record, sized_record }
import ./helpers/machine { restart, start_daemon, with_daemon }
import ./helpers/written { case_file, closing, closing_members, expect_finished, filed }

with scenarios

test "an order that stops after an error names that error's request" {
  with_daemon(_ => {
    place_for_failures("--stop-after-error --window 2s")
    service = listening_service("labels")
    for request in [`"r503"`, `"r504"`] { service.send(error_in(request)) }
    wait(3s)  // The wait ends at the daemon's next tick.
    expect closing_members() == `"why":"error_seen","request":"r503"`
    expect shown_fact("closed") is some(row) and row.ends_with("Z, error_seen, request r503")
  })
}

test "a closing line names the last error that has a request, as a string" {
  with_daemon(_ => {
    place_for_failures()
    service = listening_service("labels")
    for request in [`"a"`, "7"] { service.send(error_in(request)) }
    service.send(record("fatal", level: "fatal"))
    service.send(record("debug", request: `"a"`))
    cancel()
    expect filed() == ["error", "error", "fatal", "debug"]
    expect closing_members() == `"why":"canceled","request":"7"`
  })
}

test "a closing line has no request if no error has one" {
  with_daemon(_ => {
    place_for_failures(lifetime: "2s")
    service = listening_service("labels")
    service.send(record("debug", request: `"a"`))
    service.send(error_in("null"))
    wait(3s)
    expect filed() == ["error"] and closing_members() == `"why":"expired"`
    expect shown_fact("closed") is some(row) and row.ends_with("Z, expired")
  })
}

test "a closing line doesn't name an error that didn't fit" {
  with_daemon(_ => {
    place_for_failures(size: "8K")
    service = listening_service("labels")
    service.send(sized_record(60, "", `"a"`, "error"))
    service.send(sized_record(9000, "", `"b"`, "error"))
    expect closing_members() == `"why":"size_limit","request":"a"`
  })
}

test "a closing line doesn't name an error that couldn't be written" {
  with_daemon(_ => {
    place_for_failures()
    var service = listening_service("labels")
    service.send(error_in(`"a"`))
    wait(2s)
    scenarios.set_disk_fault(each(:full, :error))
    service.send(error_in(`"b"`))
    expect service.apply() == []
    scenarios.set_disk_fault(:ok)
    wait(62s)
    expect closing_members() == `"why":"write_failed","request":"a"`
  })
}

test "an error from before a restart or a jump is named, and its order stays closed" {
  with_daemon(first => {
    place_for_failures()
    place_for_failures("--stop-after-error")
    service = listening_service("labels")
    for request in [`"a"`, `"b"`] { service.send(error_in(request)) }
    var daemon = first
    if each(none, some(3s), -3s) is some(jump) {
      scenarios.move_clock(jump)
      wait(1100ms)
    } else {
      daemon = restart(first)
    }

    expect closing_members(2) == `"why":"error_seen","request":"a"`
    cancel(1)
    expect closing_members(1) == `"why":"canceled","request":"b"`

    files = [1, 2].map(id => case_file(id))
    _ = restart(daemon)
    wait(2s)
    expect listing() == "no orders are open\n" and [1, 2].map(id => case_file(id)) == files
  })
}

test "each order names the request at its own field, and a plain one names none" {
  with_daemon(_ => {
    place_for_failures()
    place("--failed-requests trace.id", size: "10M")
    place()
    listening_service("labels").send(
      `{"customer":"acme","level":"error","request":"a\"b",`
        + `"trace":[{"id":""},{"id":"t1"},{"id":"t2"}]}`
    )
    for id in 1..=3 { cancel(id) }
    expect closing_members(1) == `"why":"canceled","request":"a\"b"`
    expect closing_members(2) == `"why":"canceled","request":"t1"`
    expect closing_members(3) == `"why":"canceled"`
  })
}

test "a request is named as it's masked, with or without a restart" {
  with_daemon(first => {
    place_for_failures("--private payer")
    (request, field, named) = each(
      (`"555-0100"`, `"phone":"555-0100"`, `"[masked]"`),
      (`"r-555-0100"`, `"card":"555-0100"`, `"r-[masked]"`),
      (`["555-0100","b"]`, `"payer":["555-0100"]`, `"[masked]"`),
    )
    service = listening_service("labels")
    service.send(error_in(`"a"`))
    service.send(record("error", level: "error", request: request, more: field))
    if each(true, false) { _ = restart(first) }

    cancel()
    expect closing_members() == `"why":"canceled","request":` + named
    expect scenarios.count_writes_containing("555-0100") == 0
  })
}

test "a full file still names a long request, and has no error that it couldn't name" {
  with_daemon(first => {
    place_for_failures(size: "8K")
    var service = listening_service("labels")
    long = json.quote("\"é\n".repeat(400))
    service.send(error_in(long))
    if each(true, false) {
      _ = restart(first)
      service = listening_service("labels")
    }

    if each(true, false) {
      for _ in 0..40 { service.send(error_in("null")) }
    } else {
      service.send(error_in(json.quote("x".repeat(3000))))
      expect filed() == ["error"]
    }

    expect closing_members() == `"why":"size_limit","request":` + long
    expect case_file(1).size <= 8192
  })
}

test "whatever fails, a closing line names the last error that its file has" {
  with_daemon(_ => {
    place_for_failures(size: "4K")
    service = listening_service("labels")
    canceled = simulate(() => {
      for letter in ["a", "b", "c"] {
        name = letter.repeat(300)
        error = record(name, level: "error", request: json.quote(name))
        _ = Net.write(service.connection, "{record_message(error)}\n")
        wait(600ms)
      }

      try_cancel().exit_code == 0
    })

    scenarios.power_loss()
    _ = start_daemon()
    if canceled { expect not is_listed("acme") }
    scenarios.move_clock(2h)
    wait(2s)
    expect_finished(case_file(1))
    expect closing()?.request == filed().last()
  })
}

test "show gives a closing line's request, if it has one, and no control characters" {
  with_daemon(_ => {
    (member, shown) = each(
      ("", ""),
      (`,"request":"r503"`, ", request r503"),
      (`,"request":"a\n\u001b[0m"`, ", request a\u{fffd}\u{fffd}[0m"),
    )
    place_for_failures()
    start = `{"type":"closed","at":"2027-01-08T10:43:58.169Z","why":"error_seen"`
    scenarios.write_file("run/cases/1.jsonl", case_file(1) + start + member + "}\n")
    expect shown_fact("closed") == "2027-01-08T10:43:58.169Z, error_seen{shown}"
  })
}
