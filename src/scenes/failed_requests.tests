// What an order with --failed-requests holds and files, and when it stops.
import json
import server/scenarios { wait }
import /src/entries
import ./helpers/callers { connect_service, listening_service }
import ./helpers/commands { listing, place, place_for_failures, run_attach, shown_fact, try_place }
import ./helpers/logs { error_in, record, sized_record }
import ./helpers/machine { date, restart, start_daemon, with_daemon }
import ./helpers/written { case_file, closing, filed }

with scenarios

test "show gives an order's field for failed requests, and its window in seconds" {
  with_daemon(_ => {
    (option, seconds) = each(("", 30), ("--window 1s", 1), ("--window 10m", 600))
    place_for_failures(option)
    expect shown_fact("failed requests") == "by request, window {seconds}s"
    place()
    expect case_file(2).ends_with("\"stop_after_error\":false}\n")
  })
}

test "an order can't tell requests apart by a private field" {
  with_daemon(_ => {
    refused = try_place("--failed-requests card.id")
    expect refused.exit_code == 1
    expect refused.stderr == "debug-orders: card.id is private, so an order can't test it\n"

    place("--failed-requests phone.id")
    var service = connect_service("labels")
    expect service.apply() == []
  })
}

test "an error files its request from every service, and a plain order still gets all" {
  with_daemon(_ => {
    place_for_failures()
    place()
    (labels, rates) = (listening_service("labels"), listening_service("rates"))
    expect not listing().contains("held")
    labels.send(record("A1", request: "7"))
    labels.send(record("B1", request: `"8"`))
    rates.send(record("A2", request: `"7"`))
    rates.send(record("nobody's", request: "null"))
    labels.send(record("bolt's", level: "error", customer: "bolt", request: "7"))
    expect listing().contains("/10485760 (3 held)  labels rates") and filed() == []

    labels.send(error_in("7"))
    rates.send(record("A3", request: "7"))
    expect filed() == ["A1", "A2", "error", "A3"] and listing().contains("(1 held)")
    labels.send(record("fatal", level: "fatal", request: "null"))
    expect filed() == ["A1", "A2", "error", "A3", "fatal"]
    expect filed(2) == ["A1", "B1", "A2", "nobody's", "error", "A3", "fatal"]
  })
}

test "a held record is dropped after a window, with no further input" {
  with_daemon(_ => {
    place_for_failures("--window 5s")
    listening_service("labels").send(record("A1", request: "7"))
    wait(4900ms)
    expect listing().contains("(1 held)")
    wait(100ms)
    expect not listing().contains("held")
  })
}

test "an error that fills the file is filed with the newest of its records" {
  with_daemon(_ => {
    place_for_failures(size: "8K")
    service = listening_service("labels")
    for number in 1..=10 { service.send(sized_record(2000, "{number}", "7")) }
    expect listing().contains("(10 held)")

    is_small = each(true, false)
    service.send(sized_record(if is_small { 60 } else { 9000 }, "", "7", "error"))
    expect filed() == if is_small { ["8", "9", "10", ""] } else { [] }
    expect case_file(1)
      .ends_with(if is_small { "\"size_limit\",\"request\":\"7\"}\n" } else { "\"size_limit\"}\n" })
  })
}

test "a held record outlasts its service, masked, and a restart keeps it in the file" {
  with_daemon(first => {
    place_for_failures()
    var rates = listening_service("rates")
    rates.answer_pings(2)
    rates.send(record("calling 555-0100", request: `"a"`, more: `"phone":"555-0100"`))
    rates.answer_pings(1)
    Net.close(rates.connection)
    wait(1s)
    span = shown_fact("rates") else panic("it listened")

    _ = run_attach(error_in(`"a"`))
    wait(1s)
    expect case_file(1).cut_text("not_listening").1 is some(rest)
      and rest.contains(`"message":"calling [masked]","request":"a","phone":"[masked]"`)
    expect scenarios.count_writes_containing("555-0100") == 0
    expect shown_fact("warning") is none
    expect span.contains("Z  0") and shown_fact("rates") == span.replace("Z  0", "Z  1")

    _ = restart(first)
    listening_service("labels").send(record("later", request: `"a"`))
    expect filed() == ["calling [masked]", "error"] and listing().contains("(1 held)")
  })
}

test "show counts the errors whose records may have been pushed out" {
  with_daemon(_ => {
    place_for_failures()
    place(size: "10M")
    service = listening_service("labels")
    for number, request in ["a", "a", "b", "a", "a"] {
      service.send(sized_record(1_000_000, "{number + 1}", json.quote(request)))
      wait(1s)
    }

    expect listing().contains("(4 held)") and shown_fact("errors cut short") is none
    service.send(error_in(`"a"`))
    expect filed() == ["2", "4", "5", "error"] and shown_fact("errors cut short") == "1"
    expect entries.parse(case_file(2).lines()[2]) is some(:record(first))
      and entries.parse(case_file(1).lines()[5]) is some(:record(failure))
      and failure.lost_until == first.at
  })
}

test "a request is found by a path, and before it's masked" {
  with_daemon(_ => {
    place("--failed-requests trace.id", size: "10M")
    service = listening_service("labels")
    for (message, level, fields) in [
      ("nested", "debug", `"trace":{"id":"t1"}`),
      ("dotted", "debug", `"trace.id":"t1"`),
      ("listed", "debug", `"trace":[{"id":""},{"id":"t1"},{"id":"t2"}]`),
      ("secret", "debug", `"trace.id":"555-0100","phone":"555-0100"`),
      ("other secret", "debug", `"trace.id":"555-0199","phone":"555-0199"`),
      ("t2 failed", "error", `"trace.id":"t2"`),
      ("t1 failed", "error", `"trace.id":"t1"`),
      ("secret failed", "error", `"trace.id":"555-0100","phone":"555-0100"`),
    ] {
      service.send(record(message, level, more: fields))
    }

    expect filed()
      == ["t2 failed", "nested", "dotted", "listed", "t1 failed", "secret", "secret failed"]
  })
}

type Cutoff = window | expiry | restart

test "an order that stops after an error gets the whole of that request, and no other" {
  with_daemon(first => {
    cutoff = each(Cutoff.all)
    lifetime = if cutoff is :expiry { "3s" } else { "1h" }
    place_for_failures("--stop-after-error --window 2s", lifetime)
    var labels = listening_service("labels"), gateway = listening_service("gateway")
    for number in 0..140 { labels.send(record("good", request: "{number / 10}")) }

    bad = `"bad"`
    for number in 1..=10 { labels.send(record("{number}", request: bad)) }
    failed = date()
    labels.send(record("11", level: "error", request: bad))
    for number in 12..=14 { labels.send(record("{number}", request: bad)) }
    for other in ["13", "null"] {
      labels.send(record("another", level: "error", request: other))
    }

    labels.send(record("another's", request: "13"))
    wait(1s)
    gateway.send(record("15", request: bad))
    gateway.send(record("16", level: "error", request: bad))
    expect closing() is none

    if cutoff is :restart {
      first.signal(each(:kill, :term))
      wait(10ms)
      _ = start_daemon()
    } else {
      expect labels.apply() == [] and gateway.apply() == []
    }

    expect filed() == List.filled_by(16, at => "{at + 1}")
    expect closing()?.why == if cutoff is :expiry { :expired } else { :error_seen }
    if cutoff is :window { expect failed + 2s <= date() <= failed + 3s }
  })
}

test "an error with no request stops an order at once" {
  with_daemon(_ => {
    place_for_failures("--stop-after-error")
    service = listening_service("labels")
    service.send(record("held", request: "7"))
    service.send(error_in("null"))
    expect filed() == ["error"] and closing()?.why == :error_seen
  })
}

test "a restart or a jump of the date forgets the requests, and ends a wait to stop" {
  with_daemon(first => {
    place_for_failures("--stop-after-error")
    place_for_failures()
    var service = listening_service("labels")
    service.send(record("forgotten", request: "7"))
    service.send(record("8 failed", level: "error", request: "8"))
    if each(none, some(3s), -3s) is some(jump) {
      scenarios.move_clock(jump)
    } else {
      _ = restart(first)
    }

    wait(1100ms)
    expect closing()?.why == :error_seen and not listing().contains("held")
    service = listening_service("labels")
    service.send(record("held", request: "8"))
    service.send(record("7 failed", level: "error", request: "7"))
    expect filed(2) == ["8 failed", "7 failed"] and listing().contains("(1 held)")
  })
}

test "an order that expires before its wait is over has expired, even if the daemon was down" {
  with_daemon(first => {
    (window, why) = each(("5s", entries.Outcome.error_seen), ("20s", :expired))
    place_for_failures("--stop-after-error --window {window}", lifetime: "10s")
    listening_service("labels").send(error_in("7"))
    first.signal(:kill)
    wait(1m)
    _ = start_daemon()
    wait(1s)
    expect closing()?.why == why
  })
}
