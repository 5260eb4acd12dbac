// What a case file says of who listened and when, through stalls, crashes and jumps of the date.
import io
import server/scenarios { main_host, run_command, wait }
import /src/history
import ./helpers/callers { connect_service, listening_service, record_message }
import ./helpers/commands {
  place, shown_span, start_attach, summary, type_lines, without_milliseconds,
}
import ./helpers/logs { record }
import ./helpers/machine { date, restart, stop, with_daemon }
import ./helpers/written { case_file }

with scenarios

test "show says who listened and when, and who never did" {
  with_daemon(_ => {
    place("--service labels --service rates --stop-after-error")
    expect summary().ends_with("No service has listened.\n")

    var hung = listening_service("labels")
    hung.answer_pings(5)
    hung.say(record_message(record("its last word")))
    wait(1m)

    var service = listening_service("labels")
    service.answer_pings(3)
    service.send(record("no such zone", level: "error"))
    expect service.apply() == []
    expect without_milliseconds(summary().trim_end()) == """
      order           1
      customer        acme
      level           debug
      placed          2027-03-01T09:00:00Z, by user 0
      expires         2027-03-01T10:00:00Z, or after the next error
      size            {case_file(1).size} of 1048576 bytes
      closed          2027-03-01T09:01:07Z, error_seen
      never listened  rates

      SERVICE  PROCESS  FROM                      UNTIL                     RECORDS  SKIPPED  ENDED BY
      labels   2        2027-03-01T09:00:00Z  2027-03-01T09:00:05Z  1        0        unresponsive
      labels   2        2027-03-01T09:01:05Z  2027-03-01T09:01:07Z  1        0        order_ended
      """
    expect run_command("show run/cases/.last-order").exit_code == 1
  })
}

test "a daemon that stalled doesn't count that time as listening" {
  with_daemon(_ => {
    place()
    var service = listening_service("labels")
    wait(1s)
    main_host().pause(5m)
    service.say(`{"type":"pong"}`)
    wait(6m)
    expect case_file(1).contains(`"last_heard":"2027-03-01T09:00:00.`)
  })
}

test "lines that waited out a stall don't stretch their service's span" {
  with_daemon(_ => {
    place()
    var service = listening_service("labels")
    service.answer_pings(2)
    expect service.hear() == `{"type":"ping"}`
    stall = each(1s, 4s, 13s)
    main_host().pause(stall)
    service.say(`{"type":"pong"}`)
    service.send(record("before it gave up"))
    Net.close(service.connection)
    wait(stall + 1s)
    expect shown_span()[2..] == ["09:00:00Z", "09:00:03Z", "1", "0", "disconnected"]
  })
}

test "a record that waited out a stall doesn't stretch a span that a crash left open" {
  with_daemon(first => {
    place()
    var service = listening_service("labels")
    service.answer_pings(3)
    main_host().pause(4s)
    service.send(record("read late"))
    wait(5s)
    expect shown_span()[2..] == ["09:00:00Z", "09:00:03Z", "1", "unknown", "-"]

    _ = restart(first)
    wait(1s)
    expect shown_span()[2..] == ["09:00:00Z", "09:00:03Z", "1", "unknown", "not_recorded"]
  })
}

test "a confirmation that waited out a stall begins no time of listening" {
  with_daemon(_ => {
    place()
    var service = connect_service("labels")
    expect service.hear() is some(line) and line.contains(`"revision":1`)
    main_host().pause(4s)
    service.say(`{"type":"applied","revision":1}`)
    Net.close(service.connection)
    wait(5s)
    expect shown_span()[3..] == ["unknown", "0", "0", "disconnected"]
  })
}

test "a service that listens briefly after the date goes back isn't shown for an hour" {
  with_daemon(_ => {
    var service = listening_service("labels", [])
    service.answer_pings(1)
    place()
    expect service.hear() is some(line) and line.contains(`"revision":1`)
    scenarios.move_clock(-1h)
    service.say(`{"type":"applied","revision":1}`)
    wait(100ms)
    Net.close(service.connection)
    wait(1s)
    expect summary().ends_with("No service has listened.\n")
  })
}

test "a jump of the date ends a span at its last ping, and the service begins another" {
  with_daemon(_ => {
    place(lifetime: "2h")
    var service = listening_service("labels")
    service.answer_pings(5)
    wait(500ms)
    (jump, restart) = each((-1h, "08:00:06Z"), (1h, "10:00:06Z"))
    scenarios.move_clock(jump)
    expect service.hear() is none
    expect shown_span()[2..] == ["09:00:00Z", "09:00:05Z", "0", "0", "date_changed"]

    service = connect_service("labels")
    expect service.apply() == ["acme"]
    wait(100ms)
    expect shown_span()[2..] == [restart, "unknown", "0", "unknown", "-"]
  })
}

test "a jump past an order's expiry ends its spans as date_changed" {
  with_daemon(_ => {
    place()
    _ = start_attach()
    wait(2500ms)
    main_host().pause(each(0s, 20s))
    scenarios.move_clock(2h)
    wait(21s)
    expect shown_span()[3..] == ["09:00:02Z", "0", "0", "date_changed"]
    expect case_file(1).ends_with("\"expired\"}\n")
  })
}

test "a daemon that's stopped for a while, or a small jump, ends no span" {
  with_daemon(daemon => {
    place()
    _ = start_attach()
    wait(2s)
    daemon.signal(:stop)
    wait(4s)
    scenarios.move_clock(each(0s, 2s, -2s))
    daemon.signal(:cont)
    wait(3s)
    expect shown_span()[2..] == ["09:00:00Z", "unknown", "0", "unknown", "-"]
  })
}

// No six of these add up to two seconds or less, which between two rounds would be a small jump.
table Jump      | size: Duration {
  seconds_back  | -2100ms
  seconds_ahead | 13s
  hour_back     | -1h
  past_expiry   | 9h
}

type Happening = jump(Jump) | stall | record | order | rejoin | crash
type Happenings = List<(Happening, u8)> where it.size <= 6

fn spans_of(id: Int) -> List<history.Span> {
  main_host().run_function(() => {
    past = history.read(io.open("run/cases/{id}.jsonl")) catch e { panic("{e}") }
    past?.spans else panic("it's a case file")
  })
}

test "each span lies in a time when its service was running and the date wasn't set" (
  happenings: Happenings,
) {
  with_daemon(first => {
    place()
    var periods = List<(Moment, Moment)>(), since = date(), orders = 1
    var daemon = first, service = start_attach()
    wait(2s)
    for (happening, pause) in happenings {
      if happening is :jump(_) | :rejoin { periods.push((since, date())) }
      match happening {
        :jump(jump) => {
          scenarios.move_clock(jump.size)
          since = date()
        }
        :stall => {
          main_host().pause(4s)
          wait(4s)
        }
        :record => type_lines(service, record())
        :order => {
          place()
          orders += 1
        }
        :rejoin => {
          service.signal(:kill)
          since = date()
          service = start_attach()
        }
        :crash => { daemon = restart(daemon) }
      }

      wait(10ms * Int(pause))
    }

    wait(3s)
    stop(daemon)
    periods.push((since, date()))
    for id in 1..=orders {
      for span in spans_of(id) {
        // A file's times are rounded down to the millisecond.
        expect span.until <= span.start.at
          or periods.any(((from, until)) => from - 1ms < span.start.at and span.until <= until)
      }
    }
  })
}
