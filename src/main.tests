// The commands themselves. Like the scenes in scenes/, which have a file for each topic, these run
// the real main on a simulated machine.
import server/scenarios { read_file, run_command }
import ./scenes/helpers/callers { Caller, ask }
import ./scenes/helpers/commands { listing, place, summary, try_cancel, try_place }
import ./scenes/helpers/machine { start_daemon, stop, with_daemon }
import ./scenes/helpers/written { case_file }

with scenarios

test "a folder has one daemon at a time" {
  with_daemon(first => {
    second = run_command("serve -d run")
    expect second.exit_code == 1 and second.stderr.contains("another daemon")
    first.signal(each(:term, :int))
    expect first.wait_for_exit(1s) == 0
    _ = start_daemon()
  })
}

test "the daemon doesn't start if its count of orders isn't a number" {
  with_daemon(daemon => {
    stop(daemon)
    scenarios.write_file("run/cases/.last-order", "x")
    refused = run_command("serve -d run")
    expect refused.exit_code == 1
    expect refused.stderr == "debug-orders: cases/.last-order isn't a number\n"
  })
}

test "a caller that says nothing, or too much, holds nobody up and is dropped" {
  with_daemon(_ => {
    var silent = Caller("run/orders.sock")
    expect ask("x".repeat(20_000)) == `{"type":"refused","reason":"the line is too long"}`
    expect silent.hear() == `{"type":"refused","reason":"nothing came for 15s"}`
    expect silent.hear() is none
  })
}

test "the commands place, list and cancel an order" {
  with_daemon(_ => {
    placed = try_place("--where query=a=b --service labels --level trace")
    expect placed.stdout.starts_with("order 1 is open until 2027-03-01T10:00")
    expect case_file(1)
      .contains(`"level":"trace","conditions":{"query":"a=b"}},"services":["labels"]`)
    expect listing().ends_with("{case_file(1).size}/1048576  (nobody)\n")

    expect try_cancel().stdout == "order 1 is canceled\n"
    expect try_cancel()
      == scenarios.CommandResult { exit_code: 1, stderr: "debug-orders: order 1 isn't open\n" }
    expect listing() == "no orders are open\n"
  })
}

test "show gives an order's level, each of its conditions and its reason" {
  with_daemon(_ => {
    place(`--level info --where route=/labels --where to.zip=0 --reason "ticket 4711"`, size: "10M")
    expect summary().contains("""
      customer  acme
      level     info
      where     route=/labels
      where     to.zip=0
      reason    ticket 4711
      placed
      """)
  })
}

test "a mistake on the command line places nothing" {
  with_daemon(_ => {
    for options in [
      "--for 1h",
      "--max-size 1M",
      "--for 0s --max-size 1M",
      "--for 721h --max-size 1M",
      "--for 1h --max-size 2G",
      "--for 1h --max-size 1M --where route",
      "--for 1h --max-size 1M --where to=DE --where to=FR",
      "--for 1h --max-size 1M --window 5s",
      `--for 1h --max-size 1M --failed-requests ""`,
      "--for 1h --max-size 1M --failed-requests request --window 0s",
      "--for 1h --max-size 1M --failed-requests request --window 1500ms",
      "--for 1h --max-size 1M --failed-requests request --window 601s",
    ] {
      expect run_command("place -d run --customer acme {options}").exit_code == 2
    }

    expect read_file("run/cases/1.jsonl") is none
  })
}
