// What becomes of an order when the power or the disk fails, or its file is locked or moved.
import io
import server/scenarios { main_host, read_file, start_command, wait }
import ./helpers/callers {
  ask, connect_service, is_listed, listening_service, order_line, record_message,
}
import ./helpers/commands { listing, place, run_attach, try_cancel, try_place }
import ./helpers/logs { record }
import ./helpers/machine { restart, start_daemon, stop, with_daemon }
import ./helpers/written { case_file, closing_members, expect_finished }

with scenarios

test "an order outlasts a power failure, and then expires by itself" {
  with_daemon(_ => {
    expect ask(order_line).starts_with(`{"type":"placed","id":1,`)
    scenarios.power_loss()
    _ = start_daemon()
    wait(58s)
    expect ask(`{"type":"list"}`).contains("acme")
    wait(3s)
    expect case_file(1).ends_with("\"expired\"}\n")
  })
}

test "whatever fails, a cancel that was confirmed stays, and every file is finished" {
  with_daemon(_ => {
    place(size: "4K")
    place("--reason second", size: "4K")
    var service = listening_service("labels")
    line = record_message(record()) + "\n"
    canceled = simulate(() => {
      _ = Net.write(service.connection, line)
      wait(1s)
      code = try_cancel(2).exit_code
      _ = Net.write(service.connection, line.repeat(40))
      wait(1s)
      code == 0
    })

    scenarios.power_loss()
    _ = start_daemon()
    if canceled { expect not is_listed("second") }
    scenarios.move_clock(2h)
    wait(2s)
    for id in [1, 2] { expect_finished(case_file(id)) }
  })
}

test "whatever fails, an order that was confirmed is restored" {
  with_daemon(_ => {
    placed = simulate(() => try_place(size: "4K"))
    scenarios.power_loss()
    _ = start_daemon()
    if placed.exit_code == 0 { expect is_listed("acme") }
    place(customer: "bolt")
  })
}

test "a full disk switches the detail off, and the file says so once there's room" {
  with_daemon(_ => {
    place(size: "4K")
    place(customer: "bolt")
    var service = connect_service("labels")
    expect service.apply() == ["acme", "bolt"]
    wait(2s)

    scenarios.set_disk_fault(each(:full, :error))
    service.send(record("lost"))
    expect service.apply() == ["bolt"]
    expect try_place(size: "4K").stderr.contains("the case file can't be made")

    scenarios.set_disk_fault(:ok)
    wait(62s)
    expect_finished(case_file(1))
    expect case_file(1).contains("not_recorded") and case_file(1).contains("write_failed")
  })
}

test "an order whose file is locked at a restart doesn't come back at the next one" {
  with_daemon(first => {
    place(size: "4K")
    first.signal(:kill)
    wait(1s)

    // Anyone who may read a file may lock it.
    lock = main_host().run_function(() => {
      io.lock("run/cases/1.jsonl", shared: true) catch e { panic("{e}") }
    })

    second = start_daemon()
    wait(2s)
    _ = take lock
    wait(62s)
    expect try_cancel().stderr == "debug-orders: order 1 isn't open\n"

    _ = restart(second)
    expect not is_listed("acme")
    expect_finished(case_file(1))
  })
}

type Mishap = full_disk | failing_disk | denied_file | restart | record | mend | minute

type Mishaps = List<Mishap> where it.size <= 6

fn mend_disk() {
  main_host().set_disk_fault(:ok)
  main_host().edit_disk(disk => { disk.denied = [] })
}

test "an order never comes back once cancel has said that it's over" (mishaps: Mishaps) {
  with_daemon(first => {
    place(size: "4K")
    var daemon = first
    for mishap in mishaps {
      match mishap {
        :full_disk => main_host().set_disk_fault(:full)
        :failing_disk => main_host().set_disk_fault(:error)
        :denied_file => main_host().edit_disk(disk => { disk.denied = ["run/cases/1.jsonl"] })
        :restart => {
          daemon.signal(:kill)
          daemon = start_command("serve -d run")
        }
        :record => _ = run_attach("{record()}\n")
        :mend => mend_disk()
        :minute => wait(1m)
      }

      wait(2s)
    }

    canceled = try_cancel()
    daemon.signal(:kill)
    mend_disk()
    _ = start_daemon()
    if canceled.exit_code == 0 or canceled.stderr.contains("isn't open") {
      expect not is_listed("acme")
    }
  })
}

fn move_file(from: Path, to: Path) {
  main_host().run_function(() => io.rename(from, to) catch e { panic("{e}") })
}

fn cancel_warns() -> Bool { try_cancel().stderr.contains("a restart may undo") }

test "an order whose file was away for a write is closed once the file is back" {
  with_daemon(daemon => {
    place()
    service = listening_service("labels")
    move_file("run/cases/1.jsonl", "away")
    service.send(record("lost", request: "7"))
    expect cancel_warns()

    if each(true, false) {
      scenarios.write_file("run/cases/1.jsonl", "hello")
      wait(2m)
      expect case_file(1) == "hello" and cancel_warns()
    }

    move_file("away", "run/cases/1.jsonl")
    if each(true, false) { stop(daemon) } else { wait(1m) }
    expect closing_members() == `"why":"write_failed"`
    _ = restart(daemon)
    expect listing() == "no orders are open\n"
  })
}

test "an order whose file is put back only after the daemon has stopped is resumed" {
  with_daemon(daemon => {
    place(size: "10M")
    service = listening_service("labels")
    move_file("run/cases/1.jsonl", "away")
    service.send(record())
    expect listing() == "no orders are open\n"

    stop(daemon)
    move_file("away", "run/cases/1.jsonl")
    _ = start_daemon()
    expect is_listed("acme")
  })
}

// A namesake is order 1 of another daemon.
type StandIn = text | empty | other_order(is_closed: Bool) | namesake(is_closed: Bool)

fn StandIn.contents(self, own: Str) -> Text {
  closed = `{"type":"closed","at":"2027-03-01T09:00:00.000Z","why":"canceled"}` + "\n"
  match self {
    :text => "hello"
    :empty => ""
    :other_order(is_closed) => own.replace(`"id":1`, `"id":2`) + if is_closed { closed } else { "" }
    :namesake(is_closed) => own.replace("acme", "bolt") + if is_closed { closed } else { "" }
  }
}

type Shuffle = remove | replace(StandIn) | put_back | record | cancel | minute
type Shuffles = List<Shuffle> where it.size <= 5

test "wherever a file goes, its order is open, or closed, or cancel warns, and no other is changed" (
  shuffles: Shuffles,
) {
  with_daemon(_ => {
    place()
    own = case_file(1)
    move_file("run/cases/1.jsonl", "away")
    var is_away = true, stand_in: Text? = none
    for shuffle in shuffles + [Shuffle.put_back, :minute] {
      if shuffle is :remove | :replace(_) | :put_back {
        if is_away {
          scenarios.remove_file("run/cases/1.jsonl")
        } else {
          move_file("run/cases/1.jsonl", "away")
        }

        is_away = shuffle is not :put_back
        stand_in = if shuffle is :replace(kind) { kind.contents(own) } else { none }
      }

      match shuffle {
        :remove => {}
        :replace(kind) => scenarios.write_file("run/cases/1.jsonl", kind.contents(own))
        :put_back => move_file("away", "run/cases/1.jsonl")
        :record => _ = run_attach("{record()}\n")
        :cancel => _ = try_cancel()
        :minute => wait(1m)
      }

      file = read_file(if is_away { "away" } else { "run/cases/1.jsonl" }) else panic("it's there")
      is_settled = is_listed("acme") or file.contains(`"type":"closed"`)
      expect is_settled or (cancel_warns() and (is_away or shuffle is not :minute))
      if is_away { expect read_file("run/cases/1.jsonl") == stand_in }
    }
  })
}
