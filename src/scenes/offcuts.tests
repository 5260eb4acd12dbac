// What a restart does with a damaged case file, and what `show` then says.
import file_details
import io
import server/scenarios { main_host, read_file, start_command, wait }
import ./helpers/callers { is_listed, listening_service }
import ./helpers/commands { cancel, listing, place, run_attach, shown_fact, shown_span, summary }
import ./helpers/logs { record }
import ./helpers/machine { start_daemon, stop, with_daemon }
import ./helpers/written { case_file }

with scenarios

// Returns the names in the cases' folder, apart from the first case and the counter.
fn other_files() -> List<Text> {
  names = main_host().run_function(() => io.list_names("run/cases") catch e { panic("{e}") })
  names.filter(name => name is not "1.jsonl" | ".last-order")
}

// Changes the first byte of that line, counting from 1, and returns the file from there on.
fn damage_line(number: Int) -> Text {
  file = case_file(1)
  at = file.lines()[..number - 1].sum(line => line.size + 1)
  damaged = "x{file[at + 1..]}"
  scenarios.write_file("run/cases/1.jsonl", "{file[..at]}{damaged}")
  damaged
}

test "the lines that a restart cuts off are kept in a new file, which the log and show name" {
  with_daemon(first => {
    place(size: "10M")
    _ = run_attach("{record()}\n".repeat(1000))
    wait(1s)
    stop(first)
    expect case_file(1).lines().size == 1003

    var kept = List<Text>()
    for _ in 0..2 {
      kept.push(damage_line(3))
      daemon = start_daemon()
      expect is_listed("acme") and other_files().size == kept.size
      expect daemon.stderr().contains(other_files().last() else panic("there's an offcut"))
      stop(daemon)
      stop(start_daemon())
      expect other_files().map(name => read_file("run/cases/{name}") else "") == kept
    }

    _ = start_daemon()
    if each(true, false) { cancel() }
    shown = summary()
    for name in other_files() {
      expect shown.lines().any(line => line.starts_with("warning") and line.ends_with(name))
    }
  })
}

test "an offcut takes the lowest number that's free, and show names them all in order" {
  with_daemon(first => {
    place(size: "10M")
    scenarios.write_file("run/cases/1.jsonl.cut-2", "hello")
    var daemon = first
    for number in [1, 3] {
      listening_service("labels").send(record())
      stop(daemon)
      offcut = damage_line(2)
      daemon = start_daemon()
      expect read_file("run/cases/1.jsonl.cut-{number}") == offcut
    }

    expect read_file("run/cases/1.jsonl.cut-2") == "hello"
    shown = summary()
    expect shown.lines().filter_map(line => copy (try line.strip_prefix("warning")).trim())
      == [1, 2, 3].map(number => "damaged lines were cut off, and kept in 1.jsonl.cut-{number}")
  })
}

test "a damaged file that's closed stays as it is, and show reads it up to the damage" {
  with_daemon(daemon => {
    place(size: "10M")
    _ = run_attach("{record()}\n".repeat(2))
    wait(1s)
    cancel()
    stop(daemon)
    _ = damage_line(4)
    damaged = case_file(1)

    _ = start_daemon()
    expect listing() == "no orders are open\n" and case_file(1) == damaged and other_files() == []
    expect shown_fact("closed") is some(row) and row.ends_with("Z, canceled")
    expect shown_span()[4] == "1"
    sound_bytes = damaged.lines()[..3].sum(line => line.size + 1)
    expect shown_fact("warning") == "what follows byte {sound_bytes} can't be read"
  })
}

test "whatever fails in a restart, no line is lost and no offcut is partial" {
  with_daemon(first => {
    place()
    listening_service("labels").send(`{"customer":"acme","level":"info"}`)
    stop(first)
    offcut = damage_line(3)
    main_host().run_function(() => io.sync_tree("run") catch e { panic("{e}") })
    simulate(() => {
      _ = start_command("serve -d run")
      wait(2s)
    })

    scenarios.power_loss()
    _ = start_daemon()
    expect not other_files().is_empty()
    for name in other_files() { expect read_file("run/cases/{name}") == offcut }
  })
}

test "show warns only of its own case's offcuts, or that it couldn't look for them" {
  with_daemon(_ => {
    place()
    scenarios.write_file("run/cases/11.jsonl.cut-1", "x\n")
    expect shown_fact("warning") is none

    main_host().run_function(() => file_details.chmod("run/cases", 0o300) catch e { panic("{e}") })
    expect shown_fact("warning") == "its folder can't be listed, so lines may have been cut off"
  })
}

test "a restart cuts off half a last line with no offcut and no warning" {
  with_daemon(first => {
    place()
    stop(first)
    scenarios.write_file("run/cases/1.jsonl", case_file(1) + `{"type":"liste`)
    _ = start_daemon()
    expect is_listed("acme") and other_files() == [] and shown_fact("warning") is none
  })
}
