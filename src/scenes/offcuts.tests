// What a restart does with a damaged case file, and what `show` then says.
import file_details
import io
import server/scenarios { main_host, read_file, start_command, wait }
import ./helpers/callers { is_listed, listening_service }
import ./helpers/case_files { case_file }
import ./helpers/commands { cancel, place, run_attach, shown_fact, summary }
import ./helpers/logs { record }
import ./helpers/machine { start_daemon, stop, with_daemon }

with scenarios

// Returns the names in the cases' folder, apart from the first case and the counter.
fn other_files() -> List<Text> {
  names = main_host().run_function(() => io.list_names("run/cases") catch e { panic("{e}") })
  names.filter(name => name is not "1.jsonl" | ".last-order")
}

// Changes the first byte of the third line, and returns the file from there on.
fn damage_case() -> Text {
  file = case_file(1)
  at = file.lines()[..2].sum(line => line.size + 1)
  damaged = "x{file[at + 1..]}"
  scenarios.write_file("run/cases/1.jsonl", "{file[..at]}{damaged}")
  damaged
}

test "the lines that a restart cuts off are kept in a new file, which the log and show name" {
  with_daemon(first => {
    place(size: "10M")
    _ = run_attach("{record()}\n".repeat(1000))
    wait(1s)
    stop(first)
    expect case_file(1).lines().size == 1003

    var kept = List<Text>()
    for _ in 0..2 {
      kept.push(damage_case())
      daemon = start_daemon()
      expect is_listed("acme") and other_files().size == kept.size
      expect daemon.stderr().contains(other_files().last() else panic("there's an offcut"))
      stop(daemon)
      stop(start_daemon())
      expect other_files().map(name => read_file("run/cases/{name}") else "") == kept
    }

    _ = start_daemon()
    if each(true, false) { cancel() }
    shown = summary()
    for name in other_files() {
      expect shown.lines().any(line => line.starts_with("warning") and line.ends_with(name))
    }
  })
}

test "whatever fails in a restart, no line is lost and no offcut is partial" {
  with_daemon(first => {
    place()
    listening_service("labels").send(`{"customer":"acme","level":"info"}`)
    stop(first)
    cut = damage_case()
    main_host().run_function(() => io.sync_tree("run") catch e { panic("{e}") })
    simulate(() => {
      _ = start_command("serve -d run")
      wait(2s)
    })

    scenarios.power_loss()
    _ = start_daemon()
    expect not other_files().is_empty()
    for name in other_files() { expect read_file("run/cases/{name}") == cut }
  })
}

test "show warns only of its own case's offcuts, or that it couldn't look for them" {
  with_daemon(_ => {
    place()
    scenarios.write_file("run/cases/11.jsonl.cut-1", "x\n")
    expect shown_fact("warning") is none

    main_host().run_function(() => file_details.chmod("run/cases", 0o300) catch e { panic("{e}") })
    expect shown_fact("warning") == "its folder can't be listed, so lines may have been cut off"
  })
}

test "a restart cuts off half a last line with no offcut and no warning" {
  with_daemon(first => {
    place()
    stop(first)
    scenarios.write_file("run/cases/1.jsonl", case_file(1) + `{"type":"liste`)
    _ = start_daemon()
    expect is_listed("acme") and other_files() == [] and shown_fact("warning") is none
  })
}
