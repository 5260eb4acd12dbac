// Runs the program's commands, and reads what they print.
import server/scenarios { HostProcess, run_command }

pub fn try_place(options: Str) -> scenarios.CommandResult {
  run_command("place -d run --customer acme {options}")
}

pub fn place(customer: Str, options: Str = "--max-size 1M") {
  expect run_command("place -d run --customer {customer} --for 1h {options}").exit_code == 0
}

pub fn place_for_failures(options: Str = "") {
  place("acme", "--max-size 10M --failed-requests request {options}")
}

pub fn cancel(id: Int = 1) { expect run_command("cancel {id} -d run").exit_code == 0 }

pub fn listing() -> Text { run_command("list -d run").stdout }

// Returns the rest of the row of `show` that begins with `label`.
pub fn shown_fact(label: Str) -> Text? {
  shown = run_command("show run/cases/1.jsonl").stdout
  row = try shown.lines().first_where(line => line.starts_with(label))
  row.trim_prefix(label).trim()
}

pub fn shown_span() -> List<Text> {
  row = run_command("show run/cases/1.jsonl").stdout.trim_end().lines().last() else ""
  without_milliseconds(row).words().map(word => word.trim_prefix("2027-03-01T"))
}

pub fn without_milliseconds(text: Str) -> Text {
  parts = text.split('.').list()
  parts[0] + parts[1..].map(part => part[3..]).join("")
}

// Gives a running command that line on its standard input, all the times in one write.
pub fn type_lines(process: HostProcess, line: Str, times: Size = 1) {
  process.type_text("{line}\n".repeat(times))
}
