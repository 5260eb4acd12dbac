// Runs the program's commands, and reads what they print.
import server/scenarios { HostProcess, run_command, start_command }

pub fn try_place(
  options: Str = "",
  customer: Str = "acme",
  lifetime: Str = "1h",
  size: Str = "1M",
) -> scenarios.CommandResult {
  run_command("place -d run --customer {customer} --for {lifetime} --max-size {size} {options}")
}

pub fn place(options: Str = "", customer: Str = "acme", lifetime: Str = "1h", size: Str = "1M") {
  expect try_place(options, customer, lifetime, size).exit_code == 0
}

pub fn place_for_failures(options: Str = "", lifetime: Str = "1h", size: Str = "10M") {
  place("--failed-requests request {options}", lifetime: lifetime, size: size)
}

pub fn try_cancel(id: Int = 1) -> scenarios.CommandResult { run_command("cancel {id} -d run") }

pub fn cancel(id: Int = 1) { expect try_cancel(id).exit_code == 0 }

pub fn listing() -> Text { run_command("list -d run").stdout }

// Returns what `show` prints for the first case.
pub fn summary() -> Text { run_command("show run/cases/1.jsonl").stdout }

// Returns the rest of the row of `show` that begins with `label`.
pub fn shown_fact(label: Str) -> Text? {
  shown = summary()
  row = try shown.lines().first_where(line => line.starts_with(label))
  row.trim_prefix(label).trim()
}

// Returns the cells of the last span that `show` gives, with times such as "09:00:05Z".
pub fn shown_span() -> List<Text> {
  row = summary().trim_end().lines().last() else ""
  without_milliseconds(row).words().map(word => word.trim_prefix("2027-03-01T"))
}

pub fn without_milliseconds(text: Str) -> Text {
  parts = text.split('.').list()
  parts[0] + parts[1..].map(part => part[3..]).join("")
}

pub fn start_attach() -> HostProcess { start_command("attach labels -d run") }

// Runs `attach` to the end of that input.
pub fn run_attach(input: Str, options: Str = "") -> scenarios.CommandResult {
  run_command("attach labels -d run {options}", input: input)
}

// Gives a running command that line on its standard input, all the times in one write.
pub fn type_lines(process: HostProcess, line: Str, times: Size = 1) {
  process.type_text("{line}\n".repeat(times))
}
