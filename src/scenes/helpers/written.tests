// Reads what the daemon has written.
import json
import server/scenarios { read_file }
import /src/entries

pub fn case_file(id: Int) -> Text {
  read_file("run/cases/{id}.jsonl") else panic("there's no file")
}

// Returns the message of each record in a case file, without its padding.
pub fn filed(id: Int = 1) -> List<Text> {
  case_file(id).lines().filter_map(line => {
    entry = json.parse(line) catch e { panic("{e}") }
    copy (try entry.at("record").at("message").as_text()).trim_end()
  })
}

pub fn closing() -> entries.Closed? {
  some(:closed(closed)) = entries.parse(try case_file(1).lines().last()) else return none
  closed
}

// Returns what follows the time in a file's closing line.
pub fn closing_members(id: Int = 1) -> Text? {
  rest = try (try case_file(id).lines().last()).strip_prefix(`{"type":"closed","at":"`)
  copy try (try rest.cut(',').1).strip_suffix("}")
}

// Every line is an entry, each span has ended, and the last line closes the case.
pub fn expect_finished(file: Str) {
  found = file.lines().map(line => entries.parse(line) else panic("not an entry: {line}"))
  expect file.size <= 4096
  expect found.count(entry => entry is :listening(_))
    == found.count(entry => entry is :not_listening(_))
  expect found.count(entry => entry is :closed(_)) == 1 and found.last() is some(:closed(_))
}
