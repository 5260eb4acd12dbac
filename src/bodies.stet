// Finds fields in JSON that has been logged inside a string, as request bodies often are. The JSON
// may be cut off or have other text around it, so each field is found by its own colon.
import json
import ./runs { Run }

const white_space = ascii_set(" \t\r\n")

// A number or a literal is taken with all that could be more of it, so that 555-0100 isn't read as
// 555 and some other text.
const word = ascii_set_where(c => c is 'a'..='z' | 'A'..='Z' | '0'..='9' | '.' | '+' | '-')

const any_json = json.Options { allow_duplicates: true, keep_deeper_raw: true }

// Returns the value of each field whose name is sought, in order, leaving out those inside another.
// If a value isn't complete JSON, it's taken to be the rest of the text.
pub fn find_values(text: Str, is_sought: fn(Str) -> Bool) -> List<Run> {
  var found = List<Run>(), at = 0
  while text.bytes[at..].find(':') is some(distance) {
    name = last_quoted(text[..at + distance])
    at += distance + 1
    if name is some(quoted) and is_sought(quoted) {
      start = text.skip(at, white_space)
      at = start + (value_size(text[start..]) else text.size - start)
      found.push(Run { start, end: at })
    }
  }

  found
}

// Returns what's in double quotes at the end of the text, before any white space.
fn last_quoted(text: Str) -> Str? {
  var end = text.size
  while end > 0 and white_space.has(text[end - 1]) { end -= 1 }
  (try text[..end].strip_suffix(`"`)).cut_last('"').1
}

// Returns none unless the text begins with a complete JSON value.
fn value_size(text: [u8]) -> Int? {
  var at = 0, depth = 0
  while at == 0 or depth > 0 {
    byte = try text.get(at)
    if byte is '{' | '[' { depth += 1 }
    if byte is '}' | ']' { depth -= 1 }
    at = if byte == '"' { try string_end(text, at) } else { max(text.skip(at, word), at + 1) }
  }

  _ = json.parse_with(text[..at], any_json) catch _ { return none }
  at
}

fn string_end(text: [u8], start: Int) -> Int? {
  var at = start + 1
  while (try text.get(at)) != '"' {
    at += if text[at] == '\\' { 2 } else { 1 }
  }

  at + 1
}
