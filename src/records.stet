// A log record as a service sends it: a JSON object with a customer, a level and any other fields.
import json { Json }

// From the most detailed to the most severe.
pub type Level = trace | debug | info | warn | error | fatal

pub Level is Json

pub spec fn Level.severity(self) -> Int {
  match self {
    :trace => 0
    :debug => 1
    :info => 2
    :warn => 3
    :error => 4
    :fatal => 5
  }
}

pub fn Level.is_at_least(self, other: Level) -> Bool {
  claim result == (@severity() >= other.severity())

  Int(self) >= Int(other)
}

pub fn Level.is_error(self) -> Bool {
  claim result == (@severity() >= Level.error.severity())

  self is :error | :fatal
}

// Logging libraries don't agree on case, or on the names of two levels.
fn parse_level(word: Str) -> Level? {
  match word.lower_ascii() {
    "warning" => :warn
    "critical" => :fatal
    name => Level.from_name(name)
  }
}

// A literal is a number, true, false or null, exactly as it was written.
pub type Value = text(Text) | literal(Text) | list(List<Value>) | object(List<Field>)

pub data Field { name: Text, value: Value }

// `body` is the whole record, with its customer and its level.
pub data Record { customer: Text, level: Level, body: Value }

pub fn parse(source: [u8]) -> Record {
  doc = json.parse(source)
  customer = match doc.at("customer").value() {
    :text(name) | :number(name) => name
    else => fail doc.at("customer").error("must be a string or a number")
  }

  level = parse_level(doc.at("level").text()) else fail doc.at("level").error("isn't a level")
  Record { customer, level, body: read_value(doc.root()) }
}

// allow(may-not-terminate): the parser stops at 100 levels, so no Value is deeper than that.
fn read_value(node: json.Node) -> Value fails json.Error {
  match node.value() {
    :text(text) => :text(text)
    :number(digits) => :literal(digits)
    :bool(flag) => :literal("{flag}")
    :null => :literal("null")
    :list(items) => :list(items.map(item => read_value(item)))
    :object(members) => :object(members.map(member => {
      Field { name: member.name, value: read_value(member.value) }
    }))
    :raw => fail node.error("is nested too deeply")
    :missing => panic("the node is one that the document listed")
  }
}

// Whether `expected` is the value at a path such as "request.route". That finds a field that's
// nested, and one that has the dot in its name. In a list, any item will do.
pub spec fn is_at(value: Value, path: [u8], expected: [u8]) -> Bool {
  match value {
    :text(_) | :literal(_) => false
    :list(items) => any item in items { is_at(item, path, expected) }
    :object(fields) => any field in fields {
      if path == field.name {
        is_spelled(field.value, expected)
      } else {
        (field.name.bytes + ['.']).is_prefix_of(path)
          and is_at(field.value, path[field.name.size + 1..], expected)
      }
    }
  }
}

spec fn is_spelled(value: Value, expected: [u8]) -> Bool {
  match value {
    :text(text) | :literal(text) => text == expected
    :list(items) => any item in items { is_spelled(item, expected) }
    :object(_) => false
  }
}

pub fn Value.has(self, path: Str, expected: Str) -> Bool {
  claim result == is_at(self, path, expected)

  match self {
    :text(_) | :literal(_) => false
    :list(items) => items.any(item => item.has(path, expected))
    :object(fields) => fields.any(field => {
      rest = path.strip_prefix(field.name) else return false
      if rest.is_empty() { return field.value.reads_as(expected) }
      rest.strip_prefix(".") is some(below) and field.value.has(below, expected)
    })
  }
}

fn Value.reads_as(self, expected: Str) -> Bool {
  claim result == is_spelled(self, expected)

  match self {
    :text(text) | :literal(text) => text == expected
    :list(items) => items.any(item => item.reads_as(expected))
    :object(_) => false
  }
}

// Returns the first nonempty string or number at a path, which is followed as in `has`.
pub fn Value.first_id_at(self, path: Str) -> Str? {
  claim if result is some(id) { id.size > 0 and is_at(self, path, id) }

  match self {
    :text(_) | :literal(_) => {}
    :list(items) => for item in items {
      if item.first_id_at(path) is some(id) { return id }
    }
    :object(fields) => for field in fields {
      rest = path.strip_prefix(field.name) else continue
      if rest.is_empty() and field.value.first_id() is some(id) { return id }
      below = rest.strip_prefix(".") else continue
      if field.value.first_id_at(below) is some(id) { return id }
    }
  }

  none
}

fn Value.first_id(self) -> Str? {
  claim if result is some(id) { id.size > 0 and is_spelled(self, id) }

  match self {
    :literal("true" | "false" | "null") | :object(_) => {}
    :text(text) | :literal(text) => if not text.is_empty() { return text }
    :list(items) => for item in items {
      if item.first_id() is some(id) { return id }
    }
  }

  none
}

pub fn Value.json(self) -> json.RawJson {
  var text = ""
  @write_json(edit text)
  json.RawJson.read_json(text) else panic("a Value is written as JSON")
}

fn Value.write_json(self, edit out: Text) {
  match self {
    :text(text) => json.quote_into(edit out, text)
    :literal(text) => out.add(text)
    :list(items) => {
      out.push('[')
      for at, item in items {
        if at > 0 { out.push(',') }
        item.write_json(edit out)
      }

      out.push(']')
    }
    :object(fields) => {
      out.push('{')
      for at, field in fields {
        if at > 0 { out.push(',') }
        json.quote_into(edit out, field.name)
        out.push(':')
        field.value.write_json(edit out)
      }

      out.push('}')
    }
  }
}
