// Compares masking with a slow model of its rule, on records that are drawn from a few words.
import json
import ./privacy { Mask, PrivateFields }
import ./records

// They can overlap, have more bytes than characters, or spell something that has to stay.
table Word | text: Str {
  zip      | "90210"
  part     | "902"
  accents  | "éé"
  mask     | "masked"
  flag     | "false"
  customer | "acme-freight"
  level    | "debug"
  space    | " "
}

// Of these, `phone` and `to` are private.
type Name = phone | to | message | notes | customer | level

type Words = List<Word> where it.size <= 5
type Drawn = text(Words) | number(Bool) | flag | list(List<Drawn>) | object(Map<Name, Drawn>)

fn spell(words: [Word]) -> Text { words.map(word => word.text).join("") }

fn digits(is_long: Bool) -> Text {
  if is_long { "90210" } else { "9021" }
}

fn secrets_of(value: Drawn, is_private: Bool) -> List<Text> {
  found: List<Text> = match value {
    :text(words) if is_private => [spell(words)]
    :number(is_long) if is_private => [digits(is_long)]
    :list(items) => items.flat_map(item => secrets_of(item, is_private))
    :object(fields) => fields.keys()
      .flat_map(name => { secrets_of(fields[name], is_private or name is :phone | :to) })
    else => []
  }

  found.filter(secret => secret.char_count() >= 5)
}

fn without(secrets: [Text], text: Str) -> Text {
  var is_hidden = List.filled(text.size, false), kept = List<u8>()
  for at, byte in text.bytes {
    for secret in secrets {
      if not text.bytes[at..].starts_with(secret) { continue }
      for edit hidden in is_hidden[at..at + secret.size] { hidden = true }
    }

    if not is_hidden[at] {
      kept.push(byte)
    } else if at == 0 or not is_hidden[at - 1] {
      kept.extend("[masked]")
    }
  }

  kept.into_text() else panic("no character is cut")
}

// `secrets` is none to write the value as its service would.
fn write(value: Drawn, secrets: List<Text>?) -> Text {
  match value {
    :text(words) => json.quote(without(secrets else [], spell(words)))
    :number(is_long) => digits(is_long)
    :flag => "false"
    :list(items) => "[" + items.map(item => write(item, secrets)).join(",") + "]"
    :object(fields) => {
      members = fields.map((name, inner) => {
        is_masked = secrets is not none and name is :phone | :to
        "\"{name}\":" + if is_masked { `"[masked]"` } else { write(inner, secrets) }
      })

      "\{" + members.join(",") + "}"
    }
  }
}

test "a record loses its private fields and each copy of their secrets, and nothing else" (
  phone: Drawn,
  message: Words,
  notes: Drawn,
) {
  fields: Drawn =
    :object(Map.of_pairs([(Name.message, Drawn.text(message)), (:phone, phone), (:notes, notes)]))
  start = `{"customer":"acme-freight","level":"debug",`
  record = records.parse(start + write(fields, none)[1..])
  mask = Mask { order: PrivateFields(["to"]), service: PrivateFields(["phone"]) }
  expect mask.apply(record).json().text() == start + write(fields, secrets_of(fields, false))[1..]
}

// Returns what becomes of a string, in a record whose private field holds those strings.
fn masked_text(text: Str, held: [Text] = []) -> Text {
  start = json.object().put("customer", "acme").put("level", "info").put("phone", held)
  record = records.parse(start.put("body", text).finish())
  mask = Mask { order: PrivateFields(["to"]), service: PrivateFields(["phone"]) }
  filed = json.parse(mask.apply(record).json().text())
  filed.at("body").text()
}

test "a body that's logged as a string loses the same fields as a record, and nothing else" (
  fields: Map<Name, Drawn>,
  is_pretty: Bool,
) {
  logged = [write(:object(fields), none), write(:object(fields), some([]))].map(body => {
    "POST \"/labels {if is_pretty { json.pretty(body) } else { body }} failed"
  })

  expect masked_text(logged[0]) == logged[1]
}

test "a body that's cut off anywhere shows no more than the whole of it would" (
  fields: Map<Name, Drawn>,
) {
  (body, whole) = (write(:object(fields), none), write(:object(fields), some([])))
  for size in 0..=body.size {
    expect whole.starts_with(masked_text(body.first_bytes(size)))
  }
}

// These make bodies that are sound, broken, or run into each other.
table Piece    | text: Str {
  private_name | `"phone":`
  dotted_name  | "\"a.To\"\t:\r\n"
  other_name   | `"phones":`
  bare_name    | "phone"
  quote        | `"`
  colon        | ":"
  comma        | ","
  space        | " "
  backslash    | `\`
  string       | `"é]\""`
  number       | "90210"
  dash         | "-"
  flag         | "null"
  open_list    | "["
  close_list   | "]"
  open_object  | "\{"
  close_object | "}"
}

type Pieces = List<Piece> where it.size <= 16

fn ends_with_private_name(text: [u8]) -> Bool {
  quoted = text.trim_end().strip_suffix(`"`) else return false
  name = quoted.cut_last('"').1 else return false
  name.lower_ascii().split('.').any(part => part == "phone" or part == "to")
}

fn is_in_word(byte: u8?) -> Bool { byte is some('a'..='z' | '0'..='9' | '-') }

fn value_size(rest: [u8]) -> Int {
  for size in 1..rest.size {
    if is_in_word(rest[size - 1]) and is_in_word(rest[size]) { continue }
    _ = json.parse_with(rest[..size], json.Options { allow_duplicates: true }) catch _ { continue }
    return size
  }

  rest.size
}

fn without_private_values(text: [u8]) -> List<u8> {
  var kept = List<u8>(), at = 0
  while at < text.size {
    kept.push(text[at])
    at += 1
    if text[at - 1] != ':' or not ends_with_private_name(text[..at - 1]) { continue }
    while text.get(at) is some(byte) and byte.is_space() {
      kept.push(byte)
      at += 1
    }

    kept.extend(`"[masked]"`)
    at += value_size(text[at..])
  }

  kept
}

test "any text loses what follows each private name, and nothing else" (
  before: Pieces,
  after: Pieces,
) {
  text = (before + [Piece.private_name] + after).map(piece => piece.text).join("")
  expect masked_text(text) == without_private_values(text)
}

// Each mark is five characters, and is found nowhere else in the body.
test "wherever a secret lies in a body, neither it nor a private value shows" (from: u8, size: u8) {
  body = `MARK0 {"a":"MARK1","phone":["MARK2"],"b":"MARK3","to":"MARK4","c":"MARK5"} MARK6`
  secret = body[Int(from) % body.size..].first_bytes(Int(size) % body.size)
  masked = masked_text(body, [secret])
  for mark in List.filled_by(7, number => "MARK{number}") {
    if mark is "MARK2" | "MARK4" or secret.contains(mark) { expect not masked.contains(mark) }
  }
}
