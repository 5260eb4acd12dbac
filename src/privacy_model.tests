// Compares masking with a slow model of its rule, on records that are drawn from a few words.
import json
import ./privacy { Mask, PrivateFields }
import ./records

// They can overlap, have more bytes than characters, or spell something that has to stay.
table Word | text: Str {
  zip      | "90210"
  part     | "902"
  accents  | "éé"
  mask     | "masked"
  flag     | "false"
  customer | "acme-freight"
  level    | "debug"
  space    | " "
}

// Of these, `phone` and `to` are private.
type Name = phone | to | message | notes | customer | level

type Words = List<Word> where it.size <= 5
type Drawn = text(Words) | number(Bool) | flag | list(List<Drawn>) | object(Map<Name, Drawn>)

fn spell(words: [Word]) -> Text { words.map(word => word.text).join("") }

fn digits(is_long: Bool) -> Text {
  if is_long { "90210" } else { "9021" }
}

fn secrets_of(value: Drawn, is_private: Bool) -> List<Text> {
  found: List<Text> = match value {
    :text(words) if is_private => [spell(words)]
    :number(is_long) if is_private => [digits(is_long)]
    :list(items) => items.flat_map(item => secrets_of(item, is_private))
    :object(fields) => fields.keys()
      .flat_map(name => { secrets_of(fields[name], is_private or name is :phone | :to) })
    else => []
  }

  found.filter(secret => secret.char_count() >= 5)
}

fn without(secrets: [Text], text: Str) -> Text {
  var is_hidden = List.filled(text.size, false), kept = List<u8>()
  for at, byte in text.bytes {
    for secret in secrets {
      if not text.bytes[at..].starts_with(secret) { continue }
      for edit hidden in is_hidden[at..at + secret.size] { hidden = true }
    }

    if not is_hidden[at] {
      kept.push(byte)
    } else if at == 0 or not is_hidden[at - 1] {
      kept.extend("[masked]")
    }
  }

  kept.into_text() else panic("no character is cut")
}

// `secrets` is none to write the value as its service would.
fn write(value: Drawn, secrets: List<Text>?) -> Text {
  match value {
    :text(words) => json.quote(without(secrets else [], spell(words)))
    :number(is_long) => digits(is_long)
    :flag => "false"
    :list(items) => "[" + items.map(item => write(item, secrets)).join(",") + "]"
    :object(fields) => {
      members = fields.map((name, inner) => {
        is_masked = secrets is not none and name is :phone | :to
        "\"{name}\":" + if is_masked { `"[masked]"` } else { write(inner, secrets) }
      })

      "\{" + members.join(",") + "}"
    }
  }
}

test "a record loses its private fields and each copy of their secrets, and nothing else" (
  phone: Drawn,
  message: Words,
  notes: Drawn,
) {
  fields: Drawn =
    :object(Map.of_pairs([(Name.message, Drawn.text(message)), (:phone, phone), (:notes, notes)]))
  start = `{"customer":"acme-freight","level":"debug",`
  record = records.parse(start + write(fields, none)[1..])
  mask = Mask { order: PrivateFields(["to"]), service: PrivateFields(["phone"]) }
  expect mask.apply(record).json().text() == start + write(fields, secrets_of(fields, false))[1..]
}
