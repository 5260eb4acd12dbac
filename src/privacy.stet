// Masks private fields, even in a body that's logged as a string, and the copies of their values in
// the same record. A case file's entry can only be made from a Masked, and only this module can
// make one of those.
import json
import ./bodies
import ./copies { Finder }
import ./records { Field, Record, Value }

const mask_text = "[masked]"
const min_secret_chars = 5

// Any private name, even one in an older case file. A path would look as if it protected something,
// and match no field.
pub type FieldName = Text
  where not it.is_empty() and not it.contains("."), "must be one field's name, with no dot"

// A name that may be declared today. A list would match no field either, but older case files have
// such names, so FieldName allows them.
pub type DeclaredName = FieldName
  where not it.contains(","), "can't have a comma, so give each name separately"

// What one order, one service or the operator may declare.
pub type DeclaredNames = List<DeclaredName> where it.size <= 256, "can have at most 256 names"

// Whether one of the names is a part of the path, in any ASCII case. So declaring "phone" covers
// "Phone", "recipient.phone" and "phone.mobile" too.
pub spec fn is_private(path: Str, names: [FieldName]) -> Bool {
  any name in names { path.lower_ascii().parts('.').has(name.lower_ascii()) }
}

pub proof fn a_declared_name_is_private(path: Str, names: [FieldName], name: FieldName) {
  require names.has(name), path.lower_ascii() == name.lower_ascii()
  claim is_private(path, names)
}

// What an order or a service has declared. It's slow to make, and quick to ask.
pub type PrivateFields { pub readonly names: List<FieldName>, lower_names: Set<Text> }
  claim every name: Text {
    @lower_names.has(name) == any declared in @names { declared.lower_ascii() == name }
  }

pub fn PrivateFields.new(names: [FieldName]) -> PrivateFields {
  claim result.names == names

  PrivateFields { names, lower_names: Set.of(names.map(name => name.lower_ascii())) }
}

// The fields to hide in one order's records from one service.
pub data Mask { order: read PrivateFields, service: read PrivateFields }

pub fn Mask.covers(self, path: Str) -> Bool {
  claim result == (is_private(path, @order.names) or is_private(path, @service.names))

  path.lower_ascii()
    .split('.')
    .any(name => @order.lower_names.has(name) or @service.lower_names.has(name))
}

// Whether a private field, at any depth, holds anything but the mask.
spec fn reveals(value: Value, private: Mask) -> Bool {
  match value {
    :text(_) | :literal(_) => false
    :list(items) => any item in items { reveals(item, private) }
    :object(fields) => any field in fields {
      if private.covers(field.name) {
        not (field.value is :text(text) and text == mask_text)
      } else {
        reveals(field.value, private)
      }
    }
  }
}

// Whether `secret` has five or more characters, and is a string or a number inside a private field.
// `is_inside` says that `value` is in one already.
spec fn is_secret(secret: Str, value: Value, private: Mask, is_inside: Bool) -> Bool {
  match value {
    :text(text) => is_inside and secret == text and text.char_count() >= 5
    :literal(text) =>
      is_inside and secret == text and text.size >= 5 and text is not "true" | "false" | "null"
    :list(items) => any item in items { is_secret(secret, item, private, is_inside) }
    :object(fields) => any field in fields {
      is_secret(secret, field.value, private, is_inside or private.covers(field.name))
    }
  }
}

// Whether `masked` is `original` with the mask in each private field, every other string put
// through `mask_string`, and no other change. A whole record keeps its customer and its level.
spec fn is_masked_form(
  masked: Value,
  original: Value,
  private: Mask,
  secrets: Finder,
  is_whole: Bool,
) -> Bool {
  match original {
    :text(text) => masked is :text(kept)
      and (private.mask_string(text, secrets) returns _)
      and kept == private.mask_string(text, secrets)
    :literal(text) => masked is :literal(kept) and kept == text
    :list(items) => masked is :list(kept)
      and kept.size == items.size
      and every at, item in items { is_masked_form(kept[at], item, private, secrets, false) }
    :object(fields) => masked is :object(kept)
      and kept.size == fields.size
      and every at, field in fields {
        kept[at].name == field.name
          and if private.covers(field.name) {
            kept[at].value is :text(text) and text == mask_text
          } else if is_whole and field.name is "customer" | "level" and field.value is :text(own) {
            kept[at].value is :text(text) and text == own
          } else {
            is_masked_form(kept[at].value, field.value, private, secrets, false)
          }
      }
  }
}

pub type Masked { body: Value }

pub fn Mask.apply(self, record: Record) -> Masked {
  claim not reveals(result.body, self)
  claim any Finder.new(_) returned finder {
    is_masked_form(result.body, record.body, self, finder, true)
  }

  claim before Finder.new(sought) {
    every text: Text {
      sought.has(text) == is_secret(text, record.body, self, false)
    }
  }

  var secrets = List<Text>()
  @add_secrets(record.body, is_inside: false, edit secrets)
  Masked { body: @mask_value(record.body, Finder(secrets), is_whole: true) }
}

fn Mask.add_secrets(self, value: Value, is_inside: Bool, edit secrets: List<Text>) {
  claim every text: Text {
    secrets.has(text) == ((old secrets).has(text) or is_secret(text, value, self, is_inside))
  }

  match value {
    :text(text) => if is_inside and text.char_count() >= min_secret_chars { secrets.push(text) }
    // Of the literals that are long enough, only `false` isn't a number.
    :literal(text) => if is_inside and text.size >= min_secret_chars and text != "false" {
      secrets.push(text)
    }
    :list(items) => for item in items { @add_secrets(item, is_inside, edit secrets) }
    :object(fields) => for field in fields {
      @add_secrets(field.value, is_inside or @covers(field.name), edit secrets)
    }
  }
}

fn Mask.mask_value(self, value: Value, secrets: Finder, is_whole: Bool = false) -> Value {
  claim not reveals(result, self)
  claim is_masked_form(result, value, self, secrets, is_whole)

  match value {
    :text(text) => :text(@mask_string(text, secrets))
    :literal(_) => value
    :list(items) => :list(items.map(item => @mask_value(item, secrets)))
    :object(fields) => :object(fields.map(field => Field {
      name: field.name,
      value: if @covers(field.name) {
        :text(mask_text)
      } else if is_whole and field.name is "customer" | "level" and field.value is :text(_) {
        field.value
      } else {
        @mask_value(field.value, secrets)
      },
    }))
  }
}

// What a string can have to hide. Of two that start together, the earlier in this table goes first,
// so a value keeps its quotes even if it's also a secret.
table Hidden | mask: Str {
  body_value | `"[masked]"`
  secret     | mask_text
}

// Both searches read the text as it came, since either's masks could hide what the other looks for.
// What lies wholly inside one mask gets no other.
fn Mask.mask_string(self, text: Str, secrets: Finder) -> Text {
  var found = bodies.find_values(text, name => @covers(name)).map(run => (run, Hidden.body_value))
  for run in secrets.runs(text) { found.push((run, :secret)) }
  found.sort_by(((run, kind)) => (run.start, Int(kind)))

  var masked = "", done = 0
  for (run, kind) in found {
    if run.start < done and run.end <= done { continue }
    if run.start > done { masked.add(text[done..run.start]) }
    masked.add(kind.mask)
    done = run.end
  }

  masked.add(text[done..])
  masked
}

pub fn Masked.json(self) -> json.RawJson { @body.json() }
