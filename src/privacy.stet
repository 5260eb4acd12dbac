// Masks private fields. A case file's entry can only be made from a Masked, and only this module
// can make one of those.
import json
import ./records { Field, Record, Value }

const mask_text = "[masked]"

// A path would look as if it protected something, and match no field.
pub type FieldName = Text
  where not it.is_empty() and not it.contains("."), "must be one field's name, with no dot"

// What one order or one service may declare.
pub type FieldNames = List<FieldName> where it.size <= 256, "can have at most 256 names"

// Whether one of the names is a part of the path, in any ASCII case. So declaring "phone" covers
// "Phone", "recipient.phone" and "phone.mobile" too.
pub spec fn is_private(path: Str, names: [FieldName]) -> Bool {
  any name in names { path.lower_ascii().parts('.').has(name.lower_ascii()) }
}

pub proof fn a_declared_name_is_private(path: Str, names: [FieldName], name: FieldName) {
  require names.has(name), path.lower_ascii() == name.lower_ascii()
  claim is_private(path, names)
}

pub type PrivateFields { lower_names: Set<Text> }

pub fn PrivateFields.new(names: [FieldName]) -> PrivateFields {
  claim every name in names { result.lower_names.has(name.lower_ascii()) }
  claim every path: Text { result.covers(path) == is_private(path, names) }

  PrivateFields { lower_names: Set.of(names.map(name => name.lower_ascii())) }
}

pub fn PrivateFields.covers(self, path: Str) -> Bool {
  path.lower_ascii().split('.').any(name => @lower_names.has(name))
}

// Whether a private field, at any depth, holds anything but the mask.
spec fn reveals(value: Value, private: PrivateFields) -> Bool {
  match value {
    :text(_) | :literal(_) => false
    :list(items) => any item in items { reveals(item, private) }
    :object(fields) => any field in fields {
      if private.covers(field.name) {
        not (field.value is :text(text) and text == mask_text)
      } else {
        reveals(field.value, private)
      }
    }
  }
}

// Whether `masked` is `original` with the mask in each private field, and no other change.
spec fn is_masked_copy(masked: Value, original: Value, private: PrivateFields) -> Bool {
  match original {
    :text(text) => masked is :text(kept) and kept == text
    :literal(text) => masked is :literal(kept) and kept == text
    :list(items) => masked is :list(kept)
      and kept.size == items.size
      and every at, item in items { is_masked_copy(kept[at], item, private) }
    :object(fields) => masked is :object(kept)
      and kept.size == fields.size
      and every at, field in fields {
        kept[at].name == field.name
          and if private.covers(field.name) {
            kept[at].value is :text(text) and text == mask_text
          } else {
            is_masked_copy(kept[at].value, field.value, private)
          }
      }
  }
}

pub type Masked { body: Value }

pub fn PrivateFields.mask(self, record: Record) -> Masked {
  claim not reveals(result.body, self)
  claim is_masked_copy(result.body, record.body, self)

  Masked { body: @mask_value(record.body) }
}

fn PrivateFields.mask_value(self, value: Value) -> Value {
  claim not reveals(result, self)
  claim is_masked_copy(result, value, self)

  match value {
    :text(_) | :literal(_) => value
    :list(items) => :list(items.map(item => @mask_value(item)))
    :object(fields) => :object(fields.map(field => Field {
      name: field.name,
      value: if @covers(field.name) { :text(mask_text) } else { @mask_value(field.value) },
    }))
  }
}

pub fn Masked.json(self) -> json.RawJson { @body.json() }
