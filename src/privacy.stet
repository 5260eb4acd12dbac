// Masks private fields. A case file's entry can only be made from a Masked, and only this module
// can make one of those.
import json
import ./records { Field, Record, Value }

const mask_text = "[masked]"

// A path would look as if it protected something, and match no field.
pub type FieldName = Text
  where not it.is_empty() and not it.contains("."), "must be one field's name, with no dot"

// What one order or one service may declare.
pub type FieldNames = List<FieldName> where it.size <= 256, "can have at most 256 names"

pub type PrivateFields { lower_names: Set<Text> }

pub fn PrivateFields.new(names: [FieldName]) -> PrivateFields {
  claim every name in names { result.lower_names.has(name.lower_ascii()) }

  PrivateFields { lower_names: Set.of(names.map(name => name.lower_ascii())) }
}

// Declaring "phone" covers "Phone", "recipient.phone" and "phone.mobile" too.
pub fn PrivateFields.covers(self, path: Str) -> Bool {
  path.lower_ascii().split('.').any(name => @lower_names.has(name))
}

// Whether a private field, at any depth, holds anything but the mask.
spec fn reveals(value: Value, private: PrivateFields) -> Bool {
  match value {
    :text(_) | :literal(_) => false
    :list(items) => any item in items { reveals(item, private) }
    :object(fields) => any field in fields {
      if private.covers(field.name) {
        not (field.value is :text(text) and text == mask_text)
      } else {
        reveals(field.value, private)
      }
    }
  }
}

pub type Masked { body: Value }

pub fn PrivateFields.mask(self, record: Record) -> Masked {
  claim not reveals(result.body, self)

  Masked { body: @mask_value(record.body) }
}

fn PrivateFields.mask_value(self, value: Value) -> Value {
  claim not reveals(result, self)

  match value {
    :text(_) | :literal(_) => value
    :list(items) => :list(items.map(item => @mask_value(item)))
    :object(fields) => :object(fields.map(field => Field {
      name: field.name,
      value: if @covers(field.name) { :text(mask_text) } else { @mask_value(field.value) },
    }))
  }
}

pub fn Masked.json(self) -> json.RawJson { @body.json() }
