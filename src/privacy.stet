// Masks private fields. A case file's entry can only be made from a Masked, and only this module
// can make one of those.
import json
import ./records { Field, Record, Value }

const mask_text = "[masked]"

// A path would look as if it protected something, and match no field.
pub type FieldName = Text
  where not it.is_empty() and not it.contains("."), "must be one field's name, with no dot"

// What one order or one service may declare.
pub type FieldNames = List<FieldName> where it.size <= 256, "can have at most 256 names"

// Whether one of the names is a part of the path, in any ASCII case. So declaring "phone" covers
// "Phone", "recipient.phone" and "phone.mobile" too.
pub spec fn is_private(path: Str, names: [FieldName]) -> Bool {
  any name in names { path.lower_ascii().parts('.').has(name.lower_ascii()) }
}

pub proof fn a_declared_name_is_private(path: Str, names: [FieldName], name: FieldName) {
  require names.has(name), path.lower_ascii() == name.lower_ascii()
  claim is_private(path, names)
}

// What an order or a service has declared. It's slow to make, and quick to ask.
pub type PrivateFields { pub readonly names: List<FieldName>, lower_names: Set<Text> }
  claim every name: Text {
    @lower_names.has(name) == any declared in @names { declared.lower_ascii() == name }
  }

pub fn PrivateFields.new(names: [FieldName]) -> PrivateFields {
  claim result.names == names

  PrivateFields { names, lower_names: Set.of(names.map(name => name.lower_ascii())) }
}

// The fields to hide in one order's records from one service.
pub data Mask { order: read PrivateFields, service: read PrivateFields }

pub fn Mask.covers(self, path: Str) -> Bool {
  claim result == (is_private(path, @order.names) or is_private(path, @service.names))

  path.lower_ascii()
    .split('.')
    .any(name => @order.lower_names.has(name) or @service.lower_names.has(name))
}

// Whether a private field, at any depth, holds anything but the mask.
spec fn reveals(value: Value, private: Mask) -> Bool {
  match value {
    :text(_) | :literal(_) => false
    :list(items) => any item in items { reveals(item, private) }
    :object(fields) => any field in fields {
      if private.covers(field.name) {
        not (field.value is :text(text) and text == mask_text)
      } else {
        reveals(field.value, private)
      }
    }
  }
}

// Whether `masked` is `original` with the mask in each private field, and no other change.
spec fn is_masked_copy(masked: Value, original: Value, private: Mask) -> Bool {
  match original {
    :text(text) => masked is :text(kept) and kept == text
    :literal(text) => masked is :literal(kept) and kept == text
    :list(items) => masked is :list(kept)
      and kept.size == items.size
      and every at, item in items { is_masked_copy(kept[at], item, private) }
    :object(fields) => masked is :object(kept)
      and kept.size == fields.size
      and every at, field in fields {
        kept[at].name == field.name
          and if private.covers(field.name) {
            kept[at].value is :text(text) and text == mask_text
          } else {
            is_masked_copy(kept[at].value, field.value, private)
          }
      }
  }
}

pub type Masked { body: Value }

pub fn Mask.apply(self, record: Record) -> Masked {
  claim not reveals(result.body, self)
  claim is_masked_copy(result.body, record.body, self)

  Masked { body: @mask_value(record.body) }
}

fn Mask.mask_value(self, value: Value) -> Value {
  claim not reveals(result, self)
  claim is_masked_copy(result, value, self)

  match value {
    :text(_) | :literal(_) => value
    :list(items) => :list(items.map(item => @mask_value(item)))
    :object(fields) => :object(fields.map(field => Field {
      name: field.name,
      value: if @covers(field.name) { :text(mask_text) } else { @mask_value(field.value) },
    }))
  }
}

pub fn Masked.json(self) -> json.RawJson { @body.json() }
