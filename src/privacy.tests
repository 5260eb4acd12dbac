import ./records

const start = `{"customer":"acme","level":"info",`

fn masked(fields: Str) -> Text {
  record = records.parse(start + fields + "}")
  mask = Mask { order: PrivateFields(["Phone"]), service: PrivateFields(["address"]) }
  mask.apply(record).json().text().trim_prefix(start).trim_suffix("}")
}

test "a private field is masked whatever it holds" (sample: json.Sample) {
  expect masked(`"address":` + sample.tree().json()) == `"address":"[masked]"`
}

test "a private field is found at any depth" {
  expect masked(`"to":[{"phone":1,"zip":2},[{"a":{"phone":3}}]]`)
    == `"to":[{"phone":"[masked]","zip":2},[{"a":{"phone":"[masked]"}}]]`
}

test "a private field is found however it's spelled" {
  name = each("phone", "PHONE", "recipient.phone", "phone.mobile")
  expect masked("\"{name}\":5550100") == "\"{name}\":\"[masked]\""
  expect masked(`"\u0070hone":5550100`) == `"phone":"[masked]"`
}

test "other fields are left alone" {
  fields = `"phones":2,"kind":"phone","tags":["address"]`
  expect masked(fields) == fields
}

test "a path can't be declared in place of a name" {
  expect FieldName.of(each("", "recipient.phone")) is none
}
