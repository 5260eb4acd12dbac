import ./records
import ./samples

const start = `{"customer":"acme","level":"info",`

fn masked(fields: Str) -> Text {
  record = records.parse(start + fields + "}")
  mask = Mask { order: PrivateFields(["Phone"]), service: PrivateFields(["address"]) }
  mask.apply(record).json().text().trim_prefix(start).trim_suffix("}")
}

test "a private field is masked whatever it holds" (sample: json.Sample) {
  expect masked(`"address":` + sample.tree().json()) == `"address":"[masked]"`
}

test "a private field is found at any depth" {
  expect masked(`"to":[{"phone":1,"zip":2},[{"a":{"phone":3}}]]`)
    == `"to":[{"phone":"[masked]","zip":2},[{"a":{"phone":"[masked]"}}]]`
}

test "a private field is found however it's spelled" {
  name = each("phone", "PHONE", "recipient.phone", "phone.mobile")
  expect masked("\"{name}\":5550100") == "\"{name}\":\"[masked]\""
  expect masked(`"\u0070hone":5550100`) == `"phone":"[masked]"`
}

test "fields that aren't private are left alone" {
  fields = `"phones":2,"kind":"phone","tags":["address"]`
  expect masked(fields) == fields
}

fn quoting(phone: Str, message: Str) -> Text {
  fields = masked(`"phone":` + phone + `,"message":"` + message + `"`)
  fields.trim_prefix(`"phone":"[masked]","message":"`).trim_suffix(`"`)
}

test quoting {
  `["1234","abcde"]`, "1234 abcde ABCDE"             => "1234 [masked] ABCDE"
  `["éééé","ñandú"]`, "éééé ñandú"                   => "éééé [masked]"
  `[1.50e3,-1234,false]`, "1500 1.50e3 -1234 false"  => "1500 [masked] [masked] false"
  `{"mobile":"\u0041nn Lee"}`, `mobile Ann L\u0065e` => "mobile [masked]"
  `["masked","12345"]`, "12345 masked"               => "[masked] [masked]"
}

fn in_body(phone: Str, body: Str) -> Text {
  fields = masked(`"phone":` + json.quote(phone) + `,"body":` + json.quote(body))
  json.unquote(fields.trim_prefix(`"phone":"[masked]","body":`)) else panic("it's a string")
}

test in_body {
  "", `"phone":555-0100, "zip":0`               => `"phone":"[masked]"`
  "", `"phone":0123, "zip":0`                   => `"phone":"[masked]"`
  "", `"phone":{"a":[1}}, "zip":0`              => `"phone":"[masked]"`
  "", `"phone":{"a":1,"a":2}, "zip":-1.5e+3`    => `"phone":"[masked]", "zip":-1.5e+3`
  "", `("phone":-1.5E+3) "phone": `             => `("phone":"[masked]") "phone": "[masked]"`
  "", `{"phone":"55... {"address":"Lee Road"}`  => `{"phone":"[masked]"address":"[masked]"}`
  "", `{"phone":"555-0100","fax":"555-0100"}`   => `{"phone":"[masked]","fax":"555-0100"}`
  "", `"{\"phone\":\"555-0100\"}"`              => `"{\"phone\":\"555-0100\"}"`
  "5550100", `{"phone":5550100}`                => `{"phone":"[masked]"}`
  `{"phone":1,"a":2}`, `bad {"phone":1,"a":2}!` => "bad [masked]!"
  `555,"a"`, `{"phone":555,"a":2}`              => `{"phone":"[masked]"[masked]:2}`
  "55501", `{"phone":5550100}`                  => `{"phone":"[masked]"}`
  `55,"a"`, `{"phone":555,"a":2}`               => `{"phone":"[masked]"[masked]:2}`
}

test "a body's value is masked however deeply it nests" {
  value = "[".repeat(20_000) + "]".repeat(20_000)
  expect in_body("", `"phone":` + value + " sent") == `"phone":"[masked]" sent`
}

test "a body isn't looked for in the record's own customer, or in a field's name" {
  fields = `{"customer":"\"phone\":1","level":"info","\"phone\":2":3}`
  expect samples.masked(records.parse(fields)).json().text() == fields
}

test "a secret stays only in field names, and in the record's own customer and level" {
  own = `{"customer":"error","level":"error",`
  record = records.parse(own + `"phone":"error","error":{"customer":"error","level":"error"}}`)
  expect samples.masked(record).json().text()
    == own + `"phone":"[masked]","error":{"customer":"[masked]","level":"[masked]"}}`
}

test "a path can't be declared in place of a name" {
  expect FieldName.of(each("", "recipient.phone")) is none
}
