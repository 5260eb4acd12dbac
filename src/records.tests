fn with_field(value: Str) -> Text { `{"customer":"acme","level":"info","a":` + value + "}" }

fn written(record: Record) -> Text {
  var out = ""
  record.body.write_json(edit out)
  out
}

test "a record needs one customer and a known level" {
  expect parse(`{"customer":42,"level":"WARNING"}`) is Record { customer: "42", level: :warn, .. }
  expect parse(
    each(
      `{"level":"info"}`,
      `{"customer":null,"level":"info"}`,
      `{"customer":"acme"}`,
      `{"customer":"acme","level":"loud"}`,
      `{"customer":"acme","customer":"bolt","level":"info"}`,
      `[]`,
      "",
    )
  ) fails json.Error { .. }
}

test "a record that's too deep to look into is refused" {
  expect parse(with_field("[".repeat(5000) + "]".repeat(5000))) fails json.Error { .. }
}

test "a record is written as it came, on one line" (sample: json.Sample) {
  source = with_field(sample.tree().json())
  expect written(parse(source)) == source
}

test "a long number isn't rounded" {
  source = with_field("[92612901234567890123456789,1.50]")
  expect written(parse(source)) == source
}

test "a path goes through objects, dotted names and lists" {
  body = parse(with_field(`{"b.c":{"d":502},"parcels":[{"to":"DE"},{"to":["FR"]}]}`)).body
  expect body.has("a.b.c.d", "502")
  expect body.has("a.parcels.to", each("DE", "FR"))
  expect not body.has(each("d", "a.b", "a.b.c", "ab.c.d", "a.b.c.d.e", "a.b.c.d.", ""), "502")
  expect not body.has("a.b.c.d", "50")
}

test "an id is the first nonempty string or number at a path" {
  (value, expected): (Str, Str?) = each(
    (`{"id":"t1"}`, some("t1")),
    (`1,"a.id":"t1"`, "t1"),
    (`[{"id":""},{"id":"t1"},{"id":"t2"}]`, "t1"),
    (`{"id":null},"a.id":7.0`, "7.0"),
    (`{"id":[true,false,null,{"id":1},[-7],8]}`, "-7"),
    (`{"id":"null"}`, "null"),
    (`{"id":{"id":1}}`, none),
    (`{"ids":1,"i":2},"aid":3`, none),
    (`"t1"`, none),
  )
  expect parse(with_field(value)).body.first_id_at("a.id") == expected
}
