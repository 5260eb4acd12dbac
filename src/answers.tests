import io
import system { FakeDisk, FakeLog }
import ./samples { second }

with Fs, Disk, FileInfo, FileControl = FakeDisk.new(), Log = FakeLog.new()

data Office { state: Desk, files: Archive }

fn Office.new() -> Office {
  Office { state: Desk.new(), files: Archive.open("cases", none) }
}

fn Office.ask(edit self, line: Str) -> Reply {
  answer(line, Context { user: 1000, now: second(0), private: ["card"] }, edit @state, edit @files)
}

fn Office.refusal(edit self, line: Str) -> Text? {
  if @ask(line) is :refused(refused) { refused.reason } else { none }
}

const simple = `{"type":"place","rule":{"customer":"acme"},"seconds":60,"max_bytes":4096}`

fn with_condition(path: Str) -> Text {
  simple.replace(`"acme"`, `"acme","conditions":` + json.object().put(path, "1").finish())
}

test "an order is placed, listed and canceled" {
  var office = Office()
  expect office.ask(simple) == :placed(samples.order())
  listed = Status { order: samples.order(), bytes: io.read("cases/1.jsonl").size, listening: [] }
  expect office.ask(`{"type":"list"}`) == :orders(OpenOrders { orders: [listed] })

  expect office.ask(`{"type":"cancel","id":1}`) == :canceled
  expect io.read_text("cases/1.jsonl").ends_with("\"canceled\"}\n")
  expect office.refusal(`{"type":"cancel","id":1}`) == "order 1 isn't open"
}

test "a bad order is refused, and leaves no file" {
  var office = Office()
  line = each(
    simple.replace("60", "0"),
    simple.replace("60", "9223372036854775807"),
    simple.replace("4096", "4095"),
    simple.replace("4096", `4096,"privat":["phone"]`),
    simple.replace("4096", `4096,"private":["to.phone"]`),
    simple.replace("4096", `4096,"reason":` + json.quote("x".repeat(4000))),
    simple.replace("4096", `4096,"window_seconds":5`),
    simple.replace("4096", `4096,"failed_requests":""`),
    simple.replace("4096", `4096,"failed_requests":"request","window_seconds":0`),
    simple.replace("4096", `4096,"failed_requests":"request","window_seconds":601`),
    "place",
  )
  expect office.ask(line) is :refused(_)
  expect io.list_names("cases").is_empty()
}

test "an order can't test a field that anyone has declared private" {
  var office = Office()
  office.state.connect(samples.service(), second(0))
  path = each("card", "to.phone", "email")
  expect office.refusal(with_condition(path).replace("4096", `4096,"private":["email"]`))
    == "{path} is private, so an order can't test it"
  expect office.ask(with_condition("phone").replace("4096", `4096,"services":["rates"]`))
    is :placed(_)
}

test "an order can have only so many conditions and private names" {
  var office = Office()
  extra = each(0, 1)
  names = List.filled_by(256 + extra, number => "f{number}")
  conditions = Map.of(names[..32 + extra], name => (name, "x"))
  line = each(
    simple.replace("4096", `4096,"private":` + json.encode(names)),
    simple.replace(`"acme"`, `"acme","conditions":` + json.encode(conditions)),
  )
  expect (office.ask(line) is :placed(_)) == (extra == 0)
}

test "only so many orders may be open" {
  var office = Office()
  for _ in 0..256 { expect office.ask(simple) is :placed(_) }
  expect office.refusal(simple) == "256 orders are open already"
  expect office.ask(`{"type":"cancel","id":9}`) == :canceled
  expect office.ask(simple) is :placed(_)
}
