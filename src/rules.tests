import ./records

// With so few values, generated rules often overlap.
data Choice { is_acme: Bool, level: Level, route: Bool?, country: Bool? }

fn Choice.rule(self) -> Rule {
  var rule = Rule { customer: if @is_acme { "acme" } else { "bolt" }, level: @level }
  if @route is some(route) { rule.conditions["route"] = "{route}" }
  if @country is some(country) { rule.conditions["country"] = "{country}" }
  rule
}

fn combine(all: [Rule]) -> List<Rule> { Rulebook(all).combine(List.filled_by(all.size, at => at)) }

fn labels(level: Level) -> Rule {
  Rule { customer: "acme", level, conditions: Map.of_pairs([("route", "/labels"), ("to", "DE")]) }
}

fn is_wanted(customer: Str, level: Str, route: Str) -> Bool {
  record = json.object().put("customer", customer).put("level", level).put("route", route)
  labels(:debug).matches(records.parse(record.put("to", "DE").finish()))
}

test "a record has to meet the customer, the level and every condition" {
  expect is_wanted("acme", each("debug", "info", "warn", "error", "fatal"), "/labels")
  expect not is_wanted("acme", "trace", "/labels")
  expect not is_wanted(each("bolt", "Acme", "acme2"), "error", "/labels")
  expect not is_wanted("acme", "error", "/rates")
}

test "a broad rule stands in for a narrow one, unless that wants more detail" {
  broad = Rule { customer: "acme" }
  expect combine([labels(:debug), broad, broad, labels(:info)]) == [broad]
  expect combine([labels(:trace), broad]) == [labels(:trace), broad]
}

test "no combined rule covers another" (choices: List<Choice>) {
  combined = combine(choices.map(choice => choice.rule()))
  for rule in combined { expect combined.count(other => other.covers(rule)) == 1 }
}
