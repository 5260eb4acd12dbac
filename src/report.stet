// Sums up a case file: what was ordered, and which services were listening when.
import unicode
import ./entries { Closed }
import ./history { History, Span }
import ./orders { Order }

// `offcut_names` is none if the case's folder couldn't be listed.
pub fn describe(past: History, offcut_names: List<Text>?) -> Text {
  var facts = order_facts(past.order)
  facts.push(["size", "{past.size} of {past.order.max_bytes} bytes"])
  facts.push(["closed", if past.closed is some(end) { closing(end) } else { "not yet" }])
  if past.errors_cut_short > 0 { facts.push(["errors cut short", "{past.errors_cut_short}"]) }
  if past.is_damaged {
    facts.push(["warning", "what follows byte {past.size} can't be read"])
  }

  if offcut_names is some(names) {
    for name in names {
      facts.push(["warning", "damaged lines were cut off, and kept in {name}"])
    }
  } else {
    facts.push(["warning", "its folder can't be listed, so lines may have been cut off"])
  }

  absent = past.order.services.filter(name => past.spans.all(span => span.start.service != name))
  if not absent.is_empty() { facts.push(["never listened", absent.join(" ")]) }

  unicode.format_table(facts, []) + "\n" + coverage(past.spans)
}

fn closing(closed: Closed) -> Text {
  request = if closed.request is some(name) { ", request {name}" } else { "" }
  "{closed.at}, {closed.why}{request}"
}

fn order_facts(order: Order) -> List<List<Text>> {
  var facts: List<List<Text>> = [
    ["order", "{Int(order.id)}"],
    ["customer", order.rule.customer],
    ["level", order.rule.level.name],
  ]
  for path, value in order.rule.conditions { facts.push(["where", "{path}={value}"]) }
  if order.failed_requests is some(path) {
    facts.push(["failed requests", "by {path}, window {order.window().seconds()}s"])
  }

  if not order.reason.is_empty() { facts.push(["reason", order.reason]) }
  facts.push(["placed", "{order.placed}, by user {order.placed_by}"])
  stop = if order.stop_after_error { ", or after the next error" } else { "" }
  facts.push(["expires", "{order.expires}{stop}"])
  facts
}

fn coverage(spans: [Span]) -> Text {
  if spans.is_empty() { return "No service has listened.\n" }

  var rows: List<List<Text>> = [
    ["SERVICE", "PROCESS", "FROM", "UNTIL", "RECORDS", "SKIPPED", "ENDED BY"],
  ]
  for span in spans {
    rows.push([
      span.start.service,
      "{span.start.process}",
      "{span.start.at}",
      if span.until > span.start.at { "{span.until}" } else { "unknown" },
      "{span.records}",
      if span.skipped is some(total) { "{total}" } else { "unknown" },
      span.ended_by?.name else "-",
    ])
  }

  unicode.format_table(rows, [])
}
