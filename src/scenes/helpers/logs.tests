// Builds what a service logs.
import json

// Returns a record as JSON. `request` is a JSON value, and `more` has any further members.
pub fn record(
  message: Str = "hello",
  level: Str = "debug",
  customer: Str = "acme",
  request: Str? = none,
  more: Str = "",
) -> Text {
  start = json.object().put("customer", customer).put("level", level).put("message", message)
  var text = copy start.finish().trim_suffix("}")
  if request is some(value) { text.add(`,"request":` + value) }
  if not more.is_empty() { text.add(",{more}") }
  text + "}"
}

pub fn error_in(request: Str) -> Text { record("error", level: "error", request: request) }

// Pads the message with spaces, so that the whole record has that many bytes.
pub fn sized_record(bytes: Int, message: Str, request: Str, level: Str = "debug") -> Text {
  padded = message.pad_end(bytes - record("", level, request: request).size)
  record(padded, level, request: request)
}
