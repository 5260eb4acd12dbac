// Values that several modules' tests start from.
import json
import ./cases { Case }
import ./entries { NotListening }
import ./orders { Order, OrderId, Service, SessionId }
import ./privacy { Mask, Masked, PrivateFields }
import ./records { Level, Record }
import ./rules { Rule }

pub fn second(count: u16) -> Moment { Moment.from_seconds(1_800_000_000 + Int(count)) }

pub fn order() -> Order {
  Order {
    id: OrderId(1),
    placed: second(0),
    placed_by: 1000,
    reason: "",
    rule: Rule { customer: "acme" },
    services: [],
    private: [],
    expires: second(60),
    max_bytes: 4096,
    stop_after_error: false,
  }
}

pub fn order_for_failures(window_seconds: Int = 30) -> Order {
  Order { ..order(), failed_requests: "request", window_seconds }
}

pub fn opened(small: Order) -> Case { Case.open(small) else panic("the order is small") }

pub fn service(session: Int = 1) -> Service {
  Service {
    session: SessionId(session),
    name: "labels",
    process: 70,
    user: 33,
    private: PrivateFields(["phone"]),
  }
}

pub fn record(customer: Str = "acme", level: Level = :debug, message: Str = "hello") -> Record {
  fields = json.object().put("customer", customer).put("level", level).put("message", message)
  records.parse(fields.put("phone", "555-0100").finish())
}

// Masks what the sample service declares private.
pub fn masked(logged: Record) -> Masked {
  Mask { order: PrivateFields([]), service: service().private }.apply(logged)
}

// The end of a span whose service was heard until that moment.
pub fn ending(at: Moment, session: Int = 1) -> NotListening {
  NotListening {
    at,
    session: SessionId(session),
    service: "labels",
    last_heard: at,
    why: :disconnected,
  }
}
