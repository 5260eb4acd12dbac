// The protocol of orders.sock. A client sends one command on a line, and gets one reply.
import json { Json }
import ./orders { FieldPath, Order, OrderId, ServiceName, SizeLimit, WindowSeconds }
import ./privacy { DeclaredNames }
import ./rules { Rule }

pub const max_line_bytes = 16 << 10
pub const max_conditions = 32
const default_window_seconds = 30

pub type FromEngineer = place(Place) | cancel(Cancel) | list

pub FromEngineer is Json { tag = :member("type") }

pub type Seconds = Int where 1 <= it <= 30 * 24 * 3600, "must be from 1 second to 30 days"

pub data Place {
  rule: Rule,
  seconds: Seconds,
  max_bytes: SizeLimit,
  stop_after_error: Bool = false,
  services: List<ServiceName> = [],
  private: DeclaredNames = [],
  reason: Text = "",
  failed_requests: FieldPath? = none,
  window_seconds: WindowSeconds? = none,
}
  where rule.conditions.size <= max_conditions, "an order can have at most 32 conditions",
    window_seconds is none or failed_requests is not none, "a window needs failed_requests"

pub fn Place.order(self, id: OrderId, user: Int, now: Moment) -> Order {
  Order {
    id,
    placed: now,
    placed_by: user,
    reason: @reason,
    rule: @rule,
    services: @services,
    private: @private,
    expires: now + Duration.from_seconds(@seconds),
    max_bytes: @max_bytes,
    stop_after_error: @stop_after_error,
    failed_requests: @failed_requests,
    window_seconds: @failed_requests.map(_ => @window_seconds else default_window_seconds),
  }
}

pub data Cancel { id: OrderId }

pub type Reply = placed(Order) | canceled | orders(OpenOrders) | refused(Refused)

pub Reply is Json { tag = :member("type") }

pub data OpenOrders { orders: List<Status> }

// `listening` has a name for each open span, and `skipped` their totals for each name that has any.
pub data Status {
  order: Order,
  bytes: Int,
  held: Int = 0,
  listening: List<ServiceName>,
  skipped: Map<ServiceName, Int> = Map(),
}

pub Status is Json { omits_defaults = true }

pub data Refused { reason: Text }

pub Refused is Json
