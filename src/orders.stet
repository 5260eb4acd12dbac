// What an engineer asked for, and which services that reaches.
import json { Json }
import ./privacy { FieldName, Mask, PrivateFields, is_private }
import ./rules { Rule }

pub type OrderId = distinct Int

// Numbers the connections in one run of the daemon.
pub type SessionId = distinct Int

pub OrderId is Json
pub SessionId is Json

// A name is short and needs no escapes, so a case file can set aside room for a line that has one.
pub type ServiceName = Text
  where is_service_name(it), "must be 1 to 64 letters, digits, dots, dashes or underscores"

fn is_service_name(name: Str) -> Bool {
  1 <= name.size <= 64
    and name.bytes.all(byte => byte.is_letter() or byte.is_digit() or byte is '.' | '-' | '_')
}

pub type SizeLimit = Int where 4096 <= it <= 1 << 30, "must be from 4K to 1G"

pub data Order {
  id: OrderId,
  placed: Moment,
  placed_by: Int,  // a user's id, from the kernel
  reason: Text,
  rule: Rule,
  services: List<ServiceName>,  // empty for all of them
  private: List<FieldName>,
  expires: Moment,
  max_bytes: SizeLimit,
  stop_after_error: Bool,
}

pub Order is Json

// One connection of a service. `private` has the daemon's names as well as the service's own.
pub data Service {
  session: SessionId,
  name: ServiceName,
  process: Int,
  user: Int,
  private: PrivateFields,
}

pub fn Order.has_expired(self, now: Moment) -> Bool { now >= @expires }

pub fn Order.names(self, service: Service) -> Bool {
  @services.is_empty() or @services.has(service.name)
}

pub spec fn Order.tests_a_private_field(self, declared: [FieldName]) -> Bool {
  any path: Text {
    (path == "customer" or path == "level" or @rule.conditions.has(path))
      and (is_private(path, @private) or is_private(path, declared))
  }
}

// Returns a private field that the rule tests. The case file would give its value away, since it
// shows the rule, and every record in it matched.
pub fn Order.exposed_field(self, mask: Mask) -> Text? {
  proved require mask.order.names == @private
  claim (result is not none) == @tests_a_private_field(mask.service.names)

  tested = @rule.conditions.keys() + ["customer", "level"]
  tested.first_where(path => mask.covers(path))
}

pub spec fn Order.applies_to(self, service: Service) -> Bool {
  (@services.size == 0 or any name in @services { name == service.name })
    and not @tests_a_private_field(service.private.names)
}
