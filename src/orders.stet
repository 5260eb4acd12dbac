// What an engineer asked for, and which services that reaches.
import json { Json }
import sha256
import ./privacy { FieldName, Mask, PrivateFields, is_private }
import ./records { Record }
import ./rules { Rule }

pub type OrderId = distinct Int

// Numbers the connections in one run of the daemon.
pub type SessionId = distinct Int

pub OrderId is Json
pub SessionId is Json

// A request's name is read before masking, so it may be a secret, or far longer than the masked
// record that's held for it. Only its hash is kept.
pub data RequestHash { hash: [u8; 32] }

pub fn RequestHash.new(name: Str) -> RequestHash { RequestHash { hash: sha256.sha256(name) } }

// A name is short and needs no escapes, so a case file can set aside room for a line that has one.
pub type ServiceName = Text
  where is_service_name(it), "must be 1 to 64 letters, digits, dots, dashes or underscores"

fn is_service_name(name: Str) -> Bool {
  1 <= name.size <= 64
    and name.bytes.all(byte => byte.is_letter() or byte.is_digit() or byte is '.' | '-' | '_')
}

pub type SizeLimit = Int where 4096 <= it <= 1 << 30, "must be from 4K to 1G"

pub type FieldPath = Text where not it.is_empty(), "can't be empty"

pub type WindowSeconds = Int where 1 <= it <= 600, "must be from 1 second to 10 minutes"

pub data Order {
  id: OrderId,
  placed: Moment,
  placed_by: Int,  // a user's id, from the kernel
  reason: Text,
  rule: Rule,
  services: List<ServiceName>,  // empty for all of them
  private: List<FieldName>,
  expires: Moment,
  max_bytes: SizeLimit,
  stop_after_error: Bool,
  failed_requests: FieldPath? = none,  // the field that names a record's request
  window_seconds: WindowSeconds? = none,
} where (failed_requests is none) == (window_seconds is none)

pub Order is Json

// One connection of a service. `private` has the daemon's names as well as the service's own.
pub data Service {
  session: SessionId,
  name: ServiceName,
  process: Int,
  user: Int,
  private: PrivateFields,
}

pub fn Order.has_expired(self, now: Moment) -> Bool { now >= @expires }

// Whether the order's wait after an error, which lasts until `stop`, ends it before it expires.
pub fn Order.has_stopped(self, stop: Moment?, now: Moment) -> Bool {
  stop is some(at) and at <= now and at < @expires
}

// How far from an error its request's records are collected. A plain order has no window.
pub fn Order.window(self) -> Duration { Duration.from_seconds(@window_seconds else return 0s) }

// Tells requests apart, by their names before masking.
pub fn Order.request_hash(self, record: Record) -> RequestHash? {
  claim if @failed_requests is none { result is none }

  RequestHash(try record.body.first_id_at(try @failed_requests))
}

// Whether filing that record ends the order, with no request to wait for.
pub fn Order.stops_at_once(self, record: Record) -> Bool {
  @stop_after_error and record.level.is_error() and @request_hash(record) is none
}

pub fn Order.names(self, service: Service) -> Bool {
  @services.is_empty() or @services.has(service.name)
}

pub spec fn Order.tests_a_private_field(self, declared: [FieldName]) -> Bool {
  any path: Text {
    (path == "customer"
        or path == "level"
        or @rule.conditions.has(path)
        or @failed_requests == path)
      and (is_private(path, @private) or is_private(path, declared))
  }
}

// Returns a private field that the order tests. The case file would give its value away, since it
// shows the rule, and every record in it matched. Or it would show which records share a value.
pub fn Order.exposed_field(self, mask: Mask) -> Text? {
  proved require mask.order.names == @private
  claim (result is not none) == @tests_a_private_field(mask.service.names)

  var tested = @rule.conditions.keys() + ["customer", "level"]
  if @failed_requests is some(path) { tested.push(path) }
  tested.first_where(path => mask.covers(path))
}

pub spec fn Order.applies_to(self, service: Service) -> Bool {
  (@services.size == 0 or any name in @services { name == service.name })
    and not @tests_a_private_field(service.private.names)
}
