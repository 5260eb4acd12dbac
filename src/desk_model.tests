// Plays random orders and services against the desk, and against a model that's written from the
// spec. The model has no size limit, so the orders here are given plenty of room.
import json
import ./cases { Case }
import ./desk { Desk, Instructions }
import ./orders { Order, OrderId, Service, SessionId }
import ./records { Level, Record }
import ./rules { Rule }
import ./samples

type Name = labels | rates
type Detail = trace | debug | error

data Wish { is_acme: Bool, detail: Detail, route: Bool?, only: Name?, stops: Bool, is_long: Bool }
data Event { is_acme: Bool, detail: Detail, route: Bool }

type Step =
  | place(Wish)
  | cancel(u8)
  | pass_time
  | reconnect(Name)
  | confirm(Name)
  | log(Name, List<Event>)

fn customer(is_acme: Bool) -> Str {
  if is_acme { "acme" } else { "bolt" }
}

table level(detail: Detail) -> Level {
  :trace => :trace
  :debug => :debug
  :error => :error
}

data ModelOrder {
  wish: Wish,
  expires: Moment,
  is_open: Bool = true,
  listening: Set<Name> = Set(),
  events: List<Int> = [],
}

fn ModelOrder.wants(self, name: Name, event: Event) -> Bool {
  @is_open
    and (@wish.only is none or @wish.only == name)
    and @wish.is_acme == event.is_acme
    and Int(event.detail) >= Int(@wish.detail)
    and (@wish.route is none or @wish.route == event.route)
}

// An order's id is its position in `model`.
data World {
  real: Desk = Desk.new(),
  model: List<ModelOrder> = [],
  told: Map<Name, Instructions> = Map(),
  now: Moment = samples.second(0),
  event_count: Int = 0,
}

fn session(name: Name) -> SessionId { SessionId(Int(name)) }

fn World.last_told(self, name: Name) -> Instructions {
  @told.get(name) else panic("every service is connected")
}

fn World.place(edit self, wish: Wish) {
  var rule = Rule { customer: customer(wish.is_acme), level: level(wish.detail) }
  if wish.route is some(route) { rule.conditions["route"] = "{route}" }
  expires = @now + if wish.is_long { 1h } else { 1m }
  order = Order {
    ..samples.order(),
    id: OrderId(@model.size),
    rule,
    services: if wish.only is some(name) { [name.name] } else { [] },
    expires,
    max_bytes: 1 << 30,
    stop_after_error: wish.stops,
  }

  @real.add(Case.open(order) else panic("the order is small"))
  @model.push(ModelOrder { wish, expires })
}

fn World.log(edit self, name: Name, event: Event) {
  @event_count += 1
  fields = json.object().put("customer", customer(event.is_acme)).put("level", event.detail.name)
  record = records.parse(fields.put("route", event.route).put("number", @event_count).finish())
  expect @last_told(name).rules.any(rule => rule.matches(record))
    == @model.any(order => order.wants(name, event))

  @real.route(session(name), record, @now)  // A service may send what nobody asked for.
  for edit order in @model {
    if order.wants(name, event) and order.listening.has(name) {
      order.events.push(@event_count)
      if order.wish.stops and event.detail is :error { order.is_open = false }
    }
  }
}

fn World.play(edit self, step: Step) {
  match step {
    :place(wish) => @place(wish)
    :cancel(number) => if edit @model.get(number % 4) is some(order) {
      expect @real.end(OrderId(number % 4), :canceled, @now) == order.is_open
      order.is_open = false
    }
    :pass_time => {
      @now += 30s
      @real.expire(@now)
      for edit order in @model { order.is_open = order.is_open and @now < order.expires }
    }
    :reconnect(name) => {
      @real.disconnect(session(name), :disconnected, @now)
      @real.connect(Service { ..samples.service(Int(name)), name: name.name }, @now)
      _ = @told.swap_remove(name)
      for edit order in @model { order.listening.swap_remove(name) }
    }
    :confirm(name) => {
      @real.confirm(session(name), @last_told(name).revision, @now)
      for edit order in @model { order.listening.add(name) }
    }
    :log(name, events) => for event in events {
      @log(name, event)
      @send_instructions()  // An error may have ended an order.
    }
  }

  @send_instructions()
}

fn World.send_instructions(edit self) {
  for name in Name.all {
    if @real.is_connected(session(name)) and @real.next_instructions(session(name)) is some(sent) {
      @told[name] = sent
    }
  }
}

test "services are asked for, and files get, just what the open orders want" (steps: List<Step>) {
  var world = World {}
  for name in Name.all { world.play(:reconnect(name)) }
  for step in steps + steps { world.play(step) }

  var filed = List.filled(world.model.size, List<Int>())
  for batch in world.real.next_batches() {
    for line in batch.lines.lines() {
      if json.parse(line).at("record").at("number").as_int() is some(number) {
        filed[Int(batch.id)].push(number)
      }
    }
  }

  expect filed == world.model.map(order => order.events)
}
