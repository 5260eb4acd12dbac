// Plays random orders, services and restarts against the desk and its files, and against a model
// that's written from the spec. The model says what each file holds, byte for byte.
import io
import json
import system { FakeDisk, FakeLog }
import time
import ./answers
import ./archive { Archive }
import ./control
import ./desk { Desk, Instructions }
import ./messages
import ./orders { Service, SessionId }
import ./privacy
import ./records
import ./restore
import ./samples

with Fs, Disk, FileInfo, FileControl = FakeDisk.new(), Log = FakeLog.new()

type Name = labels | rates
type Detail = trace | debug | error

// What an order or a service may declare private. The operator declares "card".
type Secret = phone | route

// Time passes 20 seconds at a step, and a short order lasts for 60, so these give ties.
table Window  | seconds: Int {
  one_step    | 20
  between     | 30
  three_steps | 60
}

type Request = a | b | long | secret

// A long name needs more than the usual room in a closing line. A secret one quotes the phone.
fn Request.spelled(self, hidden: [Text]) -> Text {
  match self {
    :a | :b => @name
    :long => "\"".repeat(200)
    :secret => if hidden.has("phone") { "r-[masked]" } else { "r-555-0100" }
  }
}

data Wish {
  is_acme: Bool,
  detail: Detail,
  route: Bool?,
  only: Name?,
  hides: Secret?,
  stops: Bool,
  is_long: Bool,
  is_small: Bool,
  window: Window?,  // none for a plain order
}

data Event { is_acme: Bool, detail: Detail, route: Bool, request: Request?, padding: u8 }

type Step =
  | place(Wish)
  | cancel(u8)
  | pass_time(answers_ping: Name?)
  | reconnect(Name, hides: Secret?)
  | confirm(Name)
  | confirm_late(Name, u8)
  | log(Name, List<Event>)
  | skip(Name, messages.LineCount)
  | restart

fn customer(is_acme: Bool) -> Str {
  if is_acme { "acme" } else { "bolt" }
}

fn names(secret: Secret?) -> List<privacy.FieldName> {
  match secret {
    none => []
    some(:phone) => ["phone"]
    some(:route) => ["route"]
  }
}

fn Wish.max_bytes(self) -> Int {
  if @is_small { 4096 } else { 1 << 30 }
}

fn Wish.command(self) -> Text {
  var conditions = json.object()
  if @route is some(route) { conditions = conditions.put("route", "{route}") }
  rule = json.object().put("customer", customer(@is_acme)).put("level", @detail.name)
  var start = json.object().put("type", "place")
  if @window is some(window) {
    start = start.put("failed_requests", "request").put("window_seconds", window.seconds)
  }

  start.object("rule", rule.object("conditions", conditions))
    .put("seconds", if @is_long { 3600 } else { 60 })
    .put("max_bytes", @max_bytes())
    .put("stop_after_error", @stops)
    .put("services", Name.all.filter(name => @only == name).map(name => name.name))
    .put("private", names(@hides))
    .finish()
}

fn Event.json(self, hidden: [Text]) -> Text {
  var fields = json.object().put("customer", customer(@is_acme)).put("level", @detail.name)
  for (name, value) in [("route", "{@route}"[..]), ("phone", "555-0100"), ("card", "4111")] {
    fields = fields.put(name, if hidden.has(name) { "[masked]" } else { value })
  }

  if @request is some(request) { fields = fields.put("request", request.spelled(hidden)) }
  fields.put("message", "x".repeat(4 * Int(@padding))).finish()
}

// Instructions, and how many orders had been placed when they were sent.
data Told { instructions: Instructions, placed: Int }

data Link { name: Name, session: Int, hides: Secret?, last_heard: Moment, told: List<Told> = [] }

fn Link.entry(self, kind: Str, now: Moment) -> json.Writer {
  start = json.object().put("type", kind).put("at", time.format(now))
  start.put("session", @session).put("service", @name.name)
}

// A record of a request, with the entry that it's waiting to be filed as, if it is.
data Seen { at: Moment, request: Request, is_error: Bool, waiting: json.Writer? }

// `listening` has the time until which the file says that each service has listened.
data ModelOrder {
  wish: Wish,
  expires: Moment,
  file: Text,
  is_open: Bool = true,
  listening: Map<Name, Moment> = Map(),
  skipped: Map<Name, Int> = Map(),
  seen: List<Seen> = [],
}

fn Wish.names(self, link: Link) -> Bool { @only is none or @only == link.name }

fn Wish.tests(self, secret: Secret?) -> Bool { @route is not none and secret == :route }

fn ModelOrder.reaches(self, link: Link) -> Bool {
  @is_open and @wish.names(link) and not @wish.tests(link.hides)
}

fn ModelOrder.wants(self, link: Link, event: Event) -> Bool {
  @reaches(link)
    and @wish.is_acme == event.is_acme
    and Int(event.detail) >= Int(@wish.detail)
    and (@wish.route is none or @wish.route == event.route)
}

// Names the request of the last error in `file` that has one.
fn closing_line(wish: Wish, file: Str, why: Str, now: Moment) -> Text {
  var closing = json.object().put("type", "closed").put("at", time.format(now)).put("why", why)
  errors = file.lines().filter(line => line.contains(`"level":"error","record"`))
  if wish.window is not none
      and errors.last_where(line => line.contains(`"request"`)) is some(line) {
    entry = json.parse(line) catch e { panic("{e}") }
    closing =
      closing.put("request", entry.at("record").at("request").as_text() else panic("it's text"))
  }

  closing.finish() + "\n"
}

// Returns false if the entries would leave no room to end that many spans, and to close the file.
fn ModelOrder.add(edit self, entries: [json.Writer], spans: Int) -> Bool {
  file = @file + entries.map(entry => entry.finish() + "\n").join("")
  closing = closing_line(@wish, file, "write_failed", samples.second(0))
  if file.size + 256 * spans + max(closing.size, 256) > @wish.max_bytes() { return false }
  @file = file
  true
}

fn ModelOrder.lose(edit self, link: Link, why: Str, now: Moment) {
  noted = @listening.swap_remove(link.name) else return
  until = if why == "not_recorded" { noted } else { link.last_heard }
  var ending =
    link.entry("not_listening", now).put("last_heard", time.format(until)).put("why", why)
  if @skipped.swap_remove(link.name) is some(total) and why != "not_recorded" {
    ending = ending.put("skipped", total)
  }

  expect @add([ending], 0)
}

fn ModelOrder.close(edit self, why: Str, links: [Link], now: Moment) {
  for name in @listening.keys() { @lose(links[Int(name)], "order_ended", now) }
  @file.add(closing_line(@wish, @file, why, now))
  expect @file.size <= @wish.max_bytes()
  @is_open = false
}

fn ModelOrder.window(self) -> Duration { Duration.from_seconds(@wish.window?.seconds else 0) }

// Returns the error after which the order is waiting to stop.
fn ModelOrder.picked(self) -> Seen? {
  if @wish.stops { @seen.first_where(seen => seen.is_error) } else { none }
}

// `entry` is how the record is written now, and `if_held` how it's written later. Returns why the
// order ends, if it does.
fn ModelOrder.sift(
  edit self,
  event: Event,
  entry: json.Writer,
  if_held: json.Writer,
  now: Moment,
) -> Text? {
  is_error = event.detail is :error
  near = List
    .filled_by(@seen.size, at => at)
    .filter(at => @seen[at].request == event.request and now - @seen[at].at < @window())
  is_filed = (is_error or near.any(at => @seen[at].is_error))
    and (@picked() is none or @picked()?.request == event.request)
  if event.request is some(request) {
    @seen.push(Seen {
      at: now,
      request,
      is_error,
      waiting: if is_filed or is_error { none } else { if_held },
    })
  }

  if not is_filed { return none }
  var due = if is_error { near.filter_map(at => @seen[at].waiting.take()) } else { [] }
  due.push(entry)
  wanted = due.size
  while not due.is_empty() and not @add(due, @listening.size) { _ = due.remove(0) }
  if due.size < wanted { return "size_limit" }
  if @wish.stops and is_error and event.request is none { "error_seen" } else { none }
}

// An order's id is one more than its position in `model`, and `links` is in the order of Name.
data World {
  real: Desk = Desk.new(),
  files: Archive,
  model: List<ModelOrder> = [],
  links: List<Link> = [],
  now: Moment = samples.second(0),
  last_session: Int = 0,
}

fn World.ask(edit self, line: Str) -> control.Reply {
  context = answers.Context { user: 1000, now: @now, private: ["card"] }
  answers.answer(line, context, edit @real, edit @files)
}

fn World.place(edit self, wish: Wish) {
  exposes =
    wish.tests(wish.hides) or @links.any(link => wish.names(link) and wish.tests(link.hides))
  is_refused = exposes or @model.count(order => order.is_open) >= 256
  expect (@ask(wish.command()) is :refused(_)) == is_refused
  if is_refused { return }
  file = io.read_text("cases/{@model.size + 1}.jsonl")
  @model.push(ModelOrder { wish, expires: @now + if wish.is_long { 1h } else { 1m }, file })
}

fn World.connect(edit self, name: Name, hides: Secret?) -> Link {
  @last_session += 1
  private = privacy.PrivateFields(names(hides) + ["card"])
  @real.connect(Service { ..samples.service(@last_session), name: name.name, private }, @now)
  Link { name, session: @last_session, hides, last_heard: @now }
}

fn World.confirm(edit self, link: Link, told: Told) {
  @real.confirm(SessionId(link.session), told.instructions.revision, @now)
  for edit order in @model[..told.placed] {
    if not order.reaches(link) or order.listening.has(link.name) { continue }
    entry = link.entry("listening", @now).put("process", 70).put("user", 33)
    if order.add([entry], order.listening.size + 1) {
      order.listening[link.name] = @now
    } else {
      order.close("size_limit", @links, @now)
    }
  }
}

fn Link.latest(self) -> Told {
  @told.last() else panic("a service is told once it connects")
}

fn World.log(edit self, link: Link, event: Event) {
  record = records.parse(event.json([]))
  expect link.latest().instructions.rules.any(rule => rule.matches(record))
    == @model.any(order => order.wants(link, event))

  @real.route(SessionId(link.session), record, @now)  // A service may send what nobody asked for.
  for edit order in @model {
    noted = order.listening.get(link.name) else continue
    if not order.wants(link, event) { continue }
    var entry = link.entry("record", @now)
    if link.last_heard > noted {
      entry = entry.put("last_heard", time.format(link.last_heard))
    }

    masked = event.json(names(order.wish.hides) + names(link.hides) + ["card"])
    body = json.decode<json.RawJson>(masked)
    entry = entry.put("level", event.detail.name).put("record", body)
    if order.wish.window is not none {
      size = order.file.size
      if_held = link.entry("record", @now).put("level", event.detail.name).put("record", body)
      outcome = order.sift(event, entry, if_held, @now)
      if order.file.size > size { order.listening[link.name] = max(noted, link.last_heard) }
      if outcome is some(why) { order.close(why, @links, @now) }
    } else if not order.add([entry], order.listening.size) {
      order.close("size_limit", @links, @now)
    } else if order.wish.stops and event.detail is :error {
      order.close("error_seen", @links, @now)
    } else {
      order.listening[link.name] = max(noted, link.last_heard)
    }
  }
}

fn World.expire_in_model(edit self, is_restart: Bool = false) {
  for edit order in @model {
    if order.is_open and order.picked() is some(error) {
      stop = error.at + order.window()
      has_stopped = if @now >= order.expires {
        stop < order.expires
      } else {
        is_restart or @now >= stop
      }

      if has_stopped { order.close("error_seen", @links, @now) }
    }

    if is_restart { order.seen = [] }
    if order.is_open and @now >= order.expires { order.close("expired", @links, @now) }
  }
}

// The daemon is killed, and is down for a while.
fn World.restart(edit self) {
  @now += 20s
  @real = Desk.new()
  @files = Archive.open("cases", none)
  restore.all_orders(edit @files, edit @real, @now)
  for edit order in @model {
    for name in order.listening.keys() { order.lose(@links[Int(name)], "not_recorded", @now) }
  }

  @expire_in_model(is_restart: true)
  @last_session = 0
  for name in Name.all { @links[Int(name)] = @connect(name, @links[Int(name)].hides) }
}

fn World.play(edit self, step: Step) {
  match step {
    :place(wish) => @place(wish)
    :cancel(number) => if edit @model.get(number % 4) is some(order) {
      was_open = order.is_open
      if was_open { order.close("canceled", @links, @now) }
      command = json.object().put("type", "cancel").put("id", number % 4 + 1).finish()
      expect (@ask(command) is :canceled) == was_open
    }
    :pass_time(answers_ping) => {
      if answers_ping is some(name) {
        edit link = @links[Int(name)]
        @real.ping(SessionId(link.session), @now + 1s)
        @real.pong(SessionId(link.session))
        link.last_heard = @now + 1s
      }

      @now += 20s
      @real.expire(@now)
      @real.drop_stale(@now)
      @expire_in_model()
    }
    :reconnect(name, hides) => {
      @real.disconnect(SessionId(@links[Int(name)].session), :disconnected, @now)
      for edit order in @model { order.lose(@links[Int(name)], "disconnected", @now) }
      @links[Int(name)] = @connect(name, hides)
    }
    :confirm(name) => @confirm(@links[Int(name)], @links[Int(name)].latest())
    :confirm_late(name, which) => {
      link = @links[Int(name)]
      @confirm(link, link.told[Int(which) % link.told.size])
    }
    :log(name, events) => for event in events {
      @log(@links[Int(name)], event)
      @finish_round()  // That may have ended an order.
    }
    :skip(name, lines) => {
      @real.count_skipped(SessionId(@links[Int(name)].session), lines)
      for edit order in @model {
        if order.listening.has(name) { order.skipped.get_or_insert(name, 0) += lines }
      }
    }
    :restart => @restart()
  }

  @finish_round()
}

fn World.finish_round(edit self) {
  @files.write(edit @real)
  for open in @real.open {
    order = @model[Int(open.case.order.id) - 1]
    expect open.case.backlog.records.size
      == order.seen.count(seen => seen.waiting is not none and @now - seen.at < order.window())
  }

  for edit link in @links {
    if @real.next_instructions(SessionId(link.session)) is some(instructions) {
      link.told.push(Told { instructions, placed: @model.size })
    }
  }
}

// Most steps only matter once there are orders, and services that listen to them.
type FirstWishes = List<Wish> where 2 <= it.size <= 4

test "services are asked for, and files get, just what the open orders want" (
  wishes: FirstWishes,
  steps: List<Step>,
) {
  var world = World { files: Archive.open("cases", none) }
  for name in Name.all { world.links.push(world.connect(name, none)) }
  for wish in wishes { world.play(:place(wish)) }
  for _ in 0..2 {
    for name in Name.all { world.play(:confirm(name)) }
    for step in steps { world.play(step) }
  }

  for at, order in world.model { expect io.read_text("cases/{at + 1}.jsonl") == order.file }
}
