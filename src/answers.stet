// Answers the engineers' commands.
import json
import ./archive { Archive }
import ./cases { Case }
import ./control { OpenOrders, Refused, Reply, FromEngineer, Status }
import ./desk { Desk }
import ./orders { Order, OrderId, ServiceName }
import ./privacy { FieldName, Mask, PrivateFields }

pub const max_open_orders = 256

// `private` has the names that the daemon's operator declared.
pub data Context { user: Int, now: Moment, private: [FieldName] }

pub fn answer(line: [u8], context: Context, edit state: Desk, edit files: Archive) -> Reply {
  command = json.decode_strict<FromEngineer>(line) catch e {
    return :refused(Refused { reason: e.public_message() })
  }

  carry_out(command, context, edit state, edit files) catch refusal { :refused(refusal) }
}

fn carry_out(
  command: FromEngineer,
  context: Context,
  edit state: Desk,
  edit files: Archive,
) -> Reply {
  // A cancel that's confirmed has ended its order, and no command ends any other.
  claim if succeeds and command is :cancel(which) { Desk.end(id: which.id) returned true }
  claim before Desk.end(_, id, _, _) { command is :cancel(which) and id == which.id }

  match command {
    :place(wish) => {
      order = wish.order(files.next_id(), context.user, context.now)
      check_privacy(order, context.private, state)
      place(order, edit state, edit files)
      :placed(order)
    }
    :cancel(which) => {
      cancel(which.id, context.now, edit state, edit files)
      Log.line("user {context.user} canceled order {Int(which.id)}")
      :canceled
    }
    :list => :orders(OpenOrders { orders: state.open.map(open => status(open.case, state)) })
  }
}

fn check_privacy(order: Order, private: [FieldName], state: Desk) {
  var declared = copy private
  for session in state.connected() {
    service = state.service(session)
    if order.names(service) { declared.extend(service.private.names) }
  }

  mask = Mask { order: PrivateFields(order.private), service: PrivateFields(declared) }
  if order.exposed_field(mask) is some(path) {
    fail Refused { reason: "{path} is private, so an order can't test it" }
  }
}

fn place(order: Order, edit state: Desk, edit files: Archive) {
  if state.open.size >= max_open_orders {
    fail Refused { reason: "{max_open_orders} orders are open already" }
  }

  var case = Case.open(order) else fail Refused { reason: "the order alone would fill its file" }
  files.create(order, case.next_batch() else panic("a new case has its order")) catch e {
    fail Refused { reason: "the case file can't be made: {e}" }
  }

  // allow(slow-guard): it compares the id with those of at most 256 orders.
  state.add(case)
  Log.line("user {order.placed_by} placed order {Int(order.id)}")
}

fn cancel(id: OrderId, now: Moment, edit state: Desk, edit files: Archive) {
  was_open = state.end(id, :canceled, now)
  files.write(edit state)
  if files.repairs.has(id) {
    fail Refused {
      reason: "the order is off, but that couldn't be saved, so a restart may undo it",
    }
  }

  if not was_open { fail Refused { reason: "order {Int(id)} isn't open" } }
}

fn status(case: Case, state: Desk) -> Status {
  listening = case.listeners.map((session, _) => state.service(session).name)
  var skipped = Map<ServiceName, Int>()
  for session, listener in case.listeners {
    if listener.skipped > 0 {
      skipped.get_or_insert(state.service(session).name, 0) += listener.skipped
    }
  }

  Status {
    order: case.order,
    bytes: case.size(),
    held: case.backlog.records.size,
    listening: listening.sorted(),
    skipped,
  }
}
