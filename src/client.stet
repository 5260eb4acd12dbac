// The engineer's commands, each of which sends the daemon one line.
import error
import json
import net
import streams
import system
import tasks
import unicode
import ./case_files
import ./control { Cancel, Place, Reply, FromEngineer, Status }
import ./home { Home }
import ./orders { OrderId }

pub fn place(folder: Home, wish: Place) {
  :placed(order) = ask(folder, :place(wish)) else fail wrong_reply()
  file = "{folder.cases().display()}/{case_files.file_name(order.id)}"
  Console.print("order {Int(order.id)} is open until {order.expires}, in {file}")
}

pub fn cancel(folder: Home, id: OrderId) {
  :canceled = ask(folder, :cancel(Cancel { id })) else fail wrong_reply()
  Console.print("order {Int(id)} is canceled")
}

pub fn list(folder: Home) {
  :orders(open) = ask(folder, :list) else fail wrong_reply()
  if open.orders.is_empty() { return Console.print("no orders are open") }

  var rows: List<List<Text>> = [["ORDER", "CUSTOMER", "EXPIRES", "BYTES", "LISTENING"]]
  for status in open.orders {
    held = if status.held == 0 { "" } else { " ({status.held} held)" }
    rows.push([
      "{Int(status.order.id)}",
      status.order.rule.customer,
      "{status.order.expires}",
      "{status.bytes}/{status.order.max_bytes}{held}",
      describe_listeners(status),
    ])
  }

  Console.print(unicode.format_table(rows, []).trim_end())
}

// A service is named once for each of its connections, and their total follows the last.
fn describe_listeners(status: Status) -> Text {
  if status.listening.is_empty() { return "(nobody)" }

  var words = List<Text>()
  for at, name in status.listening {
    words.push(name)
    if status.listening.get(at + 1) != name and status.skipped.get(name) is some(total) {
      words.push("({total} skipped)")
    }
  }

  words.join(" ")
}

fn ask(folder: Home, command: FromEngineer) -> Reply {
  connection = net.connect_at(folder.orders_socket())
  connection.add(json.encode(command) + "\n")

  var lines = streams.LineReader.new(system.no_limit)
  has_reply = tasks.limit_waits(30s, () => connection.next_line(edit lines)) catch e {
    fail no_reply("{e}")
  }

  if not has_reply { fail no_reply("it hung up") }
  reply = json.decode<Reply>(lines.line())
  if reply is :refused(refused) { fail error.other("{system.unquoted_line(refused.reason)}") }
  reply
}

fn no_reply(cause: LogLine) -> error.Error {
  error.other("the daemon didn't reply, so it may or may not have done that: {cause}")
}

fn wrong_reply() -> error.Error { error.other("the daemon's reply doesn't fit the request") }
