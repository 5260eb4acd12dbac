// One program is both the daemon and the clients that talk to it.
import cli
import error
import io
import ./arguments { Command }
import ./attach
import ./case_files
import ./client
import ./daemon
import ./history
import ./home { Home }
import ./messages { Hello }
import ./offcuts
import ./orders { OrderId }
import ./report

fn home_at(dir: cli.File) -> Home { Home { path: dir.path() } }

fn show(file: cli.File) {
  path = file.path()
  past = history.read(io.open(path)) else fail error.other("{path.display()} isn't a case file")
  folder: Path = "{file.setting().parent_folder()}"
  offcut_names = offcuts.names_in(folder, case_files.file_name(past.order.id)) catch _ { none }
  Console.print(report.describe(past, offcut_names).trim_end())
}

fn run(command: Command) {
  match command {
    :serve(options) => {
      arguments.Serve { dir, private, support_group, service_group } = options
      daemon.run(home_at(dir), daemon.Options { private, support_group, service_group })
    }
    :place(options) => client.place(home_at(options.dir), options.wish())
    :list(options) => client.list(home_at(options.dir))
    :cancel(order, options) => client.cancel(home_at(options.dir), OrderId(order))
    :show(file) => show(file)
    :attach(service, options) => {
      attach.run(home_at(options.dir), Hello { service, private: options.private })
    }
  }
}

fn main() -> u8 {
  command = cli.read<Command>("debug-orders") catch e { return cli.report(e) }
  run(command) catch e { return io.report(1, "debug-orders: {e}") }
  0
}
