// The command line: the daemon, and the clients that talk to it.
import cli
import io
import ./daemon
import ./home { Home }
import ./privacy { FieldName }

// Switches on detailed logging for one customer, and collects it in a case file.
type Command =
  | serve(Serve)  // run the daemon

Command is cli.Cli

type GroupId = Int where 0 <= it < 0xffff_ffff

data Serve {
  dir: cli.File,                  // the folder for the sockets and the case files
  private: List<FieldName> = [],  // mask this field in every case file
  support_group: GroupId?,        // let this group place orders and read case files
}

Serve is cli.Cli {
  dir as "-d --dir FOLDER"
  private as "--private FIELD"
  support_group as "--support-group GID"
}

fn run(command: Command) {
  match command {
    :serve(serve) => {
      Serve { dir, private, support_group } = serve
      daemon.run(Home { path: dir.path() }, daemon.Options { private, support_group })
    }
  }
}

fn main() -> u8 {
  command = cli.read<Command>("debug-orders") catch e { return cli.report(e) }
  run(command) catch e { return io.report(1, "debug-orders: {e}") }
  0
}
