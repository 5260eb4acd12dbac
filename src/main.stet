// Switches on detailed logging for one customer across several services, for a while.
import cli

// Switches on detailed logging for one customer, and collects it in a case file.
data Options {}

Options is cli.Cli

fn main() -> u8 {
  _ = cli.read<Options>("debug-orders") catch e { return cli.report(e) }
  0
}
