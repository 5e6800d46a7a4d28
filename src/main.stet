// rkcheck: the command line. Only this module reads files and prints.
import cli
import ./equations

// Checks the order of a Runge-Kutta table in exact fractions, and repairs its entries.
data Options { command: Command }

type Command =
  | conditions(order: Order)  // list the conditions up to an order

type Order = Int where it >= 1, "has to be at least 1"

Options is cli.Cli { command as "COMMAND" }

fn main() -> u8 {
  options = cli.read<Options>("rkcheck") catch e { return cli.report(e) }
  match options.command {
    :conditions(order) => equations.list(order, line => Console.print(line))
  }

  0
}
