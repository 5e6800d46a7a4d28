// rkcheck: the command line. Only this module reads files and prints.
import cli
import io
import system
import ./audit
import ./equations
import ./report
import ./source { Source }

// Checks the order of a Runge-Kutta table in exact fractions, and repairs its entries.
data Options { command: Command }

type Command =
  | check(file: cli.FileOrDash, Check)  // report a table's order and its first failures
  | conditions(order: Order)            // list the conditions up to an order

data Check {
  failures: Size = 5,  // how many failures to show
}

type Order = Int where it >= 1, "has to be at least 1"

Options is cli.Cli { command as "COMMAND" }
Check is cli.Cli { failures as "-n --failures N" }

const order_not_reached: u8 = 1
const bad_input: u8 = 2

data BadInput { message: Text }

fn read_table(file: cli.FileOrDash) -> Source {
  bytes = io.reader_or_stdin(file.path()).read_all() catch e { fail BadInput { message: "{e}" } }
  text = bytes.utf8() else fail BadInput { message: "the table isn't UTF-8 text" }
  source.parse(text) catch e {
    line = if e.line_number is some(number) { "line {number}: " } else { "" }
    fail BadInput { message: line + e.message }
  }
}

fn check_table(file: cli.FileOrDash, options: Check) -> u8 {
  table = read_table(file)
  result = audit.audit(table.recipe) else {
    blank = table.recipe.blanks()[0]
    fail BadInput {
      message: "line {table.line_number(blank)}: {blank} is blank. To solve for it, use repair",
    }
  }

  Console.print(report.describe(table, result, options.failures).trim_end())
  if result.is_confirmed { 0 } else { order_not_reached }
}

fn run(command: Command) -> u8 {
  match command {
    :check(file, options) => check_table(file, options)
    :conditions(order) => {
      equations.list(order, line => Console.print(line))
      0
    }
  }
}

fn main() -> u8 {
  options = cli.read<Options>("rkcheck") catch e { return cli.report(e) }
  run(options.command) catch e {
    io.report(bad_input, "rkcheck: {system.unquoted_line(e.message)}")
  }
}
