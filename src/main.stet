// rkcheck: the command line. Only this module reads files and prints.
import cli
import io
import system
import ./audit
import ./equations
import ./layout
import ./repair
import ./report
import ./source { Source }

// Checks the order of a Runge-Kutta table in exact fractions, and repairs its entries.
data Options { command: Command }

type Command =
  | check(file: cli.FileOrDash, Check)  // report a table's order and its first failures
  | repair(file: cli.FileOrDash)  // print the table with its blank or wrong entries solved for
  | conditions(order: Order)  // list the conditions up to an order

data Check {
  failures: Size = 5,  // how many failures to show
}

type Order = Int where it >= 1, "has to be at least 1"

Options is cli.Cli { command as "COMMAND" }
Check is cli.Cli { failures as "-n --failures N" }

const order_not_reached: u8 = 1
const trouble: u8 = 2

data BadInput { message: Text }

fn read_table(file: cli.FileOrDash) -> Source {
  claim if succeeds {
    any io.Reader.read_all returned typed { layout.spells_table(typed, result.recipe) }
  }

  bytes = io.reader_or_stdin(file.path()).read_all() catch e { fail BadInput { message: "{e}" } }
  text = bytes.utf8() else fail BadInput { message: "the table isn't UTF-8 text" }
  source.parse(text) catch e {
    line = if e.line_number is some(number) { "line {number}: " } else { "" }
    fail BadInput { message: line + e.message }
  }
}

fn check_table(file: cli.FileOrDash, options: Check) -> u8 {
  // A script can rely on the exit code.
  claim if succeeds {
    any read_table returned typed { (result == 0) == audit.has_claimed_orders(typed.recipe) }
  }

  table = read_table(file)
  result = audit.audit(table.recipe) else {
    blank = table.recipe.blanks()[0]
    fail BadInput {
      message: "line {table.line_number(blank)}: {blank} is blank. To solve for it, use repair",
    }
  }

  Console.print(report.describe(table, result, options.failures).trim_end())
  if result.is_confirmed { 0 } else { order_not_reached }
}

// Only the table goes to standard output, so that it can be saved or compared with the original.
fn repair_table(file: cli.FileOrDash) -> u8 {
  // The text that's printed is a sound repair of the table that was read.
  claim before io.write_stdout(printed) {
    last read_table returned typed
      and last repair.find returned offered
      and repair.is_sound(typed.recipe, offered)
      and layout.spells_table(printed, offered.table)
  }

  claim never uses Stdout except [io.write_stdout]

  table = read_table(file)
  found = repair.find(table.recipe) catch reason {
    io.print_error(report.describe_no_repair(table, reason))
    return if reason is :no_order_claimed { trouble } else { order_not_reached }
  }

  io.write_stdout(table.rewrite(found.table)) catch e {
    return io.report(trouble, "rkcheck: the table wasn't written: {e}")
  }

  io.print_error(report.describe_repair(table, found))
  0
}

fn run(command: Command) -> u8 {
  match command {
    :check(file, options) => check_table(file, options)
    :repair(file) => repair_table(file)
    :conditions(order) => {
      equations.list(order, line => Console.print(line))
      0
    }
  }
}

fn main() -> u8 {
  options = cli.read<Options>("rkcheck") catch e { return cli.report(e) }
  run(options.command) catch e {
    io.report(trouble, "rkcheck: {system.unquoted_line(e.message)}")
  }
}
