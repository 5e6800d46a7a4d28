// rkcheck: the command line. Only this module reads files and prints.
import cli
import io
import system
import ./audit
import ./check_report
import ./conditions { Outcome }
import ./equations
import ./layout
import ./notation
import ./repair
import ./repair_report
import ./source { Source }
import ./tolerance { Tolerance }

// Checks the order of a Runge-Kutta table in exact fractions, and repairs its entries.
data Options { command: Command }

type Command =
  | check(file: cli.FileOrDash, Check)  // report a table's order and its first failures
  // print the table with its blank or wrong entries solved for
  | repair(file: cli.FileOrDash, Repair)
  | conditions(order: Order)  // list the conditions up to an order

data Check {
  failures: Size = 5,  // how many failures to show
  tolerance: Text?,    // accept errors up to this size, in a rounded table
}

data Repair {
  tolerance: Text?,  // accept errors up to this size, in a rounded table
  places: Places?,   // round new numbers to N decimals, 1 to 100: --places 4 writes 1/8 as 0.125
}

type Places = Int where 1 <= it <= repair.max_places, "has to be a whole number from 1 to 100"
type Order = Int where it >= 1, "has to be at least 1"

Options is cli.Cli { command as "COMMAND" }
Check is cli.Cli { failures as "-n --failures N", tolerance as "--tolerance T" }
Repair is cli.Cli { tolerance as "--tolerance T", places as "--places N" }

const order_not_reached: u8 = 1
const trouble: u8 = 2
const order_only_met: u8 = 3

table exit_code(outcome: Outcome) -> u8 {
  :confirmed => 0
  :met       => order_only_met
  :not_met   => order_not_reached
}

data BadInput { message: Text }

fn read_table(file: cli.FileOrDash) -> Source {
  claim if succeeds {
    any io.Reader.read_all returned typed { layout.spells_table(typed, result.recipe) }
  }

  bytes = io.reader_or_stdin(file.path()).read_all() catch e { fail BadInput { message: "{e}" } }
  text = bytes.utf8() else fail BadInput { message: "the table isn't UTF-8 text" }
  source.parse(text) catch e {
    line = if e.line_number is some(number) { "line {number}: " } else { "" }
    fail BadInput { message: line + e.message }
  }
}

fn read_tolerance(text: Str, table: Source) -> Tolerance {
  Tolerance.parse(text, table.recipe.orders) catch refusal {
    message: Text = match refusal {
      :not_a_number => "the tolerance \"{text}\" isn't a number such as 1e-8"
      :no_order_claimed => `a tolerance needs an order to meet. Add a line such as "order 4"`
      :out_of_range(order) => "the tolerance has to be above 0 and below 1/{order}!, "
        + "the smallest right side of order {order}"
    }

    fail BadInput { message }
  }
}

fn blank_entry(table: Source) -> BadInput {
  blank = table.recipe.blanks()[0]
  BadInput {
    message: "line {table.line_number(blank)}: {blank} is blank. To solve for it, use repair",
  }
}

fn check_table(file: cli.FileOrDash, options: Check) -> u8 {
  // A script can rely on the exit code.
  claim if succeeds {
    any read_table returned typed { (result == 0) == audit.has_claimed_orders(typed.recipe) }
  }

  claim if succeeds and options.tolerance is some(text) {
    any read_table returned typed {
      any read_tolerance returned given {
        notation.is_exact(given.bound, notation.number_value(text))
          and (result is 0 | 3) == audit.meets_claimed_orders(typed.recipe, given)
      }
    }
  }

  table = read_table(file)
  if options.tolerance is some(text) {
    return check_rounded(table, read_tolerance(text, table), options.failures)
  }

  result = audit.audit(table.recipe) else fail blank_entry(table)
  Console.print(check_report.describe_exact(table, result, options.failures).trim_end())
  if result.is_confirmed { 0 } else { order_not_reached }
}

fn check_rounded(table: Source, tolerance: Tolerance, max_failures: Size) -> u8 {
  claim if succeeds {
    (result == 0) == audit.has_claimed_orders(table.recipe)
      and (result is 0 | 3) == audit.meets_claimed_orders(table.recipe, tolerance)
  }

  result = audit.audit_within(table.recipe, tolerance) else fail blank_entry(table)
  Console.print(check_report.describe_within(table, result, tolerance, max_failures).trim_end())
  exit_code(result.outcome)
}

// Only the table goes to standard output, so that it can be saved or compared with the original.
fn repair_table(file: cli.FileOrDash, options: Repair) -> u8 {
  // The text that's printed is a sound repair of the table that was read.
  claim before io.write_stdout(printed) {
    last read_table returned typed
      and last repair.find returned offered
      and layout.spells_table(printed, offered.table)
      and if options.tolerance is some(text) {
        last read_tolerance returned given
          and notation.is_exact(given.bound, notation.number_value(text))
          and repair.is_sound(typed.recipe, offered, given)
      } else {
        repair.is_sound(typed.recipe, offered, none)
      }
  }

  // Whatever the tolerance, only a table that's exact gets exit code 0.
  claim if succeeds and result == 0 {
    any repair.find returned offered { audit.has_claimed_orders(offered.table) }
  }

  claim never uses Stdout except [io.write_stdout]

  table = read_table(file)
  tolerance: Tolerance? = if options.tolerance is some(text) {
    read_tolerance(text, table)
  } else {
    none
  }

  found = repair.find(table.recipe, tolerance, options.places) catch reason {
    io.print_error(repair_report.describe_refusal(table, reason, tolerance))
    return if reason is :no_order_claimed { trouble } else { order_not_reached }
  }

  io.write_stdout(table.rewrite(found.table, found.rounded_to())) catch e {
    return io.report(trouble, "rkcheck: the table wasn't written: {e}")
  }

  io.print_error(repair_report.describe_repair(table, found, tolerance))
  if found.only_within is none { 0 } else { order_only_met }
}

fn run(command: Command) -> u8 {
  match command {
    :check(file, options) => check_table(file, options)
    :repair(file, options) => repair_table(file, options)
    :conditions(order) => {
      equations.list(order, line => Console.print(line))
      0
    }
  }
}

fn main() -> u8 {
  options = cli.read<Options>("rkcheck") catch e { return cli.report(e) }
  run(options.command) catch e {
    io.report(trouble, "rkcheck: {system.unquoted_line(e.message)}")
  }
}
