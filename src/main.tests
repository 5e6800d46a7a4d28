// Runs the real main on a simulated machine. The tests in src/tests/ use these helpers too.
import server/scenarios { CommandResult, run_command }
import ./tests/helpers/tables { rk4, suspect_rk4 }

pub fn with_tool(scene: fn()) {
  scenarios.run(main, autostart: false, files: [("rk4", rk4)], scene)
}

pub fn run_repair(input: Str, tolerance: Str? = none, places: Int? = none) -> CommandResult {
  var command = "repair -"
  if tolerance is some(text) { command.add(" --tolerance {text}") }
  if places is some(count) { command.add(" --places {count}") }
  run_command(command, input: input)
}

// Makes a typo in a table, and expects a repair that undoes it and says so, with no warning.
pub fn expect_undone(table: Str, right: Str, wrong: Str, change: Str) {
  with_tool(() => {
    result = run_repair(table.replace(right, wrong))
    expect result.exit_code == 0 and result.stdout == table
    expect result.stderr.lines().size == 2 and result.stderr.starts_with("{change}\nRechecked: ")
  })
}

fn refusal(message: Str) -> CommandResult {
  CommandResult { exit_code: 2, stderr: "rkcheck: {message}\n" }
}

// ---- Listing the conditions ----

test "the conditions up to order 4 are the textbook's eight" with scenarios {
  stdout = """
    order 1: 1 condition
      t  sum b_i = 1
    order 2: 1 condition
      [t]  sum b_i c_i = 1/2
    order 3: 2 conditions
      [t,t]  sum b_i c_i^2 = 1/3
      [[t]]  sum b_i a_ij c_j = 1/6
    order 4: 4 conditions
      [t,t,t]  sum b_i c_i^3 = 1/4
      [t,[t]]  sum b_i c_i a_ij c_j = 1/8
      [[t,t]]  sum b_i a_ij c_j^2 = 1/12
      [[[t]]]  sum b_i a_ij a_jk c_k = 1/24

    """
  with_tool(() => {
    expect run_command("conditions 4") == CommandResult { stdout }
    expect run_command("conditions 5").stdout.contains("sum b_i a_ij c_j a_ik c_k = 1/20\n")
    expect run_command("conditions 0").exit_code == 2
  })
}

test "the conditions stop at the order that's asked for" with scenarios {
  with_tool(() => {
    stdout = run_command("conditions 4").stdout.cut_text("order 4").0
    expect run_command("conditions 3") == CommandResult { stdout }
  })
}

// ---- Input and options that can't be used ----

test "input that can't be checked exits with 2" with scenarios {
  with_tool(() => {
    expect run_command("check x") == refusal(`"x": no such file or folder`)
    expect run_command("check -", input: "order 1\norder 2")
      == refusal("line 2: the order was already given")
    expect run_command("check -", input: "0 |\n| ?")
      == refusal("line 2: b[1] is blank. To solve for it, use repair")
    expect run_command("check -", input: "0 |")
      == refusal(`there's no row of weights, such as "| 1/2 1/2"`)
    scenarios.write_file("binary", [u8(0xff)])
    expect run_command("check binary") == refusal("the table isn't UTF-8 text")
  })
}

test "a table with a blank can't be checked within a tolerance either" with scenarios {
  with_tool(() => {
    expect run_command("check - --tolerance 1e-8", input: "order 1\n0 |\n| ?")
      == refusal("line 3: b[1] is blank. To solve for it, use repair")
  })
}

test "a tolerance that can't be used exits with 2" with scenarios {
  heun = "order 2\n0 |\n1 | 1\n| 1/2 1/2\n"
  range = "the tolerance has to be above 0 and below 1/2!, the smallest right side of order 2"
  (text, input, message) = each(
    ("0.5", heun, range),
    ("-1e-8", heun, range),
    ("tiny", heun, `the tolerance "tiny" isn't a number such as 1e-8`),
    ("1e-8", "0 |\n| 1", `a tolerance needs an order to meet. Add a line such as "order 4"`),
  )
  with_tool(() => {
    expect run_command("check - --tolerance {text}", input: input) == refusal(message)
    expect run_command("repair - --tolerance {text}", input: input) == refusal(message)
  })
}

test "places that can't be used exit with 2, and check takes none" with scenarios {
  with_tool(() => {
    command = each("0", "101", "-3", "2.5", "1e1", "ten", "99999999999999999999", "")
    for result in [
      run_command("repair - --places {command}".trim(), input: suspect_rk4),
      run_command("check rk4 --places 3"),
    ] {
      expect result.exit_code == 2 and result.stdout == "" and result.stderr.contains("--places")
    }
  })
}

// ---- Help ----

test "the help has the option" with scenarios {
  with_tool(() => {
    expect run_command("repair --help").stdout.contains("--places N")
  })
}
