// These tests run the real main on a simulated machine.
import server/scenarios { CommandResult, run_command }
import ./tests/helpers/tables { bare_ars_343, kennedy_carpenter, rk4, suspect_rk4 }

pub fn with_tool(scene: fn()) {
  scenarios.run(main, autostart: false, files: [("rk4", rk4)], scene)
}

pub fn run_repair(input: Str, tolerance: Str? = none, places: Int? = none) -> CommandResult {
  var command = "repair -"
  if tolerance is some(text) { command.add(" --tolerance {text}") }
  if places is some(count) { command.add(" --places {count}") }
  run_command(command, input: input)
}

// Makes a typo in a table, and expects a repair that undoes it and says so, with no warning.
pub fn expect_undone(table: Str, right: Str, wrong: Str, change: Str) {
  with_tool(() => {
    result = run_repair(table.replace(right, wrong))
    expect result.exit_code == 0 and result.stdout == table
    expect result.stderr.lines().size == 2 and result.stderr.starts_with("{change}\nRechecked: ")
  })
}

fn refusal(message: Str) -> CommandResult {
  CommandResult { exit_code: 2, stderr: "rkcheck: {message}\n" }
}

// ---- Listing the conditions ----

test "the conditions up to order 4 are the textbook's eight" with scenarios {
  stdout = """
    order 1: 1 condition
      t  sum b_i = 1
    order 2: 1 condition
      [t]  sum b_i c_i = 1/2
    order 3: 2 conditions
      [t,t]  sum b_i c_i^2 = 1/3
      [[t]]  sum b_i a_ij c_j = 1/6
    order 4: 4 conditions
      [t,t,t]  sum b_i c_i^3 = 1/4
      [t,[t]]  sum b_i c_i a_ij c_j = 1/8
      [[t,t]]  sum b_i a_ij c_j^2 = 1/12
      [[[t]]]  sum b_i a_ij a_jk c_k = 1/24

    """
  with_tool(() => {
    expect run_command("conditions 4") == CommandResult { stdout }
    expect run_command("conditions 5").stdout.contains("sum b_i a_ij c_j a_ik c_k = 1/20\n")
    expect run_command("conditions 0").exit_code == 2
  })
}

test "the conditions stop at the order that's asked for" with scenarios {
  with_tool(() => {
    stdout = run_command("conditions 4").stdout.cut_text("order 4").0
    expect run_command("conditions 3") == CommandResult { stdout }
  })
}

// ---- Input and options that can't be used ----

test "input that can't be checked exits with 2" with scenarios {
  with_tool(() => {
    expect run_command("check x") == refusal(`"x": no such file or folder`)
    expect run_command("check -", input: "order 1\norder 2")
      == refusal("line 2: the order was already given")
    expect run_command("check -", input: "0 |\n| ?")
      == refusal("line 2: b[1] is blank. To solve for it, use repair")
    expect run_command("check -", input: "0 |")
      == refusal(`there's no row of weights, such as "| 1/2 1/2"`)
    scenarios.write_file("binary", [u8(0xff)])
    expect run_command("check binary") == refusal("the table isn't UTF-8 text")
  })
}

test "a table with a blank can't be checked within a tolerance either" with scenarios {
  with_tool(() => {
    expect run_command("check - --tolerance 1e-8", input: "order 1\n0 |\n| ?")
      == refusal("line 3: b[1] is blank. To solve for it, use repair")
  })
}

test "a tolerance that can't be used exits with 2" with scenarios {
  heun = "order 2\n0 |\n1 | 1\n| 1/2 1/2\n"
  range = "the tolerance has to be above 0 and below 1/2!, the smallest right side of order 2"
  (text, input, message) = each(
    ("0.5", heun, range),
    ("-1e-8", heun, range),
    ("tiny", heun, `the tolerance "tiny" isn't a number such as 1e-8`),
    ("1e-8", "0 |\n| 1", `a tolerance needs an order to meet. Add a line such as "order 4"`),
  )
  with_tool(() => {
    expect run_command("check - --tolerance {text}", input: input) == refusal(message)
    expect run_command("repair - --tolerance {text}", input: input) == refusal(message)
  })
}

test "places that can't be used exit with 2, and check takes none" with scenarios {
  with_tool(() => {
    command = each("0", "101", "-3", "2.5", "1e1", "ten", "99999999999999999999", "")
    for result in [
      run_command("repair - --places {command}".trim(), input: suspect_rk4),
      run_command("check rk4 --places 3"),
    ] {
      expect result.exit_code == 2 and result.stdout == "" and result.stderr.contains("--places")
    }
  })
}

// ---- Help ----

test "the help has the option" with scenarios {
  with_tool(() => {
    expect run_command("repair --help").stdout.contains("--places N")
  })
}

test "a table that already meets its order is printed unchanged" with scenarios {
  input = each(bare_ars_343, bare_ars_343.replace("5215", "5215?"))
  stderr = "Order 3 is already met within 1e-8, but NOT confirmed. Nothing changed.\n"
  with_tool(() => {
    expect run_repair(input, "1e-8") == CommandResult { exit_code: 3, stdout: input, stderr }
    expect run_repair(rk4, "1e-8") == run_command("repair rk4")
  })
}

test "a typo in a rounded table gets the value that makes its row's sum exact" with scenarios {
  stdout = bare_ars_343.replace("0.2820667392", "0.2820667393")
  stderr = """
    line 3: a[2,1] was 0.2826067392, and becomes 0.2820667393
    Rechecked: order 3 is now met within 1e-8, but NOT confirmed.

    """
  with_tool(() => {
    expect run_repair(bare_ars_343.replace("0.28206", "0.28260"), "1e-8")
      == CommandResult { exit_code: 3, stdout, stderr }
  })
}

test "of five rounded suspects, only the wrong one changes" with scenarios {
  input = """
    order 4
    0 |
    0.39175222700392 | 0.39175222700392
    0.58607968896779 | 0.21766909633821 0.36841059262959
    0.47454236302687 | 0.08269208670950 0.13995850206999 0.25189177424738
    0.93501063100924 | 0.06796628370320 0.11503469844438 0.20703489864929 0.54497475021237
    | 0.14681187618661? 0.24848290924556? 0.10425883036650? 0.27443890091960? 0.22600784319395?

    """
  stdout = input.replace("0.22600784319395?", "0.22600748328173")
  stderr = """
    line 7: b[5] was 0.22600784319395, and becomes 0.22600748328173
    Rechecked: order 4 is now met within 1e-9, but NOT confirmed.

    """
  with_tool(() => {
    expect run_repair(input, "1e-9") == CommandResult { exit_code: 3, stdout, stderr }
  })
}

test "a value that isn't exact is rounded ten places past the tolerance" with scenarios {
  with_tool(() => {
    result = run_repair(kennedy_carpenter, "1e-20")
    expect result.stdout == kennedy_carpenter.replace("?", "0.401696975141162401168454332842")
    expect result.exit_code == 3 and result.stderr.starts_with("line 7: b2[4] was blank")
  })
}

test "an exact repair is written as a fraction and exits with 0, whatever the tolerance"
    with scenarios {
  input = "order 4\n0 |\n0.5d0 | 0.5d0\n0.5d0 | 0 0.5d0\n1 | 0 0 1\n| 1/6! 1/8 1/3 1/6\n"
  with_tool(() => {
    result = run_repair(input, "1e-8")
    expect result.exit_code == 0 and result.stdout == input.replace("1/8", "1/3")
    expect result == run_repair(input)
  })
}

test "conditions that disagree only by rounding don't prevent a repair" with scenarios {
  input = bare_ars_343.replace("\n| 1.208496649 -0.644363171 0.4358665215", "\n| ? ? ?")
  with_tool(() => {
    result = run_repair(input, "1e-8")
    expect result.exit_code == 3
      and result.stderr.ends_with("met within 1e-8, but NOT confirmed.\n")
    expect result.stdout.lines()[4].words().map(word => word.first_bytes(9)).join(" ")
      == "| 1.2084966 -0.644363 0.4358665"
    expect run_command("check - --tolerance 1e-8", input: result.stdout).exit_code == 3
  })
}
