// What `check` reports, and its exit code.
import server/scenarios { CommandResult, run_command }
import /src/by_hand
import /src/conditions { Method }
import /src/main { with_tool }
import /src/source
import ./helpers/tables { bare_ars_343, dormand_prince, rk4, wicker_skamarock }

// The counts and failures that someone would get by working through the listed conditions.
fn report_by_hand(listing: Str, method: Method) -> List<Text> {
  var lines = List<Text>()
  for order, section in listing.split_text("order ").list() {
    if order == 0 { continue }
    listed = section.lines()[1..].map(line => "{line.trim()}")
    failures = listed.filter_map(line => failure_by_hand(line, method))
    lines.push("  order {order}: {listed.size - failures.size} of {listed.size} hold")
    if not failures.is_empty() { return lines + failures }
  }

  panic("every listed condition holds")
}

fn failure_by_hand(line: Str, method: Method) -> Text? {
  (tree, some(equation)) = line.cut_text("  ") else panic("{line} has no equation")
  (left, some(right)) = equation.cut_text(" = ") else panic("{line} has no right side")
  found = "{by_hand.read(left).value(method)}"
  if found == right { none } else { "    {tree}  {left} should be {right}, but is {found}" }
}

// ---- Orders and failures ----

test "a true claim is confirmed, and the next order's first failures are shown" with scenarios {
  stdout = """
    Row sums: 4 of 4 hold

    Weights b
      order 1: 1 of 1 hold
      order 2: 1 of 1 hold
      order 3: 2 of 2 hold
      order 4: 4 of 4 hold
      order 5: 0 of 9 hold
        [t,t,t,t]  sum b_i c_i^4 should be 1/5, but is 5/24 (off by 8.3e-3)
        (8 more)
      Order reached: 4. The claimed order 4 is confirmed.

    """
  with_tool(() => {
    expect run_command("check rk4 -n 1") == CommandResult { stdout }
  })
}

test "a false claim exits with 1" with scenarios {
  stdout = """
    Row sums: 3 of 3 hold

    Weights b
      order 1: 1 of 1 hold
      order 2: 1 of 1 hold
      order 3: 1 of 2 hold
        [t,t]  sum b_i c_i^2 should be 1/3, but is 1/4 (off by -8.3e-2)
      Order reached: 2. The claimed order 3 is NOT confirmed.

    """
  with_tool(() => {
    expect run_command("check -", input: wicker_skamarock) == CommandResult { exit_code: 1, stdout }
  })
}

test "a table needn't claim an order" with scenarios {
  with_tool(() => {
    result = run_command("check -", input: "0 |\n| 2")
    expect result.exit_code == 0 and result.stdout.ends_with("  Order reached: 0.\n")
  })
}

test "marks make no difference to a check" with scenarios {
  with_tool(() => {
    input = rk4.replace("1/6", "1/6?").replace("1/2", "1/2!")
    expect run_command("check -", input: input) == run_command("check rk4")
  })
}

test "a report has the counts and failures that the listed conditions give by hand" with scenarios {
  input = each(
    rk4,
    wicker_skamarock,
    dormand_prince,
    dormand_prince.replace("3/40        9/40", "9/40 3/40"),
    "0 | 0\n1/2 | 5/24 1/3 -1/24\n1 | 1/6 2/3 1/6\n| 1/6 2/3 1/6\n| 1/2 0 1/2\n| 1 1 1",
  )
  table = source.parse(input).recipe
  with_tool(() => {
    listing = run_command("conditions 6").stdout
    var expected = List<Text>()
    for row in 0..table.weight_rows {
      expected.append(report_by_hand(listing, table.method(row) else panic("no blanks")))
    }

    printed = run_command("check - -n 100", input: input).stdout
    lines = printed.lines().filter(line => line.starts_with("  order") or line.starts_with("    "))
    expect lines.map(line => "{line.cut_text(" (off by").0}") == expected
  })
}

// ---- Row sums ----

test "a wrong stage time is named" with scenarios {
  with_tool(() => {
    result = run_command("check -", input: dormand_prince.replace("8/9 ", "7/9 "))
    expect result.exit_code == 1
    expect result.stdout.contains("line 8: c[5] is 7/9, but its row sums to 8/9 (off by 1.1e-1)")
    expect result.stdout.count("Order reached: 1, because of the row sums.") == 2
  })
}

test "each wrong stage time is counted, and they're named from the top down" with scenarios {
  start = """
    Row sums: 1 of 4 hold
        line 1: c[1] is 1, but its row sums to 0 (off by -1.0e0)
        line 3: c[3] is 1/2, but its row sums to 3/4 (off by 2.5e-1)
        (1 more)

    """
  with_tool(() => {
    input = "1 |\n1 | 1\n1/2 | 1/4 1/2\n0 | 1\n| 1 0 0 0"
    expect run_command("check - -n 2", input: input).stdout.starts_with(start)
  })
}

test "a wrong row sum keeps an order from being confirmed, though its trees hold" with scenarios {
  stdout = """
    Row sums: 1 of 2 hold
        line 3: c[2] is 3/4, but its row sums to 1 (off by 2.5e-1)
      Order 2 needs them all. Below, each c_i stands for the sum of its row.

    Weights b
      order 1: 1 of 1 hold
      order 2: 1 of 1 hold
      order 3: 0 of 2 hold
        [t,t]  sum b_i c_i^2 should be 1/3, but is 1/2 (off by 1.6e-1)
        (1 more)
      Order reached: 1, because of the row sums. The claimed order 2 is NOT confirmed.

    """
  with_tool(() => {
    expect run_command("check - -n 1", input: "order 2\n0 |\n3/4 | 1\n| 1/2 1/2\n")
      == CommandResult { exit_code: 1, stdout }
  })
}

// ---- Embedded pairs ----

test "both claims of an embedded pair have to hold" with scenarios {
  with_tool(() => {
    for (orders, exit_code) in [("5 4", 0), ("4 3", 0), ("5 5", 1), ("6 4", 1)] {
      input = dormand_prince.replace("order 5 4", "order {orders}")
      expect run_command("check -", input: input).exit_code == exit_code
    }
  })
}

test "each row of weights is reported against its own claim" with scenarios {
  with_tool(() => {
    input = dormand_prince.replace("order 5 4", "order 4 5")
    lines = run_command("check - -n 0", input: input).stdout.lines().map(line => "{line}")
    expect lines.filter(line => line.starts_with("Weights") or line.contains("reached")) == [
      "Weights b",
      "  Order reached: 5. The claimed order 4 is confirmed.",
      "Weights b2",
      "  Order reached: 4. The claimed order 5 is NOT confirmed.",
    ]
  })
}

// ---- With a tolerance ----

test "a rounded table is met within a tolerance, but not confirmed" with scenarios {
  stdout = """
    Row sums: 3 of 3 within 1e-8 (largest error 5.0e-10)

    Weights b
      order 1: 1 of 1 within 1e-8 (largest error 5.0e-10)
      order 2: 1 of 1 within 1e-8 (largest error 5.0e-10)
      order 3: 2 of 2 within 1e-8 (largest error 5.9e-10)
      The claimed order 3 is met within 1e-8, but NOT confirmed.

    """
  with_tool(() => {
    expect run_command("check - --tolerance 1e-8", input: bare_ars_343)
      == CommandResult { exit_code: 3, stdout }
    expect run_command("check - --tolerance 5.9e-10", input: bare_ars_343).exit_code == 1
    expect run_command("check -", input: bare_ars_343).exit_code == 1
  })
}

test "a typo in a rounded table stands out from the rounding" with scenarios {
  input = bare_ars_343.replace("0.28206", "0.28260")
  stdout = """
    Row sums: 2 of 3 within 1e-8 (largest error 5.3e-4)
        line 3: the row should sum to c[2], but is off by 5.3e-4
      Order 2 needs them all. Below, each c_i stands for the sum of its row.

    Weights b
      order 1: 1 of 1 within 1e-8 (largest error 5.0e-10)
      order 2: 0 of 1 within 1e-8 (largest error 3.4e-4)
        [t]  sum b_i c_i should be 1/2, but is off by -3.4e-4
      The claimed order 3 is NOT met within 1e-8.

    """
  with_tool(() => {
    expect run_command("check - --tolerance 1e-8", input: input)
      == CommandResult { exit_code: 1, stdout }
    brief = run_command("check - --tolerance 1e-8 -n 0", input: input).stdout
    expect brief.count("\n    (1 more)\n") == 2 and not brief.contains("off by")
  })
}

test "each row of weights gets its own verdict, and the worst is the exit code" with scenarios {
  input = "order 2 1\n0 |\n2.d0/3.d0 | 2/3\n| 2.5e-1 0.075D+1\n| 999E-3 0\n"
  stdout = """
    Row sums: 2 of 2 within 0.001 (largest error 0)

    Weights b
      order 1: 1 of 1 within 0.001 (largest error 0)
      order 2: 1 of 1 within 0.001 (largest error 0)
      The claimed order 2 is confirmed.

    Weights b2
      order 1: 1 of 1 within 0.001 (largest error 1.0e-3)
      The claimed order 1 is met within 0.001, but NOT confirmed.

    """
  with_tool(() => {
    command = "check - --tolerance 0.001"
    expect run_command(command, input: input) == CommandResult { exit_code: 3, stdout }
    for (b, b2, code) in [("1", "1", 0), ("0.999", "1", 3), ("2", "0.999", 1), ("0.999", "2", 1)] {
      expect run_command(command, input: "order 1 1\n0 |\n| {b}\n| {b2}").exit_code == code
    }
  })
}
