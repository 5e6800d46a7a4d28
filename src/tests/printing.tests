// The table that `repair` prints, and its list of changes.
import server/scenarios { CommandResult, run_command }
import /src/main { expect_undone, run_repair, with_tool }
import ./helpers/tables { dormand_prince, rk4 }

const kutta = """
  order 3
  0   |
  1/2 | 1/2
  1   | -1     2
      | 1/6    2/3  1/6

  """

// ---- What's printed ----

test "a repair prints the table, and says what changed" with scenarios {
  input = rk4.replace("| 1/6  1/3 ", "| ?    1/8?")
  stderr = """
    line 9: b[1] was blank, and becomes 1/6
    line 9: b[2] was 1/8, and becomes 1/3
    Rechecked: every condition up to order 4 now holds.

    """
  with_tool(() => {
    expect run_repair(input) == CommandResult { stdout: rk4, stderr }
  })
}

test "two swapped digits are found with no marks" with scenarios {
  stderr = """
    line 8: a[5,3] was 64484/6561, and becomes 64448/6561
    Rechecked: every condition up to order 5 and 4 now holds.

    """
  with_tool(() => {
    expect run_repair(dormand_prince.replace("64448", "64484"))
      == CommandResult { stdout: dormand_prince, stderr }
  })
}

test "a table that's right is printed as it is" with scenarios {
  stderr = "The table already has order 4. Nothing changed.\n"
  with_tool(() => {
    expect run_command("repair rk4") == CommandResult { stdout: rk4, stderr }
  })
}

test "a trusted entry is printed just as it was typed, and the others give way" with scenarios {
  with_tool(() => {
    result = run_repair("order 1\n0 |\n1 | 1\n| −0.50! 1/3\n")
    expect result.exit_code == 0 and result.stdout == "order 1\n0 |\n1 | 1\n| −0.50! 3/2\n"
  })
}

// ---- Padding ----

test "the next column stays put when a number with a typographic minus is replaced" with scenarios {
  expect_undone(kutta, "-1   ", "−1/2?", "line 4: a[3,1] was -1/2, and becomes -1")
}

test "the bar stays put when a stage time that touches it gets shorter" with scenarios {
  expect_undone(kutta, "1/2 |", "1/22|", "line 3: c[2] was 1/22, and becomes 1/2")
}

test "a shorter entry is padded before a comment, but not before a tab" with scenarios {
  input = "order 3\n0\t|\n1/2\t| 1/2\n1\t| -1/22?\t2\n\t| 1/6\t2/3\t1/66?# Kutta\n"
  stdout = "order 3\n0\t|\n1/2\t| 1/2\n1\t| -1\t2\n\t| 1/6\t2/3\t1/6  # Kutta\n"
  stderr = """
    line 4: a[3,1] was -1/22, and becomes -1
    line 5: b[3] was 1/66, and becomes 1/6
    Rechecked: every condition up to order 3 now holds.

    """
  with_tool(() => { expect run_repair(input) == CommandResult { stdout, stderr } })
}
