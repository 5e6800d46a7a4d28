// The written zeros that make a table explicit or diagonally implicit count as trusted.
import server/scenarios
import /src/fraction { Fraction }
import /src/main { expect_undone, run_repair, with_tool }
import /src/recipe { Recipe }
import /src/repair { NoRepair, find }
import ./helpers/damage { Damages, damaged, mistyped }
import ./helpers/outcomes { changes, expect_fair, offered, recovers, told, within }
import ./helpers/tables { ars_443, dormand_prince, read, rk4 }

const square_dormand_prince = """
  order 5 4
  0 | 0 0 0 0 0 0 0
  1/5 | 1/5 0 0 0 0 0 0
  3/10 | 3/40 9/40 0 0 0 0 0
  4/5 | 44/45 -56/15 32/9 0 0 0 0
  8/9 | 19372/6561 -25360/2187 64448/6561 -212/729 0 0 0
  1 | 9017/3168 -355/33 46732/5247 49/176 -5103/18656 0 0
  1 | 35/384 0 500/1113 125/192 -2187/6784 11/84 0
  | 35/384 0 500/1113 125/192 -2187/6784 11/84 0
  | 5179/57600 0 7571/16695 393/640 -92097/339200 187/2100 1/40

  """

const square_ars_443 = """
  order 3
  1/2 | 1/2 0 0 0
  2/3 | 1/6 1/2 0 0
  1/2 | -1/2 1/2 1/2 0
  1 | 3/2 -3/2 1/2 1/2
  | 3/2 -3/2 1/2 1/2

  """

const small_squares: List<Text> = [
  "order 2\n0 | 0 0\n1 | 1 0\n| 1/2 1/2",  // Heun
  "order 3\n0 | 0 0 0\n1/2 | 1/2 0 0\n1 | -1 2 0\n| 1/6 2/3 1/6",  // Kutta
  "order 2\n0 | 0 0\n1 | 1/2 1/2\n| 1/2 1/2",  // the trapezoidal rule
  "order 4\n0 | 0 0 0\n1/2 | 1/4 1/4 0\n1 | 0 1 0\n| 1/6 2/3 1/6",  // Lobatto IIIC*
  "order 4\n0 | 0 0 0\n1/2 | 5/24 1/3 -1/24\n1 | 1/6 2/3 1/6\n| 1/6 2/3 1/6",  // Lobatto IIIA
]

// The same table with no zero left off.
fn squared(original: Recipe) -> Recipe {
  var table = original
  for stage in 0..table.stage_count {
    for column in 0..table.stage_count {
      _ = table.entries.get_or_insert(:a(stage, column), :given(Fraction.whole(0), :unmarked))
    }
  }

  table
}

// Puts a ! on each unmarked zero that counts as trusted, by the rule in README.md.
fn with_zeros_trusted(typed: Recipe) -> Recipe {
  entries = typed.entries.keys()
  above = entries.filter(place => place is :a(stage, column) and column > stage)
  diagonal = entries.filter(place => place is :a(stage, column) and column == stage)
  var table = typed
  for part in [above, diagonal] {
    if part.any(place => typed.value(place) != Fraction.whole(0)) { break }
    for place in part {
      if typed.entries[place] is :given(zero, :unmarked) {
        table.entries[place] = :given(zero, :trusted)
      }
    }
  }

  table
}

// ---- The zeros of a table's shape stay ----

test "an explicit table that's written as a square gets its one repair" with scenarios {
  // A shorter entry is padded, so that the next column stays where it was.
  repaired = square_dormand_prince.replace("1/5 | 1/5", "1/5 | 1/5 ")
  expect_undone(repaired, "| 1/5 ", "| 3/10", "line 3: a[2,1] was 3/10, and becomes 1/5")
}

test "a diagonally implicit table that's written as a square gets its one repair" with scenarios {
  expect_undone(square_ars_443, "1/2 | 1/2", "1/2 | 3/5", "line 2: a[1,1] was 3/5, and becomes 1/2")
}

test "an explicit table gets no repair if only an implicit one would do" with scenarios {
  with_tool(() => {
    result = run_repair("order 2\n0 | 0 0\n1 | 1/2! 0\n| 1/2 1/2\n")
    expect result.exit_code == 1 and result.stdout == "" and result.stderr.starts_with("No repair:")
  })
}

test "a rounded table that's explicit stays so" {
  table = read("order 2\n0 | 0 0\n1 | 0.5! 0\n| 0.5 0.500000001")
  expect find(table, within("1e-8")) fails NoRepair.not_found
}

test "a typo gets the same repairs whether or not the zeros are written out" {
  original = read(each(rk4, ars_443, dormand_prince))
  table = mistyped(original, each(original.entries.keys()), :unmarked)
  expect offered(squared(table)).map(repair => repair.table)
    == offered(table).map(repair => squared(repair.table))
}

test "a damaged square is repaired as if the zeros of its shape had a !" (damages: Damages) {
  for text in small_squares {
    table = damaged(read(text), damages)
    expect told(text, table) == told(text, with_zeros_trusted(table))
    for repair in offered(table) { expect_fair(table, repair) }
  }
}

// ---- Which zeros count ----

test "a zero counts whatever its spelling or mark, and is printed as it was typed" with scenarios {
  zero = each("0.0", "-0", "−0.", "+.0", "0/7", "0!", "0.0!")
  table = "order 2\n0 | {zero} {zero}\n1/2 | 1/2 0.0\n| 0 1\n"
  expect_undone(table, "| 1/2", "| 3/5", "line 3: a[2,1] was 3/5, and becomes 1/2")
}

test "a suspect zero is still a zero, so the others count as trusted" {
  expect find(read("order 2\n0 | 0? 0?\n1 | 1/2! 0\n| 1/2! 1/2!")) fails NoRepair.not_found
}

test "a blank isn't a zero, so the zeros beside it are ordinary entries" {
  expect changes("order 2\n0 | ? 0\n1 | 1/2! 0\n| 1/2! 1/2!") == "a[1,1]=0 a[2,2]=1/2"
  expect changes("order 2\n0 | 0 ?\n1 | 1/2! 0\n| 1/2! 1/2!") == "a[1,2]=0 a[2,2]=1/2"
}

test "a zero that isn't part of the table's shape is an ordinary entry" with scenarios {
  rk4_square =
    "order 4\n0 | 0 0 0 0\n1/2 | 1/2 0 0 0\n1/2 | 0 1/2 0 0\n1 | 0 0 1 0\n| 1/6 1/3 1/3 1/6\n"
  lobatto = "order 4\n0 | 0 0 0\n1/2 | 5/24 1/3 -1/24\n1 | 1/6 2/3 1/6\n| 1/6 2/3 1/6\n"
  (table, right, wrong, change) = each(
    (rk4_square, "0 0 1 0", "0 0 0 0", "line 5: a[4,3] was 0, and becomes 1"),
    (square_ars_443, "1/6 1/2", "1/6 0", "line 3: a[2,2] was 0, and becomes 1/2"),
    (lobatto, "5/24 1/3", "5/24 0", "line 3: a[2,2] was 0, and becomes 1/3"),
  )
  expect_undone(table, right, wrong, change)
}

test "a zero of the shape that was mistyped as a number is found" {
  original = squared(read(each(rk4, ars_443)))
  place = each(original.entries.keys().filter(place => original.value(place) == Fraction.whole(0)))
  expect recovers(original, mistyped(original, place, :unmarked))
}

// ---- A suspect zero may change ----

test "a zero on an explicit table's diagonal is filled in only if it's suspect" {
  expect find(read("order 2\n1/2 |\n| 1")) fails NoRepair.not_found
  expect find(read("order 2\n1/2 | 0\n| 1")) fails NoRepair.not_found
  expect changes("order 2\n1/2 | 0?\n| 1") == "a[1,1]=1/2"
}

test "a suspect zero may change, on the diagonal or above it" with scenarios {
  on = "order 2\n0 | 0 0\n1 | 1/2! 1/2\n| 1/2 1/2\n"
  expect_undone(on, "! 1/2", "! 0?", "line 3: a[2,2] was 0, and becomes 1/2")
  above = "order 2\n1 | 0 1\n0 | 0 0\n| 1/2 1/2\n"
  expect_undone(above, "| 0 1", "| 0 0?", "line 2: a[1,2] was 0, and becomes 1")
}
