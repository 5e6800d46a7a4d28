// A repair warns of the entries that the conditions don't settle.
import server/scenarios { CommandResult }
import /src/main { run_repair, with_tool }
import /src/recipe { Place }
import /src/repair { find }
import ./helpers/damage { blanked }
import ./helpers/outcomes { is_close, offered, within }
import ./helpers/tables { ars_343, ars_443, collocation, fehlberg, read, rk4, rounded }

// The last weight is 0, so the last row can be almost anything.
const bogacki_shampine = "order 3\n0 |\n1/2 | 1/2\n3/4 | 0 3/4\n1 | 2/9 1/3 4/9\n| 2/9 1/3 4/9 0"

// The published values meet the orders too, so a repair that's far from them isn't the only one.
fn expect_published_or_warned(text: Str, blanks: [Place]) {
  original = rounded(text, 8)
  table = blanked(copy original, blanks)
  repair = find(table, within("1e-7")) catch _ { return }
  if not repair.doubts.is_empty() { return }
  expect is_close(repair.table, original)
  expect offered(blanked(read(text), blanks)).all(exact => exact.doubts.is_empty())
}

// ---- Entries that weren't solved for ----

test "a repair that isn't forced says so" with scenarios {
  with_tool(() => {
    result = run_repair("order 1\n0 |\n1 | 1\n| ? ?\n")
    expect result.exit_code == 0 and result.stdout == "order 1\n0 |\n1 | 1\n| 1 0\n"
    expect result.stderr.contains("Other repairs may exist") and result.stderr.ends_with(": b[2]\n")
  })
}

test "a blank that nothing settles becomes 0, and is named" with scenarios {
  input = "order 2\n0 |\n1 | 1\n1 | 1/2 1/2\n| ? ? ?\n"
  with_tool(() => {
    result = run_repair(input)
    expect result.exit_code == 0 and result.stdout == input.replace("? ? ?", "1/2 1/2 0")
    expect result.stderr.ends_with(
      "\nNot solved for, but kept as written or set to 0 if blank: b[3]\n"
    )
  })
}

// Changing both weights would do too.
test "a list of choices says so if it may not be complete" with scenarios {
  stderr = """
    Each of these 2 repairs restores the order, and has been rechecked:
      line 4: b[1] was 1/2, and becomes 2/3
      line 4: b[2] was 1/3, and becomes 1/2
    Other repairs may exist, since no linear condition settles these entries: b[2], b[1]
    To choose one, mark only its entry with ?.

    """
  with_tool(() => {
    expect run_repair("order 1\n0 |\n1 | 1\n| 1/2? 1/3?") == CommandResult { exit_code: 1, stderr }
  })
}

// ---- Entries that a tolerance leaves loose ----

test "loose entries get their values, and are named" with scenarios {
  input = "order 2\n0! |\n8e-6! | 8e-6!\n| ? ?\n"
  with_tool(() => {
    result = run_repair(input, "1e-6")
    expect result.exit_code == 0 and result.stdout == input.replace("? ?", "-62499 62500")
    expect result.stderr.ends_with(
      "\nSolved for, but not settled within the tolerance: b[1], b[2]\n"
    )
  })
}

test "a loose blank that's written as 0 is named with those that weren't solved for"
    with scenarios {
  headings = """
    Other repairs may exist, so this may not be the published table.
    Not solved for, but kept as written or set to 0 if blank: b[2]
    Solved for, but not settled within the tolerance: b[1]

    """
  solved_as_zero = "order 2\n0.5! | 0.5!\n0.52! | 0.52!\n| ? ?\n"
  rounded_to_zero = solved_as_zero.replace("0.5!", "0.4998!")
  with_tool(() => {
    expect run_repair(solved_as_zero, "0.01").stderr.ends_with(headings)
    expect run_repair(rounded_to_zero, "0.01", places: 1).stderr.ends_with(headings)
    expect run_repair(rounded_to_zero, "0.01").stderr.ends_with("the tolerance: b[1], b[2]\n")
  })
}

test "an entry isn't settled if it could move by a tenth within the tolerance" {
  // The weights can trade 0.1 for an error of 0.1 times the second time.
  (time, is_loose) = each(("9e-6", true), ("11e-6", false))
  table = read("order 2\n0! |\n{time}! | {time}!\n| ? ?")
  expect find(table, within("1e-6")).doubts.is_empty() != is_loose
}

test "weights that the conditions do settle get no warning" {
  text = each(ars_343, rk4, collocation)
  table = rounded(text)
  blanks = table.entries.keys().filter(place => place is :b(_, _))
  expect find(blanked(table, blanks), within(each("1e-8", "1e-5"))).doubts.is_empty()
}

// ---- Rounding doesn't hide the warning ----

test "rounding doesn't hide that Fehlberg's first weights aren't settled" {
  table = blanked(rounded(fehlberg, 8), List.filled_by(13, stage => Place.b(0, stage)))
  expect find(table, within(each("1e-6", "1e-7", "3e-8"))).doubts.has(:b(0, 11))
}

test "rounding doesn't hide that a table's blanks aren't settled" with scenarios {
  input = "order 3\n0 |\n0.5 | 0.5\n0.75 | 0 0.75\n1 | ? 0.33333333 ?\n| ? ? 0.44444444 ?\n"
  with_tool(() => {
    printed = run_repair(input, "1e-7")
    refused = run_repair(input, "1e-7", places: 2)
    expect printed.exit_code == 0 and refused.exit_code == 1 and refused.stdout == ""
    expect printed.stderr.ends_with("not settled within the tolerance: a[4,1], a[4,3]\n")
    for result in [printed, refused] {
      expect result.stderr.cut_text("Other repairs may exist").1?.contains("a[4,3]") == true
    }
  })
}

test "a rounded table's blanks get their published values, or a warning" (are_blank: [Bool; 18]) {
  for text in [bogacki_shampine, ars_443] {
    entries = read(text).entries.keys()
    blanks =
      List.filled_by(entries.size, at => at).filter(at => are_blank[at]).map(at => entries[at])
    expect_published_or_warned(text, blanks)
  }
}

test "any blanks in the last row and the weights get their published values, or a warning" {
  entries = read(bogacki_shampine).entries.keys()[7..]
  expect_published_or_warned(bogacki_shampine, entries.filter(_ => each(false, true)))
}
