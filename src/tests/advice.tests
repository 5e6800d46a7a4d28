// What a refusal says, and when other options are suggested.
import server/scenarios { CommandResult, run_command }
import /src/fraction { Fraction }
import /src/main { run_repair, with_tool }
import ./helpers/damage { Damages, damaged, mistyped }
import ./helpers/outcomes { kept_and_lost, offered, told, within }
import ./helpers/tables {
  ars_443, read, rk4, rounded, rounded_dormand_prince, small_methods, suspect_rk4,
}

type Steps = Int where -120 <= it <= 120
type FewPlaces = Int where 1 <= it <= 3

// ---- Refusals ----

test "no table is printed if there's no repair" with scenarios {
  (input, exit_code, message) = each(
    ("0 |\n| ?", 2, "No order to restore."),
    ("order 3\n0 |\n| ?", 1, "more than twice its number of stages"),
    ("order 2\n0 |\n| 1", 1, "can't be restored by changing one entry"),
    ("order 2\n0! |\n| ?", 1, "no values for the blank and suspect entries"),
    ("order 2\n0 |\n? | ?\n| ? ?", 1, "no linear condition settles these entries: c[2], b[2]\n"),
  )
  with_tool(() => {
    result = run_repair(input)
    expect result.exit_code == exit_code and result.stdout == "" and result.stderr.contains(message)
  })
}

test "a refusal over marks that can't be solved for says what to do" with scenarios {
  stderr = """
    No repair was found, since no linear condition settles these entries: c[2], c[3], b[1], b[3]
    Fill in some of them, or remove their marks, and try again.
    Or mark one of these with ?, since changing it gives a repair: a[3,1]

    """
  with_tool(() => {
    expect run_repair("order 3\n0 |\n1/2? | ?\n1? | -1.1 2?\n| 1/6? ? 1/6?\n")
      == CommandResult { exit_code: 1, stderr }
  })
}

test "a repair that's missed within a tolerance isn't said not to exist" with scenarios {
  (tolerance, repaired, right, wrong) = each(
    ("1e-12", rounded_dormand_prince, "-10.757575757576", "-10.757575577576"),
    ("1e-3", "order 2\n0 |\n3e12! | 3000000000000.0001!\n| 1 1.667e-13", "1 1.667e-13", "? ?"),
  )
  with_tool(() => {
    expect run_command("check - --tolerance {tolerance}", input: repaired).exit_code == 3
    result = run_repair(repaired.replace(right, wrong), tolerance)
    expect result.exit_code == 1 and result.stdout == ""
    expect result.stderr.starts_with("No repair was found")
    expect result.stderr.contains("looser tolerance")
  })
}

// Only a few values are tried for each entry, so finding nothing never shows that there's nothing.
test "a search within a tolerance says only that it found no repair" (damages: Damages) {
  for text in small_methods {
    table = damaged(rounded(text), damages)
    tolerance = within("1e-10")
    if not offered(table, tolerance).is_empty() { continue }
    message = told(text, table, tolerance)
    expect message.starts_with("No repair was found") and message.contains("looser tolerance")
    expect not message.contains("can't") and not message.lower_ascii().contains("no values")
  }
}

// ---- A looser tolerance, for what may be only rounding ----

test "a repair that may be only rounding is printed, and says so" with scenarios {
  stdout = "order 2\n0 |\n1! | 1!\n| 1/2       0.5\n"
  stderr = """
    line 4: b[1] was 0.5000003, and becomes 1/2
    Rechecked: every condition up to order 2 now holds.
    An unmarked entry moves so little that this may be only rounding. Try a looser tolerance.

    """
  with_tool(() => {
    expect run_repair("order 2\n0 |\n1! | 1!\n| 0.5000003 0.5\n", "1e-8")
      == CommandResult { stdout, stderr }
  })
}

test "choices that may be only rounding say so, once" with scenarios {
  input = rounded_dormand_prince.replace("-10.757575757576", "?")
  with_tool(() => {
    result = run_repair(input, "1e-12")
    expect result.exit_code == 1 and result.stdout == ""
    expect result.stderr.count("may be only rounding") == 1
    expect result.stderr.count("looser tolerance") == 1
    expect run_repair(input, "1e-11").stderr.count("becomes") == 1
  })
}

test "rounding is suspected just if an unmarked entry moves by 100 T or less" (
  pick: u8,
  drawn: Steps,
  is_suspect: Bool,
) {
  tolerance = within("1e-8")
  for text in [rk4, ars_443] {
    original = read(text)
    place = original.entries.keys()[Int(pick) % original.entries.size]
    for steps in [drawn, -100, 101] {
      amount = tolerance.bound.mul(Fraction.whole(steps))
      table = mistyped(original, place, if is_suspect { :suspect } else { :unmarked }, amount)
      if steps.abs() == 1 { continue }  // That may still meet the order.
      (some(right), some(typed)) = (original.value(place), table.value(place)) else panic("filled")
      for places in [none, some(1), some(20)] {
        // One place either loses the repair, or leaves its number as it is.
        written = if places == 20 { right.rounded(20) } else { right }
        is_small = written.sub(typed).is_within(tolerance.bound.mul(Fraction.whole(100)))
        wanted = Int(not is_suspect and steps != 0 and is_small)
        expect told(text, table, tolerance, places).count("may be only rounding") == wanted
      }

      expect not told(text, table).contains("rounding")
    }
  }
}

// ---- More places ----

test "more places are suggested if they'd write the repair exactly" with scenarios {
  stderr = """
    No repair can be offered.
    A repair of b[1], b[2] was found, but rounding it to 2 places loses the order.
    Try more places or a tolerance, or leave out --places.

    """
  with_tool(() => {
    expect run_repair("order 2\n0 |\n4 | 4\n| ? ?\n", places: 2)
      == CommandResult { exit_code: 1, stderr }
  })
}

test "more places aren't suggested when 100 is the most" with scenarios {
  with_tool(() => {
    (tolerance, advice) = each((none, "a tolerance"), (some("1e-200"), "a looser tolerance"))
    result = run_repair(suspect_rk4.replace("1/3?", "?"), tolerance, places: 100)
    expect result.exit_code == 1 and result.stdout == ""
    expect result.stderr.ends_with("\nTry {advice}, or leave out --places.\n")
  })
}

test "with no tolerance, more places are suggested just if they'd save a repair" (
  damages: Damages,
  places: FewPlaces,
) {
  for text in [rk4, ars_443, "order 1\n0 |\n1 | 1\n| 1/16 15/16"] {
    table = damaged(read(text), damages)
    would_help = kept_and_lost(table, none, 100).1.size < kept_and_lost(table, none, places).1.size
    expect told(text, table, none, places).contains("more places") == would_help
    expect not told(text, table, none, 100).contains("more places")
  }
}
