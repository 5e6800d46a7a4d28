// With --places, the new numbers are rounded after the repair is chosen, and then rechecked.
import server/scenarios { CommandResult }
import /src/audit
import /src/by_hand
import /src/main { run_repair, with_tool }
import /src/recipe { Recipe }
import /src/repair { NoRepair, Repair, find }
import /src/repair_report
import /src/source
import /src/tolerance { Tolerance }
import ./helpers/damage { Damages, blanked, damaged, mistyped }
import ./helpers/outcomes { expect_fair, is_close, kept_and_lost, offered, told, within }
import ./helpers/tables {
  ars_443, bare_ars_343, dormand_prince, kennedy_carpenter, read, rk4, rounded, suspect_rk4,
}

type Places = Int where 1 <= it <= 100

// What README.md says of --places, as someone would apply it by hand to a repair in fractions.
fn rounded_by_hand(table: Recipe, exact: Repair, places: Size) -> Recipe {
  var result = table
  for place in exact.changed {
    value = (exact.table.value(place) else panic("a repair has no blanks")).rounded(places)
    if table.value(place) != value { result.entries[place] = :given(value, :unmarked) }
  }

  result
}

fn words_of(text: Str) -> List<Text> {
  text.lines().flat_map(line => line.words().map(word => "{word}"))
}

fn is_plain_decimal(word: Str, places: Size) -> Bool {
  (whole, after_point) = word.trim_prefix("-").cut('.')
  if word == "-0" or whole.is_empty() or not whole.bytes.all(byte => byte.is_digit()) {
    return false
  }

  digits = after_point else return true
  1 <= digits.size <= places
    and digits.bytes.all(byte => byte.is_digit())
    and not digits.ends_with("0")
}

// Compares the printed words with the typed ones, and with the list of changes.
fn expect_told_as_printed(typed: Str, repair: Repair, tolerance: Tolerance?, places: Size) {
  input = source.parse(typed)
  printed = input.rewrite(repair.table, repair.rounded_to())
  (before, after) = (words_of(typed), words_of(printed))
  expect before.size == after.size

  var seen = List<Text>()
  for at, word in after {
    if word == before[at] { continue }
    expect is_plain_decimal(word, places)
    was: Str = if before[at] == "?" { "blank" } else { before[at].trim_suffix("?") }
    seen.push("{was}, and becomes {word}")
  }

  told = repair_report.describe_repair(input, repair, tolerance)
  expect told.lines()
      .filter_map(line => line.cut_text(" was ").1)
      .map(change => "{change}")
      .sorted()
    == seen.sorted()
}

// ---- How the numbers are rounded and written ----

test "a new number gets the places that were chosen, and is padded as ever" with scenarios {
  stdout = bare_ars_343.replace("0.2820667392", "0.282066739 ")
  stderr = """
    line 3: a[2,1] was 0.2826067392, and becomes 0.282066739
    Rechecked: order 3 is now met within 1e-8, but NOT confirmed.

    """
  with_tool(() => {
    expect run_repair(bare_ars_343.replace("0.28206", "0.28260"), "1e-8", places: 9)
      == CommandResult { exit_code: 3, stdout, stderr }
  })
}

test "a rounded table's blank weights get the places that were chosen" with scenarios {
  (places, blanks, filled) = each(
    (9, "1.208496649 ? 0.4358665215", "1.208496649 -0.644363171 0.4358665215"),
    (10, "? ? ?", "1.2084966483 -0.6443631697 0.4358665214"),
  )
  weights = "\n| 1.208496649 -0.644363171 0.4358665215"
  with_tool(() => {
    result = run_repair(bare_ars_343.replace(weights, "\n| {blanks}"), "1e-8", places: places)
    expect result.exit_code == 3 and result.stdout == bare_ars_343.replace(weights, "\n| {filled}")
    expect result.stderr.ends_with("met within 1e-8, but NOT confirmed.\n")
  })
}

test "an exact repair is written as a decimal, and the other fractions stay" with scenarios {
  (places, input, old_word, new_word, change) = each(
    (
      6,
      "order 4\n0 |\n0.5 | 0.5\n0.5 | 0 0.050\n1 | 0 0 1\n| 1/6! 1/3 1/3 1/6\n",
      "0.050",
      "0.5",
      "line 4: a[3,2] was 0.050, and becomes 0.5\n",
    ),
    (
      16,
      "order 3\n0 |\n0.5 | 0.5\n1 | -1 ?\n| 1/6 2/3 1/6\n",
      "?",
      "2",
      "line 4: a[3,2] was blank, and becomes 2\n",
    ),
  )
  with_tool(() => {
    result = run_repair(input, each(none, "1e-8"), places: places)
    expect result.exit_code == 0 and result.stdout == input.replace(old_word, new_word)
    expect result.stderr.starts_with("{change}Rechecked: every condition")
  })
}

test "more places may be chosen than the tolerance gives" with scenarios {
  with_tool(() => {
    result = run_repair(kennedy_carpenter, "1e-8", places: 24)
    expect result.stdout == kennedy_carpenter.replace("?", "0.401696975141162401168454")
    expect result.exit_code == 3 and result.stderr.starts_with("line 7: b2[4] was blank")
  })
}

test "a number is rounded once, with halves away from zero" with scenarios {
  // The last two would be halves at the tolerance's 18 places.
  (other, weight) = each(
    ("0.8765432105", "0.12345679"),
    ("1.1234567895", "-0.12345679"),
    ("1.0000000004", "0"),
    ("0.8765432105000000000000000000000000000000000000001", "0.123456789"),
    ("1.1234567894999999999999999", "-0.123456789"),
  )

  // With a wrong time as well, the table can't be exact.
  (order, time) = each((1, "0"), (2, "0.500000001"))
  input = "order {order}\n{time} | 0.5\n0.5 | 0.5\n| {other} ?\n"
  with_tool(() => {
    result = run_repair(input, "1e-8", places: 9)
    expect result.exit_code == 3 and result.stdout == input.replace("?", weight)
  })
}

test "choices give the old numbers as typed, and the new ones as decimals" with scenarios {
  stderr = """
    Each of these 2 repairs restores the order, and has been rechecked:
      line 4: a[3,1] was 0.25, and becomes -0.02
      line 4: a[3,2] was 0.52, and becomes 0.25
    To choose one, mark only its entry with ?.

    """
  with_tool(() => {
    expect run_repair("order 2\n0 |\n0.5 | 0.5\n0.5 | 0.25 0.52\n| 0 0.5 0.5\n", places: 4)
      == CommandResult { exit_code: 1, stderr }
  })
}

test "each new number is listed as it's printed, and every other word is as typed" (
  damages: Damages,
  places: Places,
) {
  set_time_limit(120s)
  for text in [rk4, ars_443, dormand_prince] {
    // An exponent gives the entries a spelling that the program never writes.
    typed = source.parse(text).rewrite(damaged(read(text), damages)).replace("/", "e0/")
    table = read(typed)
    for tolerance in [none, some(within("1e-8"))] {
      for repair in offered(table, tolerance, places) {
        expect_fair(table, repair, tolerance)
        expect_told_as_printed(typed, repair, tolerance, places)
      }
    }
  }
}

// ---- Entries that don't change ----

test "a suspect that's right isn't rounded" with scenarios {
  stderr = "The table already has order 4. Nothing changed.\n"
  with_tool(() => {
    expect run_repair(suspect_rk4, places: each(1, 3, 100))
      == CommandResult { stdout: suspect_rk4, stderr }
  })
}

// Either suspect could move a little, with the blank, to make this exact.
test "entries that round back stay as typed, and choices that then agree are one" with scenarios {
  input = "order 2\n1 | 1\n0.25 | 0.25\n0.25 | 0.25\n0.43 | 0.43\n| ? 0.30? 3e-1? 0.109\n"
  with_tool(() => {
    expect run_repair(input, "0.01").stderr.starts_with("Each of these 2 repairs")
    result = run_repair(input, "0.01", places: 1)
    expect result.exit_code == 3 and result.stdout == input.replace("| ?", "| 0.3")
    expect result.stderr.starts_with("line 6: b[1] was blank, and becomes 0.3\nRechecked: ")
  })
}

// ---- The repair is chosen before rounding ----

test "a rounded table's repair is the same one, whatever the places" {
  text = each(rk4, dormand_prince)
  original = rounded(text)
  table =
    blanked(mistyped(original, each(original.marked(:unmarked)), :unmarked), [:b(0, 0), :c(1)])
  usual = offered(table, within("1e-8"))
  places = each(12, 100)
  (kept, lost) = kept_and_lost(table, within("1e-8"), places)
  expect lost.is_empty() and kept.size == usual.size
  for at, repair in kept {
    expect is_close(repair.table, usual[at].table)
      and repair.doubts.keys() == usual[at].doubts.keys()
    expect_told_as_printed(source.parse(text).rewrite(table, 10), repair, within("1e-8"), places)
  }
}

test "too few places never put the blame on another entry" {
  // With the blank as 0.3, a change of b[2] to 0.7 would be exact.
  expect find(read("order 1\n0 |\n1 | 1\n| ? 2/3"), none, 1) fails NoRepair.too_few_places(rounding)
    and rounding.kept.is_empty()
    and rounding.lost.map(repair => repair.changed) == [[:b(0, 0)]]
}

test "rounding doesn't choose which entry was the mistake" with scenarios {
  stderr = """
    This repair restores the order, and has been rechecked:
      line 4: b[2] was 1/3, and becomes 0.5
    A repair of b[1] was found, but rounding it to 1 place loses the order.
    Try a tolerance, or leave out --places.
    To choose one, mark only its entry with ?.

    """
  with_tool(() => {
    expect run_repair("order 1\n0 |\n1 | 1\n| 1/2 1/3", places: 1)
      == CommandResult { exit_code: 1, stderr }
  })
}

// ---- The rounded table is rechecked ----

test "an exact repair is only met once it's rounded" with scenarios {
  stderr = """
    line 6: b[2] was 1/8, and becomes 0.3333333333
    Rechecked: order 4 is now met within 1e-8, but NOT confirmed.

    """
  stdout = suspect_rk4.replace("1/3?", "0.3333333333")
  with_tool(() => {
    expect run_repair(suspect_rk4.replace("1/3?", "1/8?"), "1e-8", places: 10)
      == CommandResult { exit_code: 3, stdout, stderr }
  })
}

test "a repair that rounding spoils isn't printed" with scenarios {
  (tolerance, advice) =
    each((none, "a tolerance"), (some("1e-8"), "more places or a looser tolerance"))
  stderr = """
    No repair can be offered.
    A repair of b[2] was found, but rounding it to 4 places loses the order.
    Try {advice}, or leave out --places.

    """
  with_tool(() => {
    input = suspect_rk4.replace("1/3?", each("?", "1/8?", "1/8", "0.3333"))
    expect run_repair(input, tolerance, places: 4) == CommandResult { exit_code: 1, stderr }
  })
}

test "a repair that rounding spoils keeps its warning" with scenarios {
  with_tool(() => {
    result = run_repair("order 3\n0 |\n1/2 | 1/2\n2 | -1 ?\n| ? ? ?", places: 9)
    expect result.exit_code == 1 and result.stdout == ""
    expect result.stderr.contains("no linear condition settles these entries: c[3]\n")
  })
}

test "with no tolerance, a repair is kept just if its rounded numbers are exact" (
  damages: Damages,
  places: Places,
) {
  for text in [rk4, ars_443, dormand_prince] {
    table = damaged(read(text), damages)
    by_hand = offered(table).map(exact => rounded_by_hand(table, exact, places))
    (kept, lost) = kept_and_lost(table, none, places)
    expect kept.map(repair => repair.table)
      == by_hand.filter(found => audit.audit(found)?.is_confirmed == true)
    expect kept.size + lost.size == by_hand.size
  }
}
