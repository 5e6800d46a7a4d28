// Which repair a rounded table gets within a tolerance, and its values.
import server/scenarios { CommandResult, run_command }
import /src/fraction { Fraction }
import /src/main { run_repair, with_tool }
import /src/recipe { Place }
import /src/repair { NoRepair, find }
import ./helpers/damage { blanked, mistyped, with_mark }
import ./helpers/outcomes { is_close, within }
import ./helpers/tables {
  ars_443, bare_ars_343, collocation, dormand_prince, kennedy_carpenter, read, rk4, rounded,
}

type Picks = List<u8> where it.size <= 8

fn expect_recovered_if_exact_is(text: Str, blanks: [Place]) {
  exact = find(blanked(read(text), blanks)) catch _ { return }
  if not exact.doubts.is_empty() { return }
  repair = find(blanked(rounded(text), blanks), within("1e-8"))
  expect repair.changed == exact.changed and repair.doubts.is_empty()
  expect is_close(repair.table, exact.table)
}

// ---- As few entries change as will do ----

test "a table that already meets its order is printed unchanged" with scenarios {
  input = each(bare_ars_343, bare_ars_343.replace("5215", "5215?"))
  stderr = "Order 3 is already met within 1e-8, but NOT confirmed. Nothing changed.\n"
  with_tool(() => {
    expect run_repair(input, "1e-8") == CommandResult { exit_code: 3, stdout: input, stderr }
    expect run_repair(rk4, "1e-8") == run_command("repair rk4")
  })
}

test "a suspect that's close enough stays, though changing it would be exact" {
  table = read("order 2\n0 |\n1 | 1\n| 0.500000001? ?")
  expect find(table, within("1e-8")).changed == [:b(0, 1)]
  expect find(table, within("1e-10")).changed == [:b(0, 1), :b(0, 0)]
}

test "of five rounded suspects, only the wrong one changes" with scenarios {
  input = """
    order 4
    0 |
    0.39175222700392 | 0.39175222700392
    0.58607968896779 | 0.21766909633821 0.36841059262959
    0.47454236302687 | 0.08269208670950 0.13995850206999 0.25189177424738
    0.93501063100924 | 0.06796628370320 0.11503469844438 0.20703489864929 0.54497475021237
    | 0.14681187618661? 0.24848290924556? 0.10425883036650? 0.27443890091960? 0.22600784319395?

    """
  stdout = input.replace("0.22600784319395?", "0.22600748328173")
  stderr = """
    line 7: b[5] was 0.22600784319395, and becomes 0.22600748328173
    Rechecked: order 4 is now met within 1e-9, but NOT confirmed.

    """
  with_tool(() => {
    expect run_repair(input, "1e-9") == CommandResult { exit_code: 3, stdout, stderr }
  })
}

test "rounded suspects that are right keep their digits, beside two that are wrong" {
  original = rounded(dormand_prince)
  var table = copy original
  for stage in 0..7 { table = with_mark(table, :b(0, stage), :suspect) }

  (other, mark) = each((Place.b(0, 4), recipe.Mark.suspect), (Place.c(4), recipe.Mark.unmarked))
  repair = find(mistyped(mistyped(table, :b(0, 2), :suspect), other, mark), within("1e-8"))
  expect repair.changed == [:b(0, 2), other] and is_close(repair.table, original)
}

test "rounded suspects that can't be solved for aren't ruled out" {
  table = rounded("order 3\n0 |\n1/3? | 1/3?\n2/3 | 0.2? 41/30?\n| 1/4 0 3/4")
  expect find(table, within("1e-8")) fails NoRepair.nonlinear(_)
}

// ---- An entry that changes alone ----

test "a typo in a rounded table gets the value that makes its row's sum exact" with scenarios {
  stdout = bare_ars_343.replace("0.2820667392", "0.2820667393")
  stderr = """
    line 3: a[2,1] was 0.2826067392, and becomes 0.2820667393
    Rechecked: order 3 is now met within 1e-8, but NOT confirmed.

    """
  with_tool(() => {
    expect run_repair(bare_ars_343.replace("0.28206", "0.28260"), "1e-8")
      == CommandResult { exit_code: 3, stdout, stderr }
  })
}

test "one wrong entry of a rounded table is found, unless it's trusted" {
  original = rounded(each(rk4, dormand_prince))
  place = each(original.entries.keys())
  repair = find(mistyped(original, place, :unmarked), within("1e-8"))
  expect repair.changed == [place] and repair.doubts.is_empty() and is_close(repair.table, original)
  expect find(mistyped(original, place, :trusted), within("1e-8")) fails NoRepair.not_found
}

// ---- Several entries are fitted together ----

test "conditions that disagree only by rounding don't prevent a repair" with scenarios {
  input = bare_ars_343.replace("\n| 1.208496649 -0.644363171 0.4358665215", "\n| ? ? ?")
  with_tool(() => {
    result = run_repair(input, "1e-8")
    expect result.exit_code == 3
      and result.stderr.ends_with("met within 1e-8, but NOT confirmed.\n")
    expect result.stdout.lines()[4].words().map(word => word.first_bytes(9)).join(" ")
      == "| 1.2084966 -0.644363 0.4358665"
    expect run_command("check - --tolerance 1e-8", input: result.stdout).exit_code == 3
  })
}

test "rounding a table doesn't keep its blanks from being recovered" (picks: Picks) {
  for text in [ars_443, dormand_prince] {
    entries = read(text).entries.keys()
    expect_recovered_if_exact_is(text, picks.map(pick => entries[Int(pick) % entries.size]))
  }
}

test "rounding a table doesn't keep a whole row from being recovered" {
  (text, stage) = (each(ars_443, dormand_prince, collocation), each(0..7))
  row = read(text).entries.keys().filter(place => place is :a(at, _) | :b(at, _) and at == stage)
  expect_recovered_if_exact_is(text, row.filter(place => place is :a(_, _)))
  expect_recovered_if_exact_is(text, row.filter(place => place is :b(_, _)))
}

test "the rounding is shared out if no condition can take it all" {
  // Weights that sum to 1 leave an error of 1.2e-8 at order 2.
  table = read("order 2\n0.500000012! | 0.500000012!\n0.500000012! | 0.500000012!\n| ? ?")
  expect find(table, within("1e-8")).doubts.keys() == [:b(0, 1)]
  expect find(table, within("7e-9")) fails NoRepair.not_found
}

test "a small coefficient isn't taken for rounding if the orders need it" {
  repair = find(read("order 2\n0! |\n1e-6! | 1.0001e-6!\n| ? ?"), within("1e-8"))
  expect repair.changed == [:b(0, 0), :b(0, 1)] and repair.doubts.is_empty()
}

// ---- How the values are written ----

test "an exact repair is written as a fraction and exits with 0, whatever the tolerance"
    with scenarios {
  input = "order 4\n0 |\n0.5d0 | 0.5d0\n0.5d0 | 0 0.5d0\n1 | 0 0 1\n| 1/6! 1/8 1/3 1/6\n"
  with_tool(() => {
    result = run_repair(input, "1e-8")
    expect result.exit_code == 0 and result.stdout == input.replace("1/8", "1/3")
    expect result == run_repair(input)
  })
}

test "a value that isn't exact is rounded ten places past the tolerance" with scenarios {
  with_tool(() => {
    result = run_repair(kennedy_carpenter, "1e-20")
    expect result.stdout == kennedy_carpenter.replace("?", "0.401696975141162401168454332842")
    expect result.exit_code == 3 and result.stderr.starts_with("line 7: b2[4] was blank")
  })
}

test "a value that would do until it's rounded isn't offered" {
  // The weight 2/3 is just the tolerance off at order 2, and it's rounded up.
  table = read("order 2\n0! |\n0.765! | 0.765!\n| 1/3! ?")
  expect find(table, within("0.01")) fails NoRepair.not_found
  expect find(table, within("0.0101")).table.value(:b(0, 1)) == Fraction.parse("0.666666666667")
}

test "a fit's own rounding doesn't show in the last digit" {
  table = read("order 3\n0 |\n? | 1/3\n? | 1? 2/3\n| 1/4? ? 25/28")
  repaired = find(table, within("1e-12")).table
  expect repaired.value(:b(0, 1)) == Fraction.whole(0)
  expect repaired.value(:b(0, 2)) == Fraction.parse("0.75")
}
