// Whether the search finds the repair. src/tests/ has the other rules of repair, a file for each.
import ./tests/helpers/damage { Marking, mistyped, with_markings }
import ./tests/helpers/outcomes { changes, recovers, within }
import ./tests/helpers/tables { ars_443, dormand_prince, fehlberg, read, rk4, small_methods }

// An unmarked entry may only change once the blank and suspect ones are known not to do.
fn marks_could_explain(table: Recipe) -> Bool {
  Search { table }.attempt(table.blanks() + table.marked(:suspect)) is not :dead_end(_)
}

// ---- Blanks ----

test "any one entry of a published table is recovered" {
  original = read(each(rk4, dormand_prince, fehlberg, ars_443))
  for place in original.entries.keys() {
    var table = copy original
    table.entries[place] = :blank
    expect find(table) == Repair { table: original, changed: [place] }
  }
}

test "any two entries of the classical method are recovered" {
  original = read(rk4)
  var table = copy original
  table.entries[each(original.entries.keys())] = :blank
  table.entries[each(original.entries.keys())] = :blank
  expect find(table).table == original
}

test "a whole row of Dormand and Prince's table is recovered" {
  original = read(dormand_prince)
  var table = copy original
  stage = each(1..6)
  for column in 0..stage { table.entries[:a(stage, column)] = :blank }
  expect find(table).table == original
}

// The published values are a solution, so it would be a lie to say that there's none, or that a
// different one is forced.
test "blanks in a correct table are never called impossible" (is_implicit: Bool, picks: List<u8>) {
  original = read(if is_implicit { ars_443 } else { dormand_prince })
  entries = original.entries.keys()
  var table = copy original
  for pick in picks { table.entries[entries[Int(pick) % entries.size]] = :blank }
  repair = find(table) catch reason {
    expect reason is :nonlinear(_)
    return
  }

  expect repair.table == original or not repair.doubts.is_empty()
}

// ---- Suspects ----

test "a suspect entry changes only if it's wrong" {
  expect changes(
    dormand_prince.replace("64448/6561", "64484/6561?").replace("-212/729", "-212/729?")
  ) == "a[5,3]=64448/6561"
  expect changes(rk4.replace("1/6", "1/6?")) == ""
}

test "order 1 doesn't depend on the times, so a suspect time stays" {
  expect changes("order 1\n0 | 0 ?\n1? | 0 0\n| 1? ?") == "a[1,2]=0 b[2]=0"
}

test "where there's a choice, a suspect entry keeps its value and a blank gives way" {
  expect changes("order 1\n0 |\n1 | 1\n| 1/4? ?") == "b[2]=3/4"
  expect changes("order 1\n0 |\n1 | 1\n| ? 1/4?") == "b[1]=3/4"
}

test "if everything is suspect, the one wrong entry is still found" {
  original = read(rk4)
  var table = mistyped(original, :a(2, 1), :suspect)
  for _, edit entry in table.entries {
    if entry is :given(value, _) { entry = :given(value, :suspect) }
  }

  repair = find(table)
  expect repair.changed == [:a(2, 1)] and repair.table.method(0) == original.method(0)
}

// ---- One typo among the unmarked entries ----

test "one mistyped entry is found with no marks at all" {
  original = read(each(rk4, dormand_prince))
  place = each(original.entries.keys())
  expect find(mistyped(original, place, :unmarked)) == Repair { table: original, changed: [place] }
}

test "a mistyped entry is found beside a blank" {
  expect changes(dormand_prince.replace("49/176", "?").replace("32/9", "23/9"))
    == "a[6,4]=49/176 a[4,3]=32/9"
}

test "a typo is found among suspects that are right" {
  expect changes("order 4\n0 |\n1/2 | 1/2\n1/2 | 0 1/2\n1? | 0 0 1?\n| 1/6 1/3 1/3? 7/6")
    == "b[4]=1/6"
}

test "suspecting entries that are right doesn't hide a typo" (markings: [Marking; 9]) {
  without_suspects =
    markings.map(marking => if marking is :suspect { Marking.unmarked } else { marking })
  for text in small_methods {
    original = read(text)
    table = with_markings(original, markings)
    for typo in table.marked(:unmarked) {
      typed = mistyped(table, typo, :unmarked)
      if recovers(original, mistyped(with_markings(original, without_suspects), typo, :unmarked)) {
        expect recovers(original, typed) or marks_could_explain(typed)
      }
    }
  }
}

// ---- No repair ----

test "there has to be an order to restore, which the stages could reach" {
  expect find(read("0 |\n| ?")) fails NoRepair.no_order_claimed
  expect find(read("order 45\n? | ? ?\n? | ? ?\n| ? ?")) fails NoRepair.too_few_stages
  expect changes("order 2\n? | ?\n| ?") == "c[1]=1/2 a[1,1]=1/2 b[1]=1"
}

test "only a very loose tolerance gets past twice the number of stages" {
  midpoint = read("order 3\n1/2 | 1/2\n| ?")
  expect find(midpoint, within("0.1")).changed == [:b(0, 0)]
  expect find(midpoint, within("0.01")) fails NoRepair.too_few_stages
}

test "values that meet the first conditions but not the rest are refused" {
  expect find(read("order 3\n0! |\n1! | 1!\n| ? ?")) fails NoRepair.not_found
}

test "entries that only appear in products aren't guessed at" {
  expect find(read("order 2\n0 |\n? | ?\n| ? ?")) fails NoRepair.nonlinear(_)
}

test "an attempt that fails says whether there are no values, none was found or the guess is right" {
  table = read("order 2\n0 |\n1 | 1\n| 1/2 1/3")
  tolerance = each(none, some(within("1e-8")))
  reason: DeadEnd = if tolerance is none { :no_values } else { :none_found }
  expect Search { table, tolerance }.attempt([], Guess { entry: :b(0, 0), size: :plain })
    == :dead_end(reason)

  search = Search { table: read("order 2\n0 |\n1 | 1\n| 1/2 ?"), tolerance }
  guess = Guess { entry: :b(0, 0), size: each(MistakeSize.plain, MistakeSize.slight) }
  expect search.attempt([:b(0, 1)], guess) == :dead_end(:guess_is_right)
}
