import ./tests/helpers/damage { Marking, blanked, mistyped, with_mark, with_markings }
import ./tests/helpers/outcomes {
  changes, changes_to, differences, is_close, offered, recovers, told, within,
}
import ./tests/helpers/tables {
  ars_343, ars_443, collocation, dormand_prince, fehlberg, read, rk4, rounded, small_methods,
}

test "any one entry of a published table is recovered" {
  original = read(each(rk4, dormand_prince, fehlberg, ars_443))
  for place in original.entries.keys() {
    var table = copy original
    table.entries[place] = :blank
    expect find(table) == Repair { table: original, changed: [place] }
  }
}

test "any two entries of the classical method are recovered" {
  original = read(rk4)
  var table = copy original
  table.entries[each(original.entries.keys())] = :blank
  table.entries[each(original.entries.keys())] = :blank
  expect find(table).table == original
}

test "a whole row of Dormand and Prince's table is recovered" {
  original = read(dormand_prince)
  var table = copy original
  stage = each(1..6)
  for column in 0..stage { table.entries[:a(stage, column)] = :blank }
  expect find(table).table == original
}

test "a suspect entry changes only if it's wrong" {
  expect changes(
    dormand_prince.replace("64448/6561", "64484/6561?").replace("-212/729", "-212/729?")
  ) == "a[5,3]=64448/6561"
  expect changes(rk4.replace("1/6", "1/6?")) == ""
}

test "order 1 doesn't depend on the times, so a suspect time stays" {
  expect changes("order 1\n0 | 0 ?\n1? | 0 0\n| 1? ?") == "a[1,2]=0 b[2]=0"
}

test "where there's a choice, a suspect entry keeps its value and a blank gives way" {
  expect changes("order 1\n0 |\n1 | 1\n| 1/4? ?") == "b[2]=3/4"
  expect changes("order 1\n0 |\n1 | 1\n| ? 1/4?") == "b[1]=3/4"
}

test "values that meet the first conditions but not the rest are refused" {
  expect find(read("order 3\n0! |\n1! | 1!\n| ? ?")) fails NoRepair.not_found
}

test "entries that only appear in products aren't guessed at" {
  expect find(read("order 2\n0 |\n? | ?\n| ? ?")) fails NoRepair.nonlinear(_)
}

test "there has to be an order to restore, which the stages could reach" {
  expect find(read("0 |\n| ?")) fails NoRepair.no_order_claimed
  expect find(read("order 45\n? | ? ?\n? | ? ?\n| ? ?")) fails NoRepair.too_few_stages
  expect changes("order 2\n? | ?\n| ?") == "c[1]=1/2 a[1,1]=1/2 b[1]=1"
}

test "one mistyped entry is found with no marks at all" {
  original = read(each(rk4, dormand_prince))
  place = each(original.entries.keys())
  expect find(mistyped(original, place, :unmarked)) == Repair { table: original, changed: [place] }
}

// Stages 1 and 3 of this table have the same time, so order 3 can't tell their columns apart.
test "where two entries can make up for each other, both repairs are offered" {
  original = read(ars_443)
  place = each(original.entries.keys())
  pair = [Place.a(2, 0), :a(2, 2)]
  other_pair = [Place.a(3, 0), :a(3, 2)]
  twins = if pair.has(place) { pair } else { other_pair }
  if not twins.has(place) {
    expect find(mistyped(original, place, :unmarked)).table == original
    expect find(mistyped(original, place, :trusted)) fails NoRepair.not_found
    return
  }

  expect find(mistyped(original, place, :unmarked)) fails NoRepair.ambiguous(repairs)
    and repairs.flat_map(repair => repair.changed) == twins
    and repairs.any(repair => repair.table == original)
  expect find(mistyped(original, place, :trusted)).changed == twins.filter(twin => twin != place)
}

test "a mistyped entry is found beside a blank" {
  expect changes(dormand_prince.replace("49/176", "?").replace("32/9", "23/9"))
    == "a[6,4]=49/176 a[4,3]=32/9"
}

test "if everything is suspect, the one wrong entry is still found" {
  original = read(rk4)
  var table = mistyped(original, :a(2, 1), :suspect)
  for _, edit entry in table.entries {
    if entry is :given(value, _) { entry = :given(value, :suspect) }
  }

  repair = find(table)
  expect repair.changed == [:a(2, 1)] and repair.table.method(0) == original.method(0)
}

// The published values are a solution, so it would be a lie to say that there's none, or that a
// different one is forced.
test "blanks in a correct table are never called impossible" (is_implicit: Bool, picks: List<u8>) {
  original = read(if is_implicit { ars_443 } else { dormand_prince })
  entries = original.entries.keys()
  var table = copy original
  for pick in picks { table.entries[entries[Int(pick) % entries.size]] = :blank }
  repair = find(table) catch reason {
    expect reason is :nonlinear(_)
    return
  }

  expect repair.table == original or not repair.doubts.is_empty()
}

// Correcting the typo is a repair, so it would be a lie to say that there's none, or to blame
// other entries as if that one had been ruled out.
fn expect_never_ruled_out(table: Recipe, tolerance: Tolerance? = none) {
  for typo in table.marked(:unmarked) {
    typed = mistyped(table, typo, :unmarked)
    repairs = offered(typed, tolerance)
    if repairs.any(repair => changes_to(:unmarked, typed, repair) > 0) {
      expect repairs.any(repair => repair.changed.has(typo) or repair.doubts.has(typo))
    }

    _ = find(typed, tolerance) catch reason { expect reason is not :not_found }
  }
}

test "the entry that was really mistyped is never ruled out" (markings: [Marking; 9]) {
  for text in small_methods { expect_never_ruled_out(with_markings(read(text), markings)) }
}

test "a typo is found among suspects that are right" {
  expect changes("order 4\n0 |\n1/2 | 1/2\n1/2 | 0 1/2\n1? | 0 0 1?\n| 1/6 1/3 1/3? 7/6")
    == "b[4]=1/6"
}

test "a typo among suspects that are right is offered beside a repair that changes them all" {
  table = read("order 3\n0 |\n1/2 | 1/2\n2 | -1 2?\n| 1/6? 2/3? 1/6?")
  expect offered(table).map(repair => repair.changed)
    == [[:c(2)], [:a(2, 1), :b(0, 0), :b(0, 1), :b(0, 2), :a(2, 0)]]
}

// An unmarked entry may only change once the blank and suspect ones are known not to do.
fn marks_could_explain(table: Recipe) -> Bool {
  Search { table }.attempt(table.blanks() + table.marked(:suspect)) is not :dead_end(_)
}

test "suspecting entries that are right doesn't hide a typo" (markings: [Marking; 9]) {
  without_suspects =
    markings.map(marking => if marking is :suspect { Marking.unmarked } else { marking })
  for text in small_methods {
    original = read(text)
    table = with_markings(original, markings)
    for typo in table.marked(:unmarked) {
      typed = mistyped(table, typo, :unmarked)
      if recovers(original, mistyped(with_markings(original, without_suspects), typo, :unmarked)) {
        expect recovers(original, typed) or marks_could_explain(typed)
      }
    }
  }
}

test "one wrong entry of a rounded table is found, unless it's trusted" {
  original = rounded(each(rk4, dormand_prince))
  place = each(original.entries.keys())
  repair = find(mistyped(original, place, :unmarked), within("1e-8"))
  expect repair.changed == [place] and repair.doubts.is_empty() and is_close(repair.table, original)
  expect find(mistyped(original, place, :trusted), within("1e-8")) fails NoRepair.not_found
}

test "a value that would do until it's rounded isn't offered" {
  // The weight 2/3 is just the tolerance off at order 2, and it's rounded up.
  table = read("order 2\n0! |\n0.765! | 0.765!\n| 1/3! ?")
  expect find(table, within("0.01")) fails NoRepair.not_found
  expect find(table, within("0.0101")).table.value(:b(0, 1)) == Fraction.parse("0.666666666667")
}

test "only a very loose tolerance gets past twice the number of stages" {
  midpoint = read("order 3\n1/2 | 1/2\n| ?")
  expect find(midpoint, within("0.1")).changed == [:b(0, 0)]
  expect find(midpoint, within("0.01")) fails NoRepair.too_few_stages
}

fn expect_recovered_if_exact_is(text: Str, blanks: [Place]) {
  exact = find(blanked(read(text), blanks)) catch _ { return }
  if not exact.doubts.is_empty() { return }
  repair = find(blanked(rounded(text), blanks), within("1e-8"))
  expect repair.changed == exact.changed and repair.doubts.is_empty()
  expect is_close(repair.table, exact.table)
}

type Picks = List<u8> where it.size <= 8

test "rounding a table doesn't keep its blanks from being recovered" (picks: Picks) {
  for text in [ars_443, dormand_prince] {
    entries = read(text).entries.keys()
    expect_recovered_if_exact_is(text, picks.map(pick => entries[Int(pick) % entries.size]))
  }
}

test "rounding a table doesn't keep a whole row from being recovered" {
  (text, stage) = (each(ars_443, dormand_prince, collocation), each(0..7))
  row = read(text).entries.keys().filter(place => place is :a(at, _) | :b(at, _) and at == stage)
  expect_recovered_if_exact_is(text, row.filter(place => place is :a(_, _)))
  expect_recovered_if_exact_is(text, row.filter(place => place is :b(_, _)))
}

test "the rounding is shared out if no condition can take it all" {
  // Weights that sum to 1 leave an error of 1.2e-8 at order 2.
  table = read("order 2\n0.500000012! | 0.500000012!\n0.500000012! | 0.500000012!\n| ? ?")
  expect find(table, within("1e-8")).doubts.keys() == [:b(0, 1)]
  expect find(table, within("7e-9")) fails NoRepair.not_found
}

test "a small coefficient isn't taken for rounding if the orders need it" {
  repair = find(read("order 2\n0! |\n1e-6! | 1.0001e-6!\n| ? ?"), within("1e-8"))
  expect repair.changed == [:b(0, 0), :b(0, 1)] and repair.doubts.is_empty()
}

test "rounded suspects that can't be solved for aren't ruled out" {
  table = rounded("order 3\n0 |\n1/3? | 1/3?\n2/3 | 0.2? 41/30?\n| 1/4 0 3/4")
  expect find(table, within("1e-8")) fails NoRepair.nonlinear(_)
}

test "rounded suspects that are right keep their digits, beside two that are wrong" {
  original = rounded(dormand_prince)
  var table = copy original
  for stage in 0..7 { table = with_mark(table, :b(0, stage), :suspect) }

  (other, mark) = each((Place.b(0, 4), recipe.Mark.suspect), (Place.c(4), recipe.Mark.unmarked))
  repair = find(mistyped(mistyped(table, :b(0, 2), :suspect), other, mark), within("1e-8"))
  expect repair.changed == [:b(0, 2), other] and is_close(repair.table, original)
}

test "a suspect that's close enough stays, though changing it would be exact" {
  table = read("order 2\n0 |\n1 | 1\n| 0.500000001? ?")
  expect find(table, within("1e-8")).changed == [:b(0, 1)]
  expect find(table, within("1e-10")).changed == [:b(0, 1), :b(0, 0)]
}

test "the entry that was really mistyped in a rounded table is never ruled out" (
  markings: [Marking; 9],
) {
  for text in small_methods {
    expect_never_ruled_out(with_markings(rounded(text), markings), within("1e-8"))
  }
}

test "a fit's own rounding doesn't show in the last digit" {
  table = read("order 3\n0 |\n? | 1/3\n? | 1? 2/3\n| 1/4? ? 25/28")
  repaired = find(table, within("1e-12")).table
  expect repaired.value(:b(0, 1)) == Fraction.whole(0)
  expect repaired.value(:b(0, 2)) == Fraction.parse("0.75")
}

// The unmarked entries that the repair changes.
fn blamed(table: Recipe, repair: Repair) -> List<Place> {
  differences(table, repair).filter(place => table.entries[place] is :given(_, :unmarked))
}

// Tries a ? on each unmarked entry in turn, as a user who had all day would.
fn expect_told_of_each_cure(layout: Str, table: Recipe, tolerance: Tolerance?) {
  repairs = offered(table, tolerance)
  if repairs.any(repair => blamed(table, repair).is_empty()) { return }
  message = told(layout, table, tolerance)
  for place in table.marked(:unmarked) {
    marked = with_mark(table, place, :suspect)
    if offered(marked, tolerance).any(repair => blamed(table, repair) == [place]) {
      expect message.contains("{place}")
      expect repairs.is_empty() or repairs.any(repair => repair.changed.has(place))
    }
  }
}

// How far off a typo is, in halves of the tolerance.
table Slip | halves: Int {
  half     | 1
  one      | 2
  double   | 4
  tenfold  | 20
  huge     | 20_000_000
}

test "I'm told of each entry that a mark would get repaired, however little it's off" (
  markings: [Marking; 9],
  pick: u8,
  slip: Slip,
  is_low: Bool,
) {
  set_time_limit(120s)
  tolerance = within("1e-9")
  amount = tolerance.bound.mul(Fraction.whole(slip.halves)).div(Fraction.whole(2))
  for text in small_methods {
    for given in [none, some(tolerance)] {
      original = if given is none { read(text) } else { rounded(text) }
      typo = original.entries.keys()[Int(pick) % original.entries.size]
      var table = with_markings(original, markings)
      table.entries[typo] = original.entries[typo]
      typed = mistyped(table, typo, :unmarked, if is_low { amount.neg() } else { amount })
      expect_told_of_each_cure(text, typed, given)
    }
  }
}

test "I'm told of each entry that a mark would get repaired, wherever one blank is" {
  text = small_methods[3]
  original = rounded(text)
  tolerance = within("1e-9")
  amount = each(tolerance.bound, tolerance.bound.neg())
  typed = mistyped(original, each(original.entries.keys()), :unmarked, amount)
  expect_told_of_each_cure(text, blanked(typed, [each(original.entries.keys())]), tolerance)
}

test "blanks that make no difference don't stop the search for a slight typo" {
  // The last weight is 0, so nothing settles the last time.
  text = "order 3\n0 |\n1/2 | 1/2\n3/4 | 0 3/4\n? | ? 1/3 4/9\n| 2/9 1/3 4/9 0"
  tolerance = within("1e-9")
  table = mistyped(rounded(text), :b(0, 0), :unmarked, tolerance.bound.mul(Fraction.whole(2)))
  expect offered(table, tolerance).any(repair => blamed(table, repair) == [:b(0, 0)])
}

// Here c[3] is a few times the tolerance off, and some fits come too close to call.
const close_call = """
  order 5
  0 |
  0.2 | 0.2
  0.2999995 | 0.075? 0.225
  0.8 | 0.97777778 -3.73333333 3.55555556
  0.88888889 | 2.95259869 -11.59579332 9.82289285 -0.29080933
  1 | 2.84627525 -10.75757576 8.90642272 0.27840909 -0.2735313
  1 | 0.09114583 0 0.4492363 0.65104167 -0.32237618 0.13095238?
  | 0.09114583 0 0.4492363? 0.65104167 -0.32237618 0.13095238 0
  """

test "an entry whose fit isn't finished is named, and no choice is offered twice" {
  set_time_limit(120s)
  tolerance = within("1e-7")
  expect told(close_call, read(close_call), tolerance).contains("a[4,2]")
  marked = read(close_call.replace("-3.73333333", "-3.73333333?"))
  culprits = offered(marked, tolerance).map(repair => blamed(marked, repair))
  expect not culprits.is_empty() and culprits.all(entries => entries.size == 1)
  expect Set.of(culprits).size == culprits.size
}

test "a mark gets no entry repaired that I wasn't told of, at the very edge of the tolerance" {
  text = "order 3\n0 |\n0.3333333333 | 0.3333333333\n0.6666666677 | ? 0.6666666667\n| 0.25 0 0.75"
  expect_told_of_each_cure(text, read(text), within("1e-9"))
}

test "rounding doesn't hide that Fehlberg's first weights aren't settled" {
  table = blanked(rounded(fehlberg, 8), List.filled_by(13, stage => Place.b(0, stage)))
  expect find(table, within(each("1e-6", "1e-7", "3e-8"))).doubts.has(:b(0, 11))
}

// The last weight is 0, so the last row can be almost anything.
const bogacki_shampine = "order 3\n0 |\n1/2 | 1/2\n3/4 | 0 3/4\n1 | 2/9 1/3 4/9\n| 2/9 1/3 4/9 0"

// The published values meet the orders too, so a repair that's far from them isn't the only one.
fn expect_published_or_warned(text: Str, blanks: [Place]) {
  original = rounded(text, 8)
  table = blanked(copy original, blanks)
  repair = find(table, within("1e-7")) catch _ { return }
  if not repair.doubts.is_empty() { return }
  expect is_close(repair.table, original)
  expect offered(blanked(read(text), blanks)).all(exact => exact.doubts.is_empty())
}

test "a rounded table's blanks get their published values, or a warning" (are_blank: [Bool; 18]) {
  for text in [bogacki_shampine, ars_443] {
    entries = read(text).entries.keys()
    blanks =
      List.filled_by(entries.size, at => at).filter(at => are_blank[at]).map(at => entries[at])
    expect_published_or_warned(text, blanks)
  }
}

test "any blanks in the last row and the weights get their published values, or a warning" {
  entries = read(bogacki_shampine).entries.keys()[7..]
  expect_published_or_warned(bogacki_shampine, entries.filter(_ => each(false, true)))
}

test "weights that the conditions do settle get no warning" {
  text = each(ars_343, rk4, collocation)
  table = rounded(text)
  blanks = table.entries.keys().filter(place => place is :b(_, _))
  expect find(blanked(table, blanks), within(each("1e-8", "1e-5"))).doubts.is_empty()
}

test "an entry isn't settled if it could move by a tenth within the tolerance" {
  // The weights can trade 0.1 for an error of 0.1 times the second time.
  (time, is_loose) = each(("9e-6", true), ("11e-6", false))
  table = read("order 2\n0! |\n{time}! | {time}!\n| ? ?")
  expect find(table, within("1e-6")).doubts.is_empty() != is_loose
}

test "an attempt that fails says whether there are no values, none was found or the guess is right" {
  table = read("order 2\n0 |\n1 | 1\n| 1/2 1/3")
  tolerance = each(none, some(within("1e-8")))
  reason: DeadEnd = if tolerance is none { :no_values } else { :none_found }
  expect Search { table, tolerance }.attempt([], Guess { entry: :b(0, 0), size: :plain })
    == :dead_end(reason)

  search = Search { table: read("order 2\n0 |\n1 | 1\n| 1/2 ?"), tolerance }
  guess = Guess { entry: :b(0, 0), size: each(MistakeSize.plain, MistakeSize.slight) }
  expect search.attempt([:b(0, 1)], guess) == :dead_end(:guess_is_right)
}
