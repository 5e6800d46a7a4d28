// The user is told of each entry that could be the mistake.
import server/scenarios { CommandResult }
import /src/fraction { Fraction }
import /src/main { run_repair, with_tool }
import /src/recipe { Place, Recipe }
import /src/repair { NoRepair, Repair, find }
import /src/tolerance { Tolerance }
import ./helpers/damage { Marking, blanked, mistyped, with_mark, with_markings }
import ./helpers/outcomes { changes_to, differences, offered, told, within }
import ./helpers/tables { ars_443, bare_ars_343, read, rounded, small_methods }

// Here c[3] is a few times the tolerance off, and some fits come too close to call.
const close_call = """
  order 5
  0 |
  0.2 | 0.2
  0.2999995 | 0.075? 0.225
  0.8 | 0.97777778 -3.73333333 3.55555556
  0.88888889 | 2.95259869 -11.59579332 9.82289285 -0.29080933
  1 | 2.84627525 -10.75757576 8.90642272 0.27840909 -0.2735313
  1 | 0.09114583 0 0.4492363 0.65104167 -0.32237618 0.13095238?
  | 0.09114583 0 0.4492363? 0.65104167 -0.32237618 0.13095238 0
  """

// How far off a typo is, in halves of the tolerance.
table Slip | halves: Int {
  half     | 1
  one      | 2
  double   | 4
  tenfold  | 20
  huge     | 20_000_000
}

// The unmarked entries that the repair changes.
fn blamed(table: Recipe, repair: Repair) -> List<Place> {
  differences(table, repair).filter(place => table.entries[place] is :given(_, :unmarked))
}

// Correcting the typo is a repair, so it would be a lie to say that there's none, or to blame
// other entries as if that one had been ruled out.
fn expect_never_ruled_out(table: Recipe, tolerance: Tolerance? = none) {
  for typo in table.marked(:unmarked) {
    typed = mistyped(table, typo, :unmarked)
    repairs = offered(typed, tolerance)
    if repairs.any(repair => changes_to(:unmarked, typed, repair) > 0) {
      expect repairs.any(repair => repair.changed.has(typo) or repair.doubts.has(typo))
    }

    _ = find(typed, tolerance) catch reason { expect reason is not :not_found }
  }
}

// Tries a ? on each unmarked entry in turn, as a user who had all day would.
fn expect_told_of_each_cure(layout: Str, table: Recipe, tolerance: Tolerance?) {
  repairs = offered(table, tolerance)
  if repairs.any(repair => blamed(table, repair).is_empty()) { return }
  message = told(layout, table, tolerance)
  for place in table.marked(:unmarked) {
    marked = with_mark(table, place, :suspect)
    if offered(marked, tolerance).any(repair => blamed(table, repair) == [place]) {
      expect message.contains("{place}")
      expect repairs.is_empty() or repairs.any(repair => repair.changed.has(place))
    }
  }
}

// ---- Several entries could be the mistake ----

test "when several entries could be the mistake, the user chooses" with scenarios {
  stderr = """
    Each of these 2 repairs restores the order, and has been rechecked:
      line 4: b[1] was 1/2, and becomes 2/3
      line 4: b[2] was 1/3, and becomes 1/2
    To choose one, mark only its entry with ?.

    """
  with_tool(() => {
    expect run_repair("order 1\n0 |\n1 | 1\n| 1/2 1/3") == CommandResult { exit_code: 1, stderr }
  })
}

test "each choice lists all of its changes" with scenarios {
  stderr = """
    Each of these 2 repairs restores the order, and has been rechecked:
      line 5: b2[1] was blank, and becomes 1; line 4: b[1] was 1/2, and becomes 2/3
      line 5: b2[1] was blank, and becomes 1; line 4: b[2] was 1/3, and becomes 1/2
    To choose one, mark only its entry with ?.

    """
  with_tool(() => {
    expect run_repair("order 1 1\n0 |\n1 | 1\n| 1/2 1/3\n| ? 0")
      == CommandResult { exit_code: 1, stderr }
  })
}

test "each choice that's only met says so" with scenarios {
  stderr = """
    Each of these 2 repairs restores the order, and has been rechecked:
      line 4: b[1] was 5e-1, and becomes 1
      line 4: b[2] was 0.0, and becomes 0.5 (met within 1e-8, but NOT confirmed)
    To choose one, mark only its entry with ?.

    """
  with_tool(() => {
    expect run_repair("order 2\n1/2 | 1/2\n0.500000001 | 0.500000001\n| 5e-1 0.0", "1e-8")
      == CommandResult { exit_code: 1, stderr }
  })
}

// Stages 1 and 3 of this table have the same time, so order 3 can't tell their columns apart.
test "where two entries can make up for each other, both repairs are offered" {
  original = read(ars_443)
  place = each(original.entries.keys())
  pair = [Place.a(2, 0), :a(2, 2)]
  other_pair = [Place.a(3, 0), :a(3, 2)]
  twins = if pair.has(place) { pair } else { other_pair }
  if not twins.has(place) {
    expect find(mistyped(original, place, :unmarked)).table == original
    expect find(mistyped(original, place, :trusted)) fails NoRepair.not_found
    return
  }

  expect find(mistyped(original, place, :unmarked)) fails NoRepair.ambiguous(repairs)
    and repairs.flat_map(repair => repair.changed) == twins
    and repairs.any(repair => repair.table == original)
  expect find(mistyped(original, place, :trusted)).changed == twins.filter(twin => twin != place)
}

test "a typo among suspects that are right is offered beside a repair that changes them all" {
  table = read("order 3\n0 |\n1/2 | 1/2\n2 | -1 2?\n| 1/6? 2/3? 1/6?")
  expect offered(table).map(repair => repair.changed)
    == [[:c(2)], [:a(2, 1), :b(0, 0), :b(0, 1), :b(0, 2), :a(2, 0)]]
}

// ---- An entry that couldn't be solved for is named ----

// This is Kutta's method of order 3, whose last time should be 1. With these blanks, no linear
// condition can solve for that time, but one can for a[3,1], which is right.
test "a repair warns if another entry could still be the mistake" with scenarios {
  stderr = """
    line 4: a[3,2] was blank, and becomes 12
    line 5: b[1] was blank, and becomes 1/12
    line 5: b[2] was blank, and becomes 8/9
    line 5: b[3] was blank, and becomes 1/36
    line 4: a[3,1] was -1, and becomes -10
    Rechecked: every condition up to order 3 now holds.
    Other repairs may exist, so this may not be the published table.
    Not solved for, but kept as written or set to 0 if blank: c[3]

    """
  with_tool(() => {
    result = run_repair("order 3\n0 |\n1/2 | 1/2\n2 | -1 ?\n| ? ? ?")
    expect result.exit_code == 0 and result.stderr == stderr
  })
}

test "an entry that could still be the mistake is named when no repair is found" with scenarios {
  stderr = """
    No repair was found. No values for the blank and suspect entries restore the order.
    One of these may be mistyped, but no linear condition settles it: c[3]
    Fill in some blanks, or remove some marks, and try again.

    """
  with_tool(() => {
    expect run_repair("order 3\n0 |\n1/2 | 1/2\n2 | -1 ?\n| 1/6 ? ?")
      == CommandResult { exit_code: 1, stderr }
  })
}

test "an entry whose fit isn't finished is named, and no choice is offered twice" {
  set_time_limit(120s)
  tolerance = within("1e-7")
  expect told(close_call, read(close_call), tolerance).contains("a[4,2]")
  marked = read(close_call.replace("-3.73333333", "-3.73333333?"))
  culprits = offered(marked, tolerance).map(repair => blamed(marked, repair))
  expect not culprits.is_empty() and culprits.all(entries => entries.size == 1)
  expect Set.of(culprits).size == culprits.size
}

test "the entry that was really mistyped is never ruled out" (markings: [Marking; 9]) {
  for text in small_methods { expect_never_ruled_out(with_markings(read(text), markings)) }
}

test "the entry that was really mistyped in a rounded table is never ruled out" (
  markings: [Marking; 9],
) {
  for text in small_methods {
    expect_never_ruled_out(with_markings(rounded(text), markings), within("1e-8"))
  }
}

// ---- So is each entry that a mark would get repaired ----

// This is Kutta's method of order 3, whose a[3,1] should be -1.
test "a typo that a mark would get repaired is named, though the suspects can't be solved for"
    with scenarios {
  input = "order 3\n0 |\n1/2? | ?\n1? | -1.1 2?\n| 1/6? ? 1/6?\n"
  with_tool(() => {
    expect run_repair(input.replace("-1.1", "-1.1?")).exit_code == 0
    result = run_repair(input)
    expect result.exit_code == 1 and result.stdout == "" and result.stderr.contains("a[3,1]")
  })
}

test "beside a blank, a typo about the size of the tolerance is among the choices" with scenarios {
  radau = "order 3\n0.3333333333 | 0.4166666667 -0.0833333343\n1 | 0.75 0.25\n| 0.75 ?\n"
  ars = bare_ars_343
    .replace("\n0.4358665215", "\n?")
    .replace("392 0.4358665215", "392 0.4358665315")
  (tolerance, input, typo) = each(("1e-9", radau, "a[1,2]"), ("1e-8", ars, "a[2,2]"))
  with_tool(() => {
    result = run_repair(input, tolerance)
    expect result.exit_code == 1 and result.stdout == ""
    expect result.stderr.starts_with("Each of these") and result.stderr.contains("{typo} was")
  })
}

test "blanks that make no difference don't stop the search for a slight typo" {
  // The last weight is 0, so nothing settles the last time.
  text = "order 3\n0 |\n1/2 | 1/2\n3/4 | 0 3/4\n? | ? 1/3 4/9\n| 2/9 1/3 4/9 0"
  tolerance = within("1e-9")
  table = mistyped(rounded(text), :b(0, 0), :unmarked, tolerance.bound.mul(Fraction.whole(2)))
  expect offered(table, tolerance).any(repair => blamed(table, repair) == [:b(0, 0)])
}

test "I'm told of each entry that a mark would get repaired, however little it's off" (
  markings: [Marking; 9],
  pick: u8,
  slip: Slip,
  is_low: Bool,
) {
  set_time_limit(120s)
  tolerance = within("1e-9")
  amount = tolerance.bound.mul(Fraction.whole(slip.halves)).div(Fraction.whole(2))
  for text in small_methods {
    for given in [none, some(tolerance)] {
      original = if given is none { read(text) } else { rounded(text) }
      typo = original.entries.keys()[Int(pick) % original.entries.size]
      var table = with_markings(original, markings)
      table.entries[typo] = original.entries[typo]
      typed = mistyped(table, typo, :unmarked, if is_low { amount.neg() } else { amount })
      expect_told_of_each_cure(text, typed, given)
    }
  }
}

test "I'm told of each entry that a mark would get repaired, wherever one blank is" {
  text = small_methods[3]
  original = rounded(text)
  tolerance = within("1e-9")
  amount = each(tolerance.bound, tolerance.bound.neg())
  typed = mistyped(original, each(original.entries.keys()), :unmarked, amount)
  expect_told_of_each_cure(text, blanked(typed, [each(original.entries.keys())]), tolerance)
}

test "a mark gets no entry repaired that I wasn't told of, at the very edge of the tolerance" {
  text = "order 3\n0 |\n0.3333333333 | 0.3333333333\n0.6666666677 | ? 0.6666666667\n| 0.25 0 0.75"
  expect_told_of_each_cure(text, read(text), within("1e-9"))
}
