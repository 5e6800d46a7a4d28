// Ways to repair a table, and to look at what came of it.
import /src/recipe { Mark, Place, Recipe }
import /src/repair { Repair, find }
import /src/repair_report
import /src/source
import /src/tolerance { Tolerance }
import ./tables { read }

pub fn within(text: Str) -> Tolerance { Tolerance.parse(text, [1]) }

// The new values of an exact table's one repair.
pub fn changes(text: Str) -> Text {
  repair = find(read(text))
  repair.changed.map(place => "{place}={repair.table.value(place) else panic("filled")}").join(" ")
}

// Every repair that was solved for, by whether it survived rounding to the chosen places.
pub fn kept_and_lost(
  table: Recipe,
  tolerance: Tolerance?,
  places: Size?,
) -> (List<Repair>, List<Repair>) {
  repair = find(table, tolerance, places) catch reason {
    return match reason {
      :ambiguous(repairs) => (repairs, [])
      :too_few_places(rounding) => (rounding.kept, rounding.lost)
      else => ([], [])
    }
  }

  ([repair], [])
}

// The one repair that's found, or each of those that the user has to choose from.
pub fn offered(table: Recipe, tolerance: Tolerance? = none, places: Size? = none) -> List<Repair> {
  kept_and_lost(table, tolerance, places).0
}

// All that the user is told of a table that has this one's layout.
pub fn told(
  layout: Str,
  table: Recipe,
  tolerance: Tolerance? = none,
  places: Size? = none,
) -> Text {
  typed = source.parse(source.parse(layout).rewrite(table))
  repair = find(typed.recipe, tolerance, places) catch reason {
    return repair_report.describe_refusal(typed, reason, tolerance)
  }

  repair_report.describe_repair(typed, repair, tolerance)
}

// Whether a repair is offered that has the published numbers.
pub fn recovers(original: Recipe, table: Recipe) -> Bool {
  offered(table).any(repair => repair.table.method(0) == original.method(0))
}

// Whether each entry is the same to four places.
pub fn is_close(table: Recipe, other: Recipe) -> Bool {
  table.entries.keys().all(place => {
    table.value(place) is some(x)
      and other.value(place) is some(y)
      and x.sub(y).rounded(4).is_zero()
  })
}

// Compares the tables themselves, and doesn't believe what the repair says that it changed.
pub fn differences(table: Recipe, repair: Repair) -> List<Place> {
  table.entries.keys().filter(place => repair.table.entries[place] != table.entries[place])
}

pub fn changes_to(mark: Mark, table: Recipe, repair: Repair) -> Int {
  differences(table, repair).count(place => table.entries[place] is :given(_, had) and had == mark)
}

// A fair repair changes only what it may, lists just what it changes, and needs no more repair.
pub fn expect_fair(table: Recipe, repair: Repair, tolerance: Tolerance? = none) {
  expect repair.table.entries.keys() == table.entries.keys()
  expect Set.of(repair.changed) == Set.of(differences(table, repair))
  expect repair.changed.size == differences(table, repair).size
  expect changes_to(:trusted, table, repair) == 0 and changes_to(:unmarked, table, repair) <= 1
  for place in repair.changed {
    expect repair.table.entries[place] is :given(value, :unmarked) and table.value(place) != value
  }

  expect find(repair.table, tolerance).changed.is_empty()
}
