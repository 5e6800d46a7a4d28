// A repair changes no trusted entry and one unmarked entry at most, and lists what it changes.
import /src/recipe { Recipe }
import /src/repair { NoRepair, find }
import ./helpers/damage { Damages, damaged, mistyped }
import ./helpers/outcomes { changes_to, expect_fair, offered, within }
import ./helpers/tables { ars_443, dormand_prince, read, rk4, rounded }

table Cell     | text: Str {
  zero         | "0"
  half         | "1/2"
  one          | "1"
  blank        | "?"
  suspect_zero | "0?"
  suspect_half | "1/2?"
  suspect_one  | "1?"
  trusted_zero | "0!"
  trusted_half | "1/2!"
}

type SmallOrder = Int where 1 <= it <= 3
type StageCount = Int where 1 <= it <= 4
type SmallOrders = List<SmallOrder> where 1 <= it.size <= 3

fn row_text(cells: [Cell]) -> Text { cells.map(cell => cell.text).join(" ") }

// Whether every entry that's wrong is blank or suspect.
fn marks_explain(original: Recipe, table: Recipe) -> Bool {
  table.entries.all((place, entry) => {
    entry is :blank | :given(_, :suspect) or table.value(place) == original.value(place)
  })
}

// ---- Small tables of any entries ----

test "a repair of any small table changes one unmarked entry at most, and is final" (
  order: SmallOrder,
  cells: [Cell; 8],
) {
  [c1, a11, a12, c2, a21, a22, b1, b2] = cells.map(cell => cell.text) else panic("eight cells")
  table = read("order {order}\n{c1} | {a11} {a12}\n{c2} | {a21} {a22}\n| {b1} {b2}")
  repair = find(table) catch _ { return }
  expect repair.changed.count(place => table.marked(:unmarked).has(place)) <= 1
  for place, entry in table.entries {
    expect (repair.table.entries[place] != entry) == repair.changed.has(place)
  }

  expect find(repair.table).changed.is_empty()
}

test "repairs are fair with up to four stages and three rows of weights" (
  stage_count: StageCount,
  orders: SmallOrders,
  is_explicit: Bool,
  stages: [[Cell; 5]; 4],
  weights: [[Cell; 4]; 3],
) {
  var text = "order {orders.map(order => "{order}").join(" ")}\n"
  for stage, cells in stages[..stage_count] {
    width = if is_explicit { stage } else { stage_count }
    text.add("{cells[0].text} | {row_text(cells[1..1 + width])}\n")
  }

  for cells in weights[..orders.size] { text.add("| {row_text(cells[..stage_count])}\n") }
  table = read(text)
  for repair in offered(table) { expect_fair(table, repair) }
}

// ---- Published tables that have been damaged ----

test "a mistyped entry that's trusted stays, so there's no repair" {
  original = read(each(rk4, dormand_prince))
  expect find(mistyped(original, each(original.entries.keys()), :trusted)) fails NoRepair.not_found
}

test "a typo in each row of weights is one too many, unless one of them is marked" {
  table = mistyped(read(dormand_prince), :b(0, 2), :unmarked)
  expect find(mistyped(table, :b(1, 3), :unmarked)) fails NoRepair.not_found
  expect find(mistyped(table, :b(1, 3), :suspect)).changed == [:b(1, 3), :b(0, 2)]
}

test "repairs of a damaged table are fair, and keep to the marks if those explain it" (
  damages: Damages,
) {
  for text in [rk4, ars_443, dormand_prince] {
    original = read(text)
    table = damaged(original, damages)
    for repair in offered(table) {
      expect_fair(table, repair)
      if marks_explain(original, table) { expect changes_to(:unmarked, table, repair) == 0 }
    }
  }
}

test "repairs of a damaged rounded table are fair, and keep to the marks if those explain it" (
  damages: Damages,
) {
  set_time_limit(120s)
  tolerance = within("1e-8")
  for text in [rk4, ars_443, dormand_prince] {
    original = rounded(text)
    table = damaged(original, damages)
    for repair in offered(table, tolerance) {
      expect_fair(table, repair, tolerance)
      if marks_explain(original, table) { expect changes_to(:unmarked, table, repair) == 0 }
      for place in repair.changed {
        value = repair.table.value(place) else panic("a repair has no blanks")
        expect repair.only_within is none or value.rounded(18) == value
      }
    }
  }
}
