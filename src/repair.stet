// Finds repairs. The solver proposes values, and a proposal only leaves this module once the
// checker has confirmed the whole table.
import ./audit
import ./recipe { Place, Recipe }
import ./solver

pub data Repair {
  table: Recipe,
  changed: List<Place>,
  unsettled: List<Place>,  // entries that weren't solved for, so other repairs may exist
}

pub type NoRepair =
  | no_order_claimed
  | too_few_stages
  | impossible              // no values for the blank and suspect entries would do
  | nonlinear(List<Place>)  // these entries couldn't be solved for

// What a user can rely on in a repair: it has the orders that they claimed, and what they trusted
// is as they wrote it. A zero that they left off a row is trusted too.
pub spec fn is_sound(original: Recipe, repaired: Recipe) -> Bool {
  audit.has_claimed_orders(repaired)
    and repaired.orders == original.orders
    and repaired.stage_count == original.stage_count
    and repaired.weight_rows == original.weight_rows
    and every place: Place {
      if is_trusted(original, place) { repaired.entries.get(place) == original.entries.get(place) }
    }
}

spec fn is_trusted(table: Recipe, place: Place) -> Bool {
  table.entries.get(place) is none | some(:given(_, :trusted))
}

pub fn find(table: Recipe) -> Repair {
  claim if succeeds { is_sound(table, result.table) }

  if table.orders.is_empty() { fail NoRepair.no_order_claimed }

  // This is Butcher's bound. Without it, a mistyped order could have us list trees for ever.
  if table.orders.any(order => order > 2 * table.stage_count) { fail NoRepair.too_few_stages }

  match attempt(table, table.blanks() + table.marked(:suspect)) {
    :repaired(repair) => repair
    :impossible => fail NoRepair.impossible
    :nonlinear(places) => fail NoRepair.nonlinear(places)
  }
}

type Attempt = repaired(Repair) | impossible | nonlinear(List<Place>)

// Tries to restore the claimed orders by changing only these entries.
fn attempt(table: Recipe, unknowns: [Place]) -> Attempt {
  proved require every place in unknowns { not is_trusted(table, place) }
  claim if result is :repaired(repair) { is_sound(table, repair.table) }

  proposal = solver.propose(table, unknowns) else return :impossible
  var repaired = table, changed = List<Place>()
  for place in unknowns {
    value = proposal.values[place]
    if table.value(place) == value { continue }
    repaired.entries[place] = :given(value, :unmarked)
    changed.push(place)
  }

  recheck = audit.audit(repaired) else panic("every blank is an unknown")
  if recheck.is_confirmed {
    return :repaired(Repair { table: repaired, changed, unsettled: proposal.unsettled })
  }

  // If every value was forced, there are no others to try.
  if proposal.unsettled.is_empty() { :impossible } else { :nonlinear(proposal.unsettled) }
}
