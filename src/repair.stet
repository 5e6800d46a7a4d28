// Finds repairs. The solver proposes values, and a proposal only leaves this module once the
// checker has passed the whole table.
part attempt, search, soundness, proofs/repair

import big { Integer }
import ./audit
import ./conditions { Outcome }
import ./fraction { Fraction }
import ./layout
import ./notation
import ./recipe { Place, Recipe }
import ./solver { Proposal }
import ./tolerance { Tolerance }

pub data Repair {
  table: Recipe,
  changed: List<Place>,
  unsettled: List<Place>,          // entries that weren't settled, so other repairs may exist
  only_within: Tolerance? = none,  // the tolerance, if the orders are met but don't hold exactly
  chosen_places: Size? = none,     // how many decimal places the user asked for
}

// How many places the new numbers were rounded to, unless they're to be written as fractions.
pub fn Repair.rounded_to(self) -> Size? { @chosen_places else @only_within?.places() }

pub fn Repair.value(self, place: Place) -> Fraction {
  @table.value(place) else panic("a repair has no blanks")
}

pub fn Repair.distance(self, original: Recipe, place: Place) -> Fraction {
  @value(place).sub(original.value(place) else panic("a blank has no distance")).abs()
}

// Records that these entries weren't solved for, apart from any that the repair changed.
fn Repair.leaving(self, places: [Place]) -> Repair {
  claim identical(result, Repair { ..self, unsettled: result.unsettled })

  kept = places.filter(place => not @changed.has(place) and not @unsettled.has(place))
  Repair { ..self, unsettled: @unsettled + kept }
}

pub type NoRepair =
  | no_order_claimed
  | too_few_stages
  | impossible  // no values were found for the blank and suspect entries, even with one typo
  | undecided(List<Place>)  // none would do without a typo, and these couldn't be tried as one
  | ambiguous(List<Repair>)  // each of these would do
  | nonlinear(Impasse)  // some entries couldn't be solved for
  | too_few_places(Rounding)  // rounding spoils the repair, or one of several choices

pub data Impasse {
  unsolved: List<Place>,  // the blank and suspect entries that couldn't be solved for
  typos: List<Place>,     // the unmarked entries that a mark would get repaired
}

pub data Rounding {
  places: Size,
  kept: List<Repair>,  // the choices that still do, with their numbers rounded
  lost: List<Repair>,  // the others, with their numbers as they were solved
}

pub const max_places = 100

// Finds a repair, and rounds its new numbers if the user chose their places. The rounding comes
// last, or too few places would rule out the real mistake and put the blame on another entry.
pub fn find(table: Recipe, tolerance: Tolerance? = none, places: Size? = none) -> Repair {
  claim if succeeds { is_sound(table, result, tolerance) }
  claim if fails NoRepair(reason) { has_sound_choices(table, reason, tolerance) }

  chosen = places else return search(table, tolerance, none)
  solved: List<Repair> = [search(table, tolerance, chosen)] catch :ambiguous(repairs) { repairs }
  var kept = List<Repair>(), lost = List<Repair>()
  for repair in solved {
    invariant all_sound(table, kept, tolerance)

    if repair.rounded(table, tolerance, chosen) is some(rounded) {
      if not kept.any(other => other.table == rounded.table) { kept.push(rounded) }
    } else {
      lost.push(repair)
    }
  }

  if not lost.is_empty() {
    fail NoRepair.too_few_places(Rounding { places: chosen, kept, lost })
  }

  only_repair(kept) else panic("a search finds a repair or fails")
}

// Returns none if the rounding loses an order.
fn Repair.rounded(self, original: Recipe, tolerance: Tolerance?, places: Size) -> Repair? {
  proved require is_sound(original, self, tolerance)
  claim if result is some(repair) { is_sound(original, repair, tolerance) }

  values = Map.of(@changed, place => (place, @value(place).rounded(places)))
  repair = try apply(original, @changed, Proposal { values, unsettled: @unsettled }, tolerance)
  Repair { ..repair, chosen_places: places }
}
