// Finds repairs. The solver proposes values, and a proposal only leaves this module once the
// checker has passed the whole table.
part attempt, places, search, soundness, proofs/repair

import big { Integer }
import ./audit
import ./conditions { Outcome }
import ./fraction { Fraction }
import ./layout
import ./notation
import ./recipe { Place, Recipe }
import ./solver { DeadEnd, Proposal }
import ./tolerance { Tolerance }

pub const max_places = 100  // the most that the user may choose

pub data Repair {
  table: Recipe,
  changed: List<Place>,
  doubts: Map<Place, Doubt> = Map(),  // the entries that another repair may give other values
  only_within: Tolerance? = none,     // the tolerance, if the orders are met but don't hold exactly
  chosen_places: Size? = none,        // how many decimal places the user asked for
}

pub type Doubt =
  | kept   // it has the value that was typed, or 0 if it was blank
  | loose  // it was solved for and has a new value, which the tolerance doesn't settle

// How many places the new numbers were rounded to, unless they're to be written as fractions.
pub fn Repair.rounded_to(self) -> Size? { @chosen_places else @only_within?.places() }

pub fn Repair.value(self, place: Place) -> Fraction {
  @table.value(place) else panic("a repair has no blanks")
}

pub fn Repair.distance(self, original: Recipe, place: Place) -> Fraction {
  @value(place).sub(original.value(place) else panic("a blank has no distance")).abs()
}

// Records that these entries are in doubt. The kind goes by the value that each ends up with, so
// one that's solved for or rounded to its typed value, or a blank to 0, counts as kept.
fn Repair.doubting(self, original: Recipe, entries: [Place]) -> Repair {
  claim identical(result, Repair { ..self, doubts: result.doubts })

  var doubts = @doubts
  for entry in entries {
    typed = original.value(entry) else Fraction.whole(0)
    doubts[entry] = if @value(entry) == typed { :kept } else { :loose }
  }

  Repair { ..self, doubts }
}

// Records that these entries weren't solved for, apart from any that the repair changed.
fn Repair.leaving(self, original: Recipe, entries: [Place]) -> Repair {
  claim identical(result, Repair { ..self, doubts: result.doubts })

  @doubting(original, entries.filter(entry => not @changed.has(entry)))
}

pub type NoRepair =
  | no_order_claimed
  | too_few_stages
  | not_found  // no values were found for the blank and suspect entries, even with one typo
  | undecided(List<Place>)  // none would do without a typo, and these couldn't be tried as one
  | ambiguous(List<Repair>)  // each of these would do
  | nonlinear(Impasse)  // some entries couldn't be solved for
  | too_few_places(Rounding)  // rounding spoils the repair, or one of several choices

pub data Impasse {
  unsolved: List<Place>,  // the blank and suspect entries that couldn't be solved for
  typos: List<Place>,     // the unmarked entries that a mark would get repaired
}

pub data Rounding {
  places: Size,
  kept: List<Repair>,  // the choices that still do, with their numbers rounded
  lost: List<Repair>,  // the others, with their numbers as they were solved
}

// What the user asked for, which stays the same throughout a search.
data Search { table: Recipe, tolerance: Tolerance? = none, chosen_places: Size? = none }

// Finds a repair, and rounds its new numbers if the user chose their places.
pub fn find(table: Recipe, tolerance: Tolerance? = none, chosen_places: Size? = none) -> Repair {
  claim if succeeds { is_sound(table, result, tolerance) }
  claim if fails NoRepair(reason) { has_sound_choices(table, reason, tolerance) }

  search = Search { table, tolerance, chosen_places }
  places = chosen_places else return search.run()

  // The rounding comes last, or too few places would rule out the real mistake and put the blame on
  // another entry.
  solved: List<Repair> = [search.run()] catch :ambiguous(repairs) { repairs }
  search.round_all(solved, places)
}

// If several would do, we can't tell which entry was mistyped, so it fails.
fn only_repair(repairs: [Repair]) -> Repair? {
  claim if succeeds and result is some(repair) {
    repairs.size == 1 and identical(repair, repairs[0])
  }

  claim if fails NoRepair.ambiguous(choices) { identical(choices, repairs) }

  if repairs.size > 1 { fail NoRepair.ambiguous(copy repairs) }
  repairs.first()
}
