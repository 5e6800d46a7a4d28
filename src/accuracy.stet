// The precisions and thresholds that solving a rounded table goes by, and the reason for each.
part of solver

// Each stage of the work keeps this many more places than the next, so that its own rounding
// doesn't show there.
const guard_places = 10

// Most fits need one step or none. More only help if the tolerance is close to the table's error.
const max_fit_steps = 20

// In trials on published tables, elimination magnified the rounding up to a thousand times, and
// few real coefficients were below 1e-5.
const max_magnification = Fraction.whole(1000)
const least_real_coefficient = Fraction.unit(5)

// An entry that moves by the tolerance changes an error by that times a slope. This leaves room for
// the slopes of a table whose entries run into thousands.
const max_slope = Fraction.whole(1_000_000)

// An entry that could move by more than this 0.1 is loose. That catches one that the exact table
// leaves free, and passes one that the rounding only blurs.
const max_settled_move = Fraction.unit(1)

// How accurate a fit has to be.
data Accuracy {
  tolerance: Tolerance,
  bound: Fraction,  // the largest error that will do: the tolerance, or more for a near miss
  chosen_places: Size? = none,
}

// A table is a near miss if one more entry might repair it by moving as little as the tolerance.
fn Accuracy.near_miss(tolerance: Tolerance) -> Accuracy {
  Accuracy { tolerance, bound: tolerance.bound.mul(max_slope) }
}

// The places of a proposed value, which are usually the ones that are written. If the user chose
// those, the value is rounded to them later, and a fit's own error mustn't tip an exact half.
fn Accuracy.value_places(self) -> Size {
  chosen = @chosen_places else return @tolerance.places()
  max(@tolerance.places(), chosen) + guard_places
}

// A fit rounds as it goes, or each step would lengthen its numbers. The terms that it builds a
// condition from are multiples of one over this.
fn Accuracy.term_scale(self) -> Integer { fraction.power_of_ten(@value_places() + guard_places) }

// The equations that a fit solves need more places than their terms. It may divide one by a
// coefficient as small as the tolerance, whose places cover that loss and a guard as well.
fn Accuracy.equation_scale(self) -> Integer {
  fraction.power_of_ten(@value_places() + @tolerance.places())
}

// Finding the loose entries works with squares as small as the tolerance's, which has twice the
// places. No value comes of it, so the places that the user chose don't matter.
fn square_scale(tolerance: Tolerance) -> Integer { fraction.power_of_ten(2 * tolerance.places()) }

// A coefficient that's no larger than this is likely to be a zero that rounding has spoiled.
fn Accuracy.likely_noise(self) -> Fraction {
  magnified = @tolerance.bound.mul(max_magnification)
  if magnified.is_within(least_real_coefficient) {
    magnified
  } else if @tolerance.bound.is_within(least_real_coefficient) {
    least_real_coefficient
  } else {
    @tolerance.bound
  }
}
