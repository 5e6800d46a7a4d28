// Decides whether other options might give the user a better answer.
import ./fraction { Fraction }
import ./recipe { Recipe }
import ./repair { Repair, Rounding, max_places }
import ./tolerance { Tolerance }

// The other entries' rounding adds up, so a correct entry may move by this many tolerances.
const rounding_reach = 100

// Whether an unmarked entry moves so little that it may be right, and the tolerance too tight.
pub fn may_be_rounding(original: Recipe, found: Repair, tolerance: Tolerance?) -> Bool {
  limit = (tolerance else return false).bound.mul(Fraction.whole(rounding_reach))
  found.changed.any(place => {
    original.entries[place] is :given(_, :unmarked)
      and found.distance(original, place).is_within(limit)
  })
}

// Without a tolerance, a repair only survives if its numbers can be written exactly.
pub fn could_use_more_places(rounding: Rounding, tolerance: Tolerance?) -> Bool {
  if rounding.places >= max_places { return false }
  tolerance is not none or rounding.lost.any(found => {
    found.changed.map(entry => found.value(entry)).all(value => value.rounded(max_places) == value)
  })
}
