// How far from exact the conditions of a rounded table may be.
import ./fraction { Fraction }
import ./notation

// The text is kept so that it can be printed as it was typed.
pub type Tolerance { typed: Text, pub readonly bound: Fraction }
  claim @bound.numerator.value() > 0
  claim notation.is_exact(@bound, notation.number_value(@typed))

pub Tolerance is Shown {
  fn text(self) -> Text { @typed }
}

pub type Refusal = not_a_number | no_order_claimed | out_of_range(order: Int)

// Reads a tolerance for a table that claims these orders.
pub fn Tolerance.parse(text: Str, orders: [Int]) -> Tolerance {
  claim if succeeds { notation.is_exact(result.bound, notation.number_value(text)) }

  bound = Fraction.parse(text) else fail Refusal.not_a_number
  order = orders.max() else fail Refusal.no_order_claimed
  if bound.numerator.sign() <= 0 or not is_below_right_sides(bound, order) {
    fail Refusal.out_of_range(order)
  }

  Tolerance { typed: text, bound }
}

// How many decimal places a solved value gets: ten past the tolerance's first digit that isn't
// zero.
pub fn Tolerance.places(self) -> Size {
  (_, exponent) = @bound.leading_digits()
  10 - exponent
}

// The smallest right side is 1/order!, and a left side of 0 would be within a bound as large as
// that. This stops early, since a mistyped order could have a factorial that's too large to work
// out.
fn is_below_right_sides(bound: Fraction, order: Int) -> Bool {
  var smallest = Fraction.whole(1)
  for factor in 1..=order {
    smallest = smallest.div(Fraction.whole(factor))
    if smallest.is_within(bound) { return false }
  }

  true
}
