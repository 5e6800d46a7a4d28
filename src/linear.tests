// Returns constant + p c[1] + q c[2].
fn line(constant: Int, p: Int, q: Int) -> Linear {
  var sum = Linear.of(Fraction.whole(constant))
  sum.add_multiple(Fraction.whole(p), Linear.unknown(:c(0)))
  sum.add_multiple(Fraction.whole(q), Linear.unknown(:c(1)))
  sum
}

test "an unknown is eliminated, along with any that cancel" {
  var expression = line(1, 4, 6)
  expression.eliminate(:c(0), line(-5, 2, 1))
  expression.reduce()
  expect expression == line(11, 0, 4) and expression.unknowns() == [:c(1)]

  expression = line(1, 4, 6)
  expression.eliminate(:c(0), line(0, 2, 3))
  expect expression.is_constant() and expression.constant() == Fraction.whole(1)
}

test "a product is linear if either side is constant" {
  unknown = Term.linear(line(1, 2, 0))
  expect unknown.times(Term.whole(3)) == :linear(line(3, 6, 0))
  expect Term.whole(3).times(unknown) == :linear(line(3, 6, 0))
  expect unknown.times(unknown) == :nonlinear
  expect Term.nonlinear.times(Term.whole(3)) == :nonlinear
  expect dot([Term.whole(0), Term.whole(2)], [:nonlinear, unknown]) == :linear(line(2, 4, 0))
}

test "least squares shares out a disagreement, and leaves an unknown that it doesn't need at zero" {
  unknowns: List<Place> = [:c(0), :c(1)]
  scale = fraction.power_of_ten(10)
  best = least_squares([line(-1, 1, 0), line(-2, 0, 1), line(-6, 1, 1)], unknowns, scale)
  expect best.values() == [Fraction.whole(2), Fraction.whole(3)]
  expect least_squares([line(-4, 1, 1)], unknowns, scale).values()
    == [Fraction.whole(4), Fraction.whole(0)]
}

test "a product of small changes is left out, and the rest of the product is kept" {
  expect Term.linear(line(2, 1, 0)).times(:linear(line(3, 4, 5)), :negligible)
    == :linear(line(6, 11, 10))
}

data Quotient { top: i8, bottom: u8 }

fn Quotient.value(self) -> Fraction { Fraction.whole(@top).div(Fraction.whole(Int(@bottom) + 1)) }

test "a shared denominator gives the values that separate fractions do" (
  terms: List<(Quotient, Bool)>,
  x: Quotient,
) {
  var sum = Linear.zero(), constant = Fraction.whole(0), slope = Fraction.whole(0)
  for (factor, is_constant) in terms {
    sum.add_multiple(factor.value(), if is_constant { line(1, 0, 0) } else { line(0, 1, 0) })
    edit total = if is_constant { constant } else { slope }
    total = total.add(factor.value())
  }

  expect sum.is_constant() == slope.is_zero()
  expect sum.evaluate(_ => x.value()) == constant.add(slope.mul(x.value()))
  sum.reduce()
  expect sum.evaluate(_ => x.value()) == constant.add(slope.mul(x.value()))
  sum.round(fraction.power_of_ten(1))
  expect sum.evaluate(_ => x.value()) == constant.rounded(1).add(slope.rounded(1).mul(x.value()))
}

test "the inverse's diagonal is found" {
  rows = Map.of_pairs([(Place.c(0), line(7, 2, 1)), (Place.c(1), line(0, 1, 3))])
  expect inverse_diagonal(rows, fraction.power_of_ten(10)).values().map(value => "{value}")
    == ["3/5", "2/5"]
}
