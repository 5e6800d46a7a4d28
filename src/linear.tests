// Returns constant + p c[1] + q c[2].
fn line(constant: Int, p: Int, q: Int) -> Linear {
  var sum = Linear.of(Fraction.whole(constant))
  sum.add_multiple(Fraction.whole(p), Linear.unknown(:c(0)))
  sum.add_multiple(Fraction.whole(q), Linear.unknown(:c(1)))
  sum
}

test "an unknown is eliminated, along with any that cancel" {
  var expression = line(1, 4, 6)
  expression.eliminate(:c(0), line(-5, 2, 1))
  expect expression == line(11, 0, 4) and expression.unknowns() == [:c(1)]

  expression = line(1, 4, 6)
  expression.eliminate(:c(0), line(0, 2, 3))
  expect expression.is_constant() and expression.constant == Fraction.whole(1)
}

test "a product is linear if either side is constant" {
  unknown = Term.linear(line(1, 2, 0))
  expect unknown.times(Term.whole(3)) == :linear(line(3, 6, 0))
  expect Term.whole(3).times(unknown) == :linear(line(3, 6, 0))
  expect unknown.times(unknown) == :nonlinear
  expect Term.nonlinear.times(Term.whole(3)) == :nonlinear
  expect dot([Term.whole(0), Term.whole(2)], [:nonlinear, unknown]) == :linear(line(2, 4, 0))
}

test "least squares shares out a disagreement, and leaves an unknown that it doesn't need at zero" {
  unknowns: List<Place> = [:c(0), :c(1)]
  best = least_squares([line(-1, 1, 0), line(-2, 0, 1), line(-6, 1, 1)], unknowns, 10)
  expect best.values() == [Fraction.whole(2), Fraction.whole(3)]
  expect least_squares([line(-4, 1, 1)], unknowns, 10).values()
    == [Fraction.whole(4), Fraction.whole(0)]
}
