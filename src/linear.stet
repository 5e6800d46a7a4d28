// Linear expressions in a table's unknown entries.
import ./fraction { Fraction }
import ./recipe { Place }

// A constant plus multiples of unknowns. No coefficient is zero, so terms that cancel are gone.
pub type Linear { pub readonly constant: Fraction, pub readonly coefficients: Map<Place, Fraction> }

pub fn Linear.of(constant: Fraction) -> Linear { Linear { constant, coefficients: Map() } }

pub fn Linear.unknown(place: Place) -> Linear {
  Linear { constant: Fraction.whole(0), coefficients: Map.of_pairs([(place, Fraction.whole(1))]) }
}

pub fn Linear.unknowns(self) -> List<Place> { @coefficients.keys() }
pub fn Linear.is_constant(self) -> Bool { @coefficients.is_empty() }
pub fn Linear.is_zero(self) -> Bool { @is_constant() and @constant.is_zero() }

pub fn Linear.add_multiple(edit self, factor: Fraction, other: Linear) {
  @constant = @constant.add(factor.mul(other.constant))
  for place, coefficient in other.coefficients {
    edit sum = @coefficients.get_or_insert(place, Fraction.whole(0))
    sum = sum.add(factor.mul(coefficient))
  }

  @coefficients.retain((_, coefficient) => not coefficient.is_zero())
}

fn Linear.scaled(self, factor: Fraction) -> Linear {
  var product = Linear.of(Fraction.whole(0))
  product.add_multiple(factor, self)
  product
}

// Uses `equation = 0`, which has to mention the unknown, to take that unknown out of this.
pub fn Linear.eliminate(edit self, unknown: Place, equation: Linear) {
  coefficient = @coefficients.get(unknown) else return
  @add_multiple(coefficient.div(equation.coefficients[unknown]).neg(), equation)
}

pub fn Linear.evaluate(self, value_of: fn(Place) -> Fraction) -> Fraction {
  var sum = @constant
  for place, coefficient in @coefficients { sum = sum.add(coefficient.mul(value_of(place))) }
  sum
}

pub fn Linear.rounded(take self, places: Size) -> Linear {
  @constant = @constant.rounded(places)
  for _, edit coefficient in @coefficients { coefficient = coefficient.rounded(places) }
  @coefficients.retain((_, coefficient) => not coefficient.is_zero())
  self
}

// How much of an expression is worth keeping, if the table is rounded.
pub data Precision {
  places: Size,
  noise: Fraction,  // a coefficient that's no larger is taken to be zero
}

pub fn Linear.trim(edit self, precision: Precision) {
  @coefficients.retain((_, coefficient) => not coefficient.is_within(precision.noise))
  self = @rounded(precision.places)
}

// The values, to this many places, that make the sum of the expressions' squares least. An unknown
// that isn't needed for that is zero.
pub fn least_squares(
  expressions: [Linear],
  unknowns: [Place],
  places: Size,
) -> Map<Place, Fraction> {
  var values = Map.of(unknowns, place => (place, Linear.unknown(place)))
  for unknown in unknowns {
    var derivative = Linear.of(Fraction.whole(0))
    for expression in expressions {
      if expression.coefficients.get(unknown) is some(slope) {
        derivative.add_multiple(slope, expression)
      }
    }

    var equation = Linear.of(derivative.constant)
    for place, coefficient in derivative.coefficients {
      equation.add_multiple(coefficient, values[place])
    }

    if not equation.coefficients.has(unknown) { continue }
    for _, edit value in values {
      value.eliminate(unknown, equation)
      value = value.rounded(places)
    }
  }

  Map.of(unknowns, place => (place, values[place].constant))
}

// An expression that may have stopped being linear. Nothing more is kept about one that has.
pub type Term = linear(Linear) | nonlinear

pub fn Term.whole(number: Int) -> Term { :linear(Linear.of(Fraction.whole(number))) }

fn Term.is_zero(self) -> Bool { self is :linear(value) and value.is_zero() }

pub fn Term.times(self, other: Term) -> Term {
  // Zero wipes out even a nonlinear term, and tables are full of zeros.
  if @is_zero() or other.is_zero() { return Term.whole(0) }
  (:linear(x), :linear(y)) = (self, other) else return :nonlinear
  if x.is_constant() { return :linear(y.scaled(x.constant)) }
  if y.is_constant() { return :linear(x.scaled(y.constant)) }
  :nonlinear
}

pub fn dot(row: [Term], weights: [Term]) -> Term {
  var sum = Linear.of(Fraction.whole(0))
  for at, entry in row {
    :linear(product) = entry.times(weights[at]) else return :nonlinear
    if not product.is_zero() { sum.add_multiple(Fraction.whole(1), product) }
  }

  :linear(sum)
}
