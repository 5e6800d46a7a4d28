// Linear expressions in a table's unknown entries.
import big { Integer }
import ./fraction { Fraction, exact_quotient }
import ./recipe { Place }

// A constant plus multiples of unknowns. No coefficient is zero, so terms that cancel are gone.
//
// The numbers share one denominator, since greatest common divisors would take most of the time.
// Arithmetic lets it grow, so a result that's kept should be reduced or rounded.
pub type Linear { top: Integer, tops: Map<Place, Integer>, bottom: Integer }

pub fn Linear.of(constant: Fraction) -> Linear {
  Linear { top: constant.numerator, tops: Map(), bottom: constant.denominator }
}

pub fn Linear.zero() -> Linear { Linear.of(Fraction.whole(0)) }

pub fn Linear.unknown(place: Place) -> Linear {
  Linear { ..Linear.zero(), tops: Map.of_pairs([(place, Integer.from_int(1))]) }
}

pub fn Linear.constant(self) -> Fraction { Fraction.ratio(@top, @bottom) }
pub fn Linear.unknowns(self) -> List<Place> { @tops.keys() }
pub fn Linear.is_constant(self) -> Bool { @tops.is_empty() }
pub fn Linear.is_zero(self) -> Bool { @is_constant() and @top.is_zero() }

// The first of these unknowns that has the largest coefficient, and that coefficient's size.
pub fn Linear.steepest(self, among: Set<Place>) -> (Place, Fraction)? {
  var steepest: Place? = none, largest = Integer.from_int(0)
  for place, top in @tops {
    if top.magnitude.compare(largest.magnitude) > 0 and among.has(place) {
      steepest = place
      largest = top.abs()
    }
  }

  (try steepest, Fraction.ratio(largest, @bottom))
}

pub fn Linear.add_multiple(edit self, factor: Fraction, other: Linear) {
  @add_ratio(factor.numerator, factor.denominator, other)
}

// Adds the other expression times top/bottom.
fn Linear.add_ratio(edit self, top: Integer, bottom: Integer, other: Linear) {
  wanted = bottom.mul(other.bottom)
  if @is_zero() { @bottom = wanted }
  if wanted == @bottom { return @add_tops(top, other) }

  ratio = Fraction.ratio(wanted, @bottom)
  @expand(ratio.numerator)
  @add_tops(top.mul(ratio.denominator), other)
}

fn Linear.add_tops(edit self, factor: Integer, other: Linear) {
  @top = @top.add(factor.mul(other.top))
  var has_zero = false
  for place, top in other.tops {
    edit sum = @tops.get_or_insert_by(place, () => Integer.from_int(0))
    sum = sum.add(factor.mul(top))
    has_zero = has_zero or sum.is_zero()
  }

  if has_zero { @tops.retain((_, top) => not top.is_zero()) }
}

// Multiplies the numerators and the denominator by a positive number.
fn Linear.expand(edit self, factor: Integer) {
  if factor.to_int() == 1 { return }
  @replace_tops(@bottom.mul(factor), top => top.mul(factor))
}

fn Linear.replace_tops(edit self, bottom: Integer, new_top: fn(Integer) -> Integer) {
  @top = new_top(@top)
  for _, edit top in @tops { top = new_top(top) }
  @tops.retain((_, top) => not top.is_zero())
  @bottom = bottom
}

// Uses `equation = 0`, which has to mention the unknown, to take that unknown out of this.
pub fn Linear.eliminate(edit self, unknown: Place, equation: Linear) {
  top = copy (@tops.get(unknown) else return)
  pivot = equation.tops[unknown]
  @expand(pivot.abs())
  @add_tops(if pivot.negative { top } else { top.neg() }, equation)
}

pub fn Linear.evaluate(self, value_of: fn(Place) -> Fraction) -> Fraction {
  var sum = Linear { top: @top, tops: Map(), bottom: @bottom }
  for place, top in @tops { sum.add_ratio(top, @bottom, Linear.of(value_of(place))) }
  sum.constant()
}

pub fn Linear.reduce(edit self) {
  var common = @bottom.magnitude.gcd(@top.magnitude)
  for _, top in @tops { common = common.gcd(top.magnitude) }
  factor = common.to_integer()
  if factor.to_int() == 1 { return }
  @replace_tops(exact_quotient(@bottom, factor), top => exact_quotient(top, factor))
}

// Rounds each number to a multiple of 1/scale.
pub fn Linear.round(edit self, scale: Integer) {
  if @bottom == scale or @is_zero() { return }
  ratio = Fraction.ratio(scale, @bottom)
  @replace_tops(scale, top => {
    top.mul(ratio.numerator).div_rounded(ratio.denominator, :half_up)
      else panic("a denominator isn't zero")
  })
}

// How much of an expression is worth keeping, if the table is rounded.
pub data Precision {
  scale: Integer,   // numbers are rounded to multiples of 1/scale
  noise: Fraction,  // a coefficient that's no larger is taken to be zero
}

pub fn Linear.trim(edit self, precision: Precision) {
  (noise, limit) = (precision.noise, precision.noise.numerator.mul(@bottom))
  @tops.retain((_, top) => top.abs().mul(noise.denominator).compare(limit) > 0)
  @round(precision.scale)
}

// The multiples of 1/scale that make the sum of the expressions' squares least. An unknown that
// isn't needed for that is zero.
pub fn least_squares(
  expressions: [Linear],
  unknowns: [Place],
  scale: Integer,
) -> Map<Place, Fraction> {
  var values = Map.of(unknowns, place => (place, Linear.unknown(place)))
  for _, edit value in values { value.round(scale) }
  for unknown in unknowns {
    var derivative = Linear.zero()
    derivative.add_derivative(expressions, unknown)

    var equation = Linear { top: derivative.top, tops: Map(), bottom: derivative.bottom }
    for place, top in derivative.tops { equation.add_ratio(top, derivative.bottom, values[place]) }

    if not equation.tops.has(unknown) { continue }
    for _, edit value in values {
      value.eliminate(unknown, equation)
      value.round(scale)
    }
  }

  Map.of(unknowns, place => (place, values[place].constant()))
}

// Adds half the derivative of the sum of the expressions' squares.
pub fn Linear.add_derivative(edit self, expressions: [Linear], unknown: Place) {
  for expression in expressions {
    if expression.tops.get(unknown) is some(slope) {
      @add_ratio(slope, expression.bottom, expression)
    }
  }
}

// The diagonal of a positive definite matrix's inverse. Each row is an expression's coefficients.
pub fn inverse_diagonal(take rows: Map<Place, Linear>, scale: Integer) -> Map<Place, Fraction> {
  // Each step solves one row for its own unknown, whose name then stands for that row's value.
  for pivot in rows.keys() {
    var solved = replace(edit rows[pivot], Linear.unknown(pivot))
    own = replace(edit solved.tops[pivot], solved.bottom.neg())
    solved.replace_tops(own, top => top.neg())
    for _, edit row in rows {
      top = row.tops.swap_remove(pivot) else continue
      row.add_ratio(top, copy row.bottom, solved)
      row.round(scale)
    }
  }

  Map.of(rows.keys(), place => (place, rows[place].coefficient(place)))
}

fn Linear.coefficient(self, unknown: Place) -> Fraction {
  Fraction.ratio(@tops.get(unknown) else return Fraction.whole(0), @bottom)
}

// An expression that may have stopped being linear. Nothing more is kept about one that has.
pub type Term = linear(Linear) | nonlinear

pub fn Term.whole(number: Int) -> Term { :linear(Linear.of(Fraction.whole(number))) }

fn Term.is_zero(self) -> Bool { self is :linear(value) and value.is_zero() }

// If the unknowns stand for small changes, a product of two is too small to matter.
pub type Products = nonlinear | negligible

pub fn Term.times(self, other: Term, products: Products = :nonlinear) -> Term {
  var product = Linear.zero()
  if product.add_product(self, other, products) { :linear(product) } else { :nonlinear }
}

pub fn dot(row: [Term], weights: [Term], products: Products = :nonlinear) -> Term {
  var sum = Linear.zero()
  for at, entry in row {
    if not sum.add_product(entry, weights[at], products) { return :nonlinear }
  }

  :linear(sum)
}

// Returns false if the product isn't linear.
fn Linear.add_product(edit self, first: Term, second: Term, products: Products) -> Bool {
  // Zero wipes out even a nonlinear term, and tables are full of zeros.
  if first.is_zero() or second.is_zero() { return true }
  :linear(x) = first else return false
  :linear(y) = second else return false
  if x.is_constant() {
    @add_ratio(x.top, x.bottom, y)
  } else if y.is_constant() {
    @add_ratio(y.top, y.bottom, x)
  } else if products == :negligible {
    @add_ratio(x.top, x.bottom, y)
    @add_ratio(y.top, y.bottom, Linear { ..x, top: Integer.from_int(0) })
  } else {
    return false
  }

  true
}
