// Exact fractions of any size.
import big { Integer }
import system
import ./notation
import ./theory

// A fraction in lowest terms, so `==` compares values.
pub type Fraction { pub readonly numerator: Integer, pub readonly denominator: Integer }
  claim @denominator.value() > 0

pub Fraction is Shown {
  fn text(self) -> Text {
    // What's printed means exactly this number.
    claim notation.is_exact(self, notation.number_value(result))

    if @denominator.to_int() == 1 { "{@numerator}" } else { "{@numerator}/{@denominator}" }
  }
}

// Whether this fraction equals top/bottom.
pub spec fn Fraction.is_ratio(self, top: Int, bottom: Int) -> Bool {
  @numerator.value() * bottom == top * @denominator.value()
}

pub fn Fraction.whole(number: Int) -> Fraction {
  Fraction { numerator: Integer.from_int(number), denominator: Integer.from_int(1) }
}

pub fn Fraction.ratio(top: Integer, bottom: Integer) -> Fraction {
  require not bottom.is_zero()
  claim result.is_ratio(top.value(), bottom.value())

  common = top.magnitude.gcd(bottom.magnitude).to_integer()
  numerator = exact_quotient(top, common)
  denominator = exact_quotient(bottom, common)
  if denominator.negative {
    Fraction { numerator: numerator.neg(), denominator: denominator.neg() }
  } else {
    Fraction { numerator, denominator }
  }
}

// Divides a number by one of its factors.
pub fn exact_quotient(number: Integer, factor: Integer) -> Integer {
  claim result.value() * factor.value() == number.value()

  division = number.div_rem_truncated(factor) else panic("a factor isn't zero")
  if not division.remainder.is_zero() { panic("a factor leaves no remainder") }
  division.quotient
}

pub fn Fraction.is_zero(self) -> Bool { @numerator.is_zero() }

// The same as `==`, but proofs about it needn't know that a fraction is in lowest terms.
pub fn Fraction.equals(self, other: Fraction) -> Bool {
  @numerator.mul(other.denominator).compare(other.numerator.mul(@denominator)) == 0
}

// Whether this number's size is at most the bound.
pub fn Fraction.is_within(self, bound: Fraction) -> Bool {
  claim result == theory.is_within(theory.exactly(self), bound)

  @numerator.abs().mul(bound.denominator).compare(bound.numerator.mul(@denominator)) <= 0
}

pub fn Fraction.neg(self) -> Fraction {
  Fraction { numerator: @numerator.neg(), denominator: @denominator }
}

pub fn Fraction.abs(self) -> Fraction {
  Fraction { numerator: @numerator.abs(), denominator: @denominator }
}

pub fn Fraction.add(self, other: Fraction) -> Fraction {
  claim result.is_ratio(
    @numerator.value() * other.denominator.value() + other.numerator.value() * @denominator.value(),
    @denominator.value() * other.denominator.value(),
  )

  Fraction.ratio(
    @numerator.mul(other.denominator).add(other.numerator.mul(@denominator)),
    @denominator.mul(other.denominator),
  )
}

pub fn Fraction.sub(self, other: Fraction) -> Fraction { @add(other.neg()) }

pub fn Fraction.mul(self, other: Fraction) -> Fraction {
  Fraction.ratio(@numerator.mul(other.numerator), @denominator.mul(other.denominator))
}

pub fn Fraction.div(self, divisor: Fraction) -> Fraction {
  require not divisor.is_zero()
  claim result.is_ratio(
    @numerator.value() * divisor.denominator.value(),
    @denominator.value() * divisor.numerator.value(),
  )

  Fraction.ratio(@numerator.mul(divisor.denominator), @denominator.mul(divisor.numerator))
}

// Reads forms such as 3, -7/24, 0.125, 5e-1 and 1.d0/6.d0, exactly as they're written.
pub fn Fraction.parse(text: Str) -> Fraction? {
  // Every number is accepted and none is rounded, and all other text is refused.
  claim notation.is_exact(result, notation.number_value(text))

  if strip_minus(text) is some(unsigned) {
    return parse_unsigned(unsigned).map(value => value.neg())
  }

  parse_unsigned(text.trim_prefix("+"))
}

// Text that's copied from a paper often has the typographic minus sign.
fn strip_minus(text: Str) -> Str? { text.strip_prefix("-") else text.strip_prefix("−") }

fn parse_unsigned(text: Str) -> Fraction? {
  claim notation.is_exact(result, notation.unsigned_value(text))

  (top, bottom) = text.cut('/')
  dividend = try parse_decimal(top)
  divisor = try parse_decimal(bottom else "1")
  prove notation.decimal_value("1") is some(one) and one.top == 1 and one.bottom == 1
  if divisor.is_zero() { return none }
  quotient = dividend.div(divisor)
  proof {
    if notation.decimal_value(top) is some(x)
        and notation.decimal_value(bottom else "1") is some(y) {
      notation.fractions_divide(x, dividend, y, divisor, quotient)
    }
  }

  quotient
}

fn parse_decimal(text: Str) -> Fraction? {
  claim notation.is_exact(result, notation.decimal_value(text))

  letter =
    text.bytes.find_where(byte => byte is 'e' | 'E' | 'd' | 'D') else return parse_plain(text)
  plain = try parse_plain(text[..letter])
  scale = try parse_scale(text[letter + 1..])
  product = plain.mul(scale)
  proof {
    if notation.plain_value(text[..letter]) is some(x)
        and notation.scale_value(text[letter + 1..]) is some(y) {
      notation.fractions_multiply(x, plain, y, scale, product)
    }
  }

  product
}

fn parse_scale(exponent: Str) -> Fraction? {
  claim notation.is_exact(result, notation.scale_value(exponent))

  one = Integer.from_int(1)
  if strip_minus(exponent) is some(digits) {
    return Fraction { numerator: one, denominator: try parse_power(digits) }
  }

  Fraction { numerator: try parse_power(exponent.trim_prefix("+")), denominator: one }
}

fn parse_power(digits: Str) -> Integer? {
  claim result?.value() == notation.ten_to(digits)

  if digits.size > 3 { return none }
  power_of_ten(try digits.parse_digits(10))
}

fn parse_plain(text: Str) -> Fraction? {
  claim notation.is_exact(result, notation.plain_value(text))

  (whole, after_point) = text.cut('.')
  places = after_point else ""
  proof notation.digits_join(whole, places)
  digits = try big.Nat.parse_decimal("{whole}{places}", system.no_limit)
  Fraction.ratio(digits.to_integer(), power_of_ten(places.size))
}

pub fn power_of_ten(exponent: Size) -> Integer {
  claim result.value() == Int(10).power(exponent)

  proof notation.powers_agree(exponent)
  Integer.from_int(10).pow(exponent)
}

// The first two digits and the exponent, as in -1.6e-3. It uses no float, so that a tiny number
// can't turn into zero.
pub fn Fraction.scientific(self) -> Text {
  if @is_zero() { return "0" }

  (digits, exponent) = @leading_digits()
  "{@sign_text()}{digits[..1]}.{digits[1..2]}e{exponent}"
}

// At least two digits, from the first that isn't zero, and the power of ten that it stands for.
pub fn Fraction.leading_digits(self) -> (Text, Int) {
  require not @is_zero()

  shift = @denominator.decimal().size + 1
  scaled = @numerator.abs().mul(power_of_ten(shift)).div_rem_truncated(@denominator)
    else panic("a denominator isn't zero")
  digits = scaled.quotient.decimal()
  (digits, digits.size - 1 - shift)
}

fn Fraction.sign_text(self) -> Str {
  if @numerator.negative { "-" } else { "" }
}

// A 1 in this decimal place.
pub fn Fraction.unit(places: Size) -> Fraction {
  Fraction.ratio(Integer.from_int(1), power_of_ten(places))
}

// Halves go away from zero.
pub fn Fraction.rounded(self, places: Size) -> Fraction {
  Fraction.ratio(@rounded_units(places), power_of_ten(places))
}

fn Fraction.rounded_units(self, places: Size) -> Integer {
  @numerator.mul(power_of_ten(places)).div_rounded(@denominator, :half_up)
    else panic("a denominator isn't zero")
}

// A fraction, or else a plain decimal with no trailing zeros, if it's been rounded to some places.
pub fn Fraction.written(self, rounded_to: Size?) -> Text {
  places = rounded_to else return "{self}"
  digits = @rounded_units(places).abs().decimal().pad_start(places + 1, '0')
  point = digits.size - places
  last = digits.bytes[point..].find_last_where(digit => digit != '0')
    else return "{@sign_text()}{digits[..point]}"
  "{@sign_text()}{digits[..point]}.{digits[point..point + last + 1]}"
}
