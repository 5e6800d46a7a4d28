// The arithmetic of written numbers, and why a mark is never taken for part of one.
part of notation

pub proof fn digits_join(whole: [u8], places: [u8]) {
  claim are_digits(whole + places) == (are_digits(whole) and are_digits(places))
  claim value_of_digits(whole + places, 10)
    == value_of_digits(whole, 10) * Int(10).power(places.size) + value_of_digits(places, 10)

  if places.size > 0 { digits_join(whole, places[..places.size - 1]) }
}

pub proof fn fractions_multiply(x: Ratio, a: Fraction, y: Ratio, b: Fraction, found: Fraction) {
  spec top = a.numerator.value() * b.numerator.value()
  spec bottom = a.denominator.value() * b.denominator.value()

  require theory.equals(x, a), theory.equals(y, b), found.is_ratio(top, bottom)

  claim theory.equals(theory.times(x, y), found)

  theory.ratios_compare(
    theory.times(x, y),
    top,
    bottom,
    found.numerator.value(),
    found.denominator.value(),
  )
}

pub proof fn fractions_divide(x: Ratio, a: Fraction, y: Ratio, b: Fraction, found: Fraction) {
  require theory.equals(x, a), theory.equals(y, b), y.top > 0
  require found.is_ratio(
    a.numerator.value() * b.denominator.value(),
    a.denominator.value() * b.numerator.value(),
  )
  claim theory.equals(quotient(x, y), found)

  theory.ratios_multiply(
    x,
    a.numerator.value(),
    a.denominator.value(),
    Ratio { top: y.bottom, bottom: y.top },
    b.denominator.value(),
    b.numerator.value(),
  )
  theory.ratios_compare(
    quotient(x, y),
    a.numerator.value() * b.denominator.value(),
    a.denominator.value() * b.numerator.value(),
    found.numerator.value(),
    found.denominator.value(),
  )
}

pub proof fn powers_agree(exponent: Int) {
  claim big.power(10, exponent) == Int(10).power(exponent)
}

spec fn has_mark(text: [u8]) -> Bool { text.has('!') or text.has('?') }

pub proof fn numbers_have_no_mark(text: [u8]) {
  claim if has_mark(text) { number_value(text) is none }
}
