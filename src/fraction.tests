fn of(top: Int, bottom: Int) -> Fraction {
  Fraction.ratio(Integer.from_int(top), Integer.from_int(bottom))
}

type Divisor = i16 where it != 0

test "arithmetic agrees with the school rules" (p: i16, q: Divisor, r: i16, s: Divisor) {
  (a, b, c, d) = (Int(p), Int(q), Int(r), Int(s))
  expect of(a, b).add(of(c, d)) == of(a * d + c * b, b * d)
  expect of(a, b).sub(of(c, d)) == of(a * d - c * b, b * d)
  expect of(a, b).mul(of(c, d)) == of(a * c, b * d)
  expect of(a, b).div(of(d, b)) == of(a, d)
  expect (of(a, b) == of(c, d)) == (a * d == c * b)
}

test "a fraction reads back from its text" (top: Int, bottom: Divisor) {
  expect Fraction.parse("{of(top, bottom)}") == of(top, bottom)
}

test "fractions print in lowest terms" { expect "{of(6, -4)} {of(0, -7)} {of(8, 4)}" == "-3/2 0 2" }

test "decimals and signs are read exactly" {
  expect Fraction.parse("0.125") == of(1, 8)
  expect Fraction.parse("-.5") == of(-1, 2)
  expect Fraction.parse("+1./6.") == of(1, 6)
  expect Fraction.parse("−7/24") == of(-7, 24)
  expect Fraction.parse("0.33333333333333333333333333333333") != of(1, 3)
  expect Fraction.parse("1{"0".repeat(6000)}/3{"0".repeat(6000)}") == of(1, 3)
}

test "a decimal keeps every digit, however far from the point" (whole: u32, zeros: u8, last: u8) {
  var tail = of(last, 1)
  for _ in 0..Int(zeros) + 3 { tail = tail.mul(of(1, 10)) }
  text = "{whole}.{"0".repeat(zeros)}{Int(last).zero_pad(3)}"
  expect Fraction.parse(text) == of(whole, 1).add(tail)
  expect Fraction.parse("-{text}/0.5") == of(whole, 1).add(tail).mul(of(-2, 1))
}

test "any decimal may have an exponent" {
  expect Fraction.parse("5{each("e", "E", "d", "D")}{each("-1", "−1", "-001")}") == of(1, 2)
  expect Fraction.parse("1.d0/3.d0") == of(1, 3)
  expect Fraction.parse("-0.075D+1") == of(-3, 4)
  expect Fraction.parse("1e3") == of(1000, 1)
  expect Fraction.parse(".1e-2/2e-0") == of(1, 2000)
  expect Fraction.parse("7e999") == Fraction.parse("7{"0".repeat(999)}")
  expect Fraction.parse("7e-999") == Fraction.parse("0.{"0".repeat(998)}7")
}

test "an exponent needs a decimal before it, and one to three digits" {
  expect Fraction.parse(each("e1", ".e1", "1/e1", "1e", "1e+", "1e1000", "1e-0001")) is none
  expect Fraction.parse(each("1e+-1", "1e-+1", "1e1.0", "1e1e1", "1ed1", "1f1", "1/0e1")) is none
}

test "anything else is refused" {
  text = each("", ".", "-", "--1", "+-1", "++1", "1/0", "1/0.0", "1/", "/2", "1/2/3", "1/-2")
  expect Fraction.parse(text) is none
  expect Fraction.parse(each("1.2.3", "1.-2", "1,5", "l/2", " 1")) is none
}

test "the scientific form has two digits at any size" {
  expect of(-1, 600).scientific() == "-1.6e-3"
  expect of(1, 1).scientific() == "1.0e0"
  expect of(1, 9).scientific() == "1.1e-1"
  expect of(12345, 1).scientific() == "1.2e4"
  expect Fraction.parse("0.{"0".repeat(499)}25").map(tiny => tiny.scientific()) == "2.5e-500"
}

test "halves are rounded away from zero, and written with no trailing zeros or point" {
  (thousandths, text) = each(
    (125, "0.13"),
    (-125, "-0.13"),
    (124, "0.12"),
    (-5, "-0.01"),
    (-4, "0"),
    (500, "0.5"),
    (9995, "10"),
    (-100_000, "-100"),
  )
  expect of(thousandths, 1000).rounded(2).written(2) == text
}

test "a rounded number is close, and reads back from its text" (
  top: Int,
  bottom: Divisor,
  places: u8,
) {
  rounded = of(top, bottom).rounded(places)
  half_unit = Fraction.parse("0.5e-{places}") else panic("a number")
  expect rounded.sub(of(top, bottom)).is_within(half_unit)
  expect Fraction.parse(rounded.written(places)) == rounded
}
