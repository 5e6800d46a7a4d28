// What the words of a table mean. Only claims use this, and it shares nothing with the reader.
part proofs/notation

import big
import ./fraction { Fraction }
import ./recipe { Entry }
import ./theory { Ratio }

// Whether the word has this entry's number and mark.
pub spec fn spells_entry(word: [u8], entry: Entry) -> Bool {
  match entry {
    :blank => word == "?"
    :given(value, :unmarked) => is_exact(value, number_value(word))
    :given(value, :suspect) => is_exact(value, marked_value(word, '?'))
    :given(value, :trusted) => is_exact(value, marked_value(word, '!'))
  }
}

pub spec fn is_entry(word: [u8]) -> Bool {
  word == "?"
    or number_value(word) is not none
    or marked_value(word, '?') is not none
    or marked_value(word, '!') is not none
}

pub spec fn are_same_trusted_number(word: [u8], other: [u8]) -> Bool {
  marked_value(word, '!') is some(x)
    and marked_value(other, '!') is some(y)
    and theory.is_ratio(x, y.top, y.bottom)
}

spec fn marked_value(word: [u8], mark: u8) -> Ratio? {
  if word.last() == mark { number_value(word[..word.size - 1]) } else { none }
}

// Whether the number that was read is exactly the one that was meant, or there's neither.
pub spec fn is_exact(read: Fraction?, meant: Ratio?) -> Bool {
  value = meant else return read is none
  read is some(number) and theory.equals(value, number)
}

// A number may have one sign. Text that isn't a number has no value.
pub spec fn number_value(text: [u8]) -> Ratio? {
  if text.starts_with("-") { return negated(try unsigned_value(text[1..])) }
  if text.starts_with("−") { return negated(try unsigned_value(text["−".size..])) }
  if text.starts_with("+") { unsigned_value(text[1..]) } else { unsigned_value(text) }
}

spec fn negated(x: Ratio) -> Ratio { Ratio { top: -x.top, bottom: x.bottom } }

// A decimal, or one divided by another that isn't zero.
pub spec fn unsigned_value(text: [u8]) -> Ratio? {
  slash = text.find('/') else return decimal_value(text)
  dividend = try decimal_value(text[..slash])
  divisor = try decimal_value(text[slash + 1..])
  if divisor.top == 0 { none } else { quotient(dividend, divisor) }
}

pub spec fn quotient(x: Ratio, y: Ratio) -> Ratio {
  Ratio { top: x.top * y.bottom, bottom: x.bottom * y.top }
}

// A plain decimal, which a letter and an exponent may follow.
pub spec fn decimal_value(text: [u8]) -> Ratio? {
  claim if result is some(value) { value.top >= 0 and value.bottom > 0 }

  letter = text.find_where(byte => byte is 'e' | 'E' | 'd' | 'D') else return plain_value(text)
  theory.times(try plain_value(text[..letter]), try scale_value(text[letter + 1..]))
}

// The power of ten that an exponent stands for. It may have one sign.
pub spec fn scale_value(text: [u8]) -> Ratio? {
  claim if result is some(value) { value.top > 0 and value.bottom > 0 }

  if text.starts_with("-") { return Ratio { top: 1, bottom: try ten_to(text[1..]) } }
  if text.starts_with("−") {
    return Ratio { top: 1, bottom: try ten_to(text["−".size..]) }
  }

  Ratio { top: try ten_to(if text.starts_with("+") { text[1..] } else { text }), bottom: 1 }
}

pub spec fn ten_to(digits: [u8]) -> Int? {
  if not (1 <= digits.size <= 3 and are_digits(digits)) { return none }
  Int(10).power(value_of_digits(digits, 10))
}

// The whole part, plus the digits after the point over a power of ten. One of them may be missing.
pub spec fn plain_value(text: [u8]) -> Ratio? {
  claim if result is some(value) { value.top >= 0 and value.bottom > 0 }

  (whole, after_point) = text.cut('.')
  places = after_point else []
  if whole.size + places.size == 0 or not (are_digits(whole) and are_digits(places)) { return none }
  theory.plus(
    Ratio { top: value_of_digits(whole, 10), bottom: 1 },
    Ratio { top: value_of_digits(places, 10), bottom: Int(10).power(places.size) },
  )
}

pub spec fn are_digits(text: [u8]) -> Bool {
  every byte in text { '0' <= byte <= '9' }
}
