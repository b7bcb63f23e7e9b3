// Reads a length of time exactly. The library knows the spellings and the units, but it rounds, and
// even its NanoDuration drops the last digit of 1.0000000001s. So the digits are added up here.
import time
import ./timing { Micros }

pub type Flaw = malformed | too_fine

// One number and its unit, such as the 30.5m of 1h30.5m. The unit is in nanoseconds.
type Term { whole: Str, fraction: Str, unit: Int }

const number_chars = ascii_set("0123456789.")

pub fn parse(word: Str) -> Micros {
  if time.parse_duration(word) is none { fail Flaw.malformed }
  terms = terms_of(word)
  var nanos = i128(add_fractions(terms))
  for term in terms {
    var count = i128(0)
    for digit in term.whole.bytes { count = count * 10 + (digit - '0') }
    nanos += count * term.unit
  }

  if nanos % 1_000 != 0 { fail Flaw.too_fine }
  micros = Int(nanos / 1_000)
  if word.starts_with("-") { -micros } else { micros }
}

// Takes apart a word that the library has accepted.
fn terms_of(word: Str) -> List<Term> {
  var terms = List<Term>(), rest = word[word.bytes.find_in_or_end(number_chars)..]
  if rest == "0" { return terms }  // It's the only number that needs no unit.
  while not rest.is_empty() {
    number = rest[..rest.bytes.skip(0, number_chars)]
    rest = rest[number.size..]
    unit = rest[..rest.bytes.find_in_or_end(number_chars)]
    rest = rest[unit.size..]
    (whole, fraction) = number.cut('.')
    terms.push(Term { whole, fraction: fraction else "", unit: nanos_in(unit) })
  }

  terms
}

// A unit has as many nanoseconds as a thousand of it have microseconds. ISO 8601 writes its units
// in capitals, with a T after the days, as in P1DT2H.
fn nanos_in(unit: Str) -> Int {
  thousand = time.parse_duration("1000{unit.trim_suffix("T").lower_ascii()}")
    else panic("the library has accepted this unit")

  thousand.micros()
}

// Returns the fractions' total in nanoseconds, and fails if it isn't whole. It carries from the
// last decimal place to the first, as on paper, so there may be any number of places.
fn add_fractions(terms: [Term]) -> Int {
  places = terms.map(term => term.fraction.size).max() else 0
  var carry = 0
  for place in reverse 0..places {
    for term in terms {
      if term.fraction.get(place) is some(digit) { carry += Int(digit - '0') * term.unit }
    }

    if carry % 10 != 0 { fail Flaw.too_fine }
    carry /= 10
  }

  carry
}
