// How numbers and texts are written. Numbers are compared digit by digit, and never converted.
part proofs/values

fn is_digits(text: Str) -> Bool {
  not text.is_empty() and text.bytes.all(byte => byte.is_digit())
}

// Accepts 12, -0.50 and 17.5%.
pub fn is_number(written: Str) -> Bool {
  (whole, fraction) = written.trim_prefix("-").trim_suffix("%").cut('.')
  is_digits(whole) and (fraction is not some(digits) or is_digits(digits))
}

// A number's amount is numerator / 10^places. For -17.5%, that's -175 / 10^3.
pub spec fn numerator(written: [u8]) -> Int {
  magnitude = value_of_digits(written.filter(byte => byte.is_digit()), 10)
  if written.starts_with("-") { -magnitude } else { magnitude }
}

pub spec fn places(written: [u8]) -> Int {
  after_point = if written.find('.') is some(point) {
    written[point..].count(byte => byte.is_digit())
  } else {
    0
  }

  if written.ends_with("%") { after_point + 2 } else { after_point }
}

pub spec fn is_below(a: [u8], b: [u8]) -> Bool {
  numerator(a) * Int(10).power(places(b)) < numerator(b) * Int(10).power(places(a))
}

// Compares two numbers by their exact amounts, and returns -1, 0 or 1. Other values give none.
pub fn compare(a: Str, b: Str) -> Int? {
  claim (result is not none) == (is_number(a) and is_number(b))
  claim if result is some(order) {
    order == if is_below(a, b) { -1 } else if is_below(b, a) { 1 } else { 0 }
  }

  if not is_number(a) or not is_number(b) { return none }
  (left, right) = (scaled_digits(a, count_places(b)), scaled_digits(b, count_places(a)))
  match (a.starts_with("-"), b.starts_with("-")) {
    (false, false) => compare_digits(left, right)
    (true, true) => compare_digits(right, left)
    (_, _) if compare_digits(left, []) == 0 and compare_digits(right, []) == 0 => 0
    (true, false) => -1
    (false, true) => 1
  }
}

fn count_places(written: [u8]) -> Size {
  claim result == places(written)

  fraction = written[written.find_or_end('.')..]
  fraction.count(byte => byte.is_digit()) + if written.ends_with("%") { 2 } else { 0 }
}

// The digits of a number, followed by some zeros.
fn scaled_digits(written: [u8], zeros: Size) -> List<u8> {
  claim all_digits(result)
  claim value_of_digits(result, 10) == numerator(written).abs() * Int(10).power(zeros)

  var digits = written.filter(byte => byte.is_digit())
  for added in 0..zeros {
    invariant value_of_digits(digits, 10) == numerator(written).abs() * Int(10).power(added)

    digits.push('0')
  }

  digits
}

fn compare_digits(a: [u8], b: [u8]) -> Int {
  proved require all_digits(a), all_digits(b)
  claim result == (value_of_digits(a, 10) - value_of_digits(b, 10)).sign()

  var order = 0
  for place in reverse 0..max(a.size, b.size) {
    invariant order == (without_last(a, place) - without_last(b, place)).sign()

    if order == 0 { order = (digit_at(a, place) - digit_at(b, place)).sign() }
  }

  order
}

// Places count from the right.
fn digit_at(digits: [u8], place: Size) -> Int {
  if place < digits.size { Int(digits[digits.size - 1 - place]) - '0' } else { 0 }
}

pub fn quoted(text: Str) -> Text { `"` + text.replace(`\`, `\\`).replace(`"`, `\"`) + `"` }

// `written` is a text that has been read, so its only escapes are those that `quoted` makes.
pub fn unquoted(written: Str) -> Text {
  written[1..written.size - 1].split_text(`\\`).map(piece => piece.replace(`\"`, `"`)).join(`\`)
}

// A text loses its quotes and escapes, and any other value stays as it's written.
pub fn bare(written: Str) -> Text {
  if written.starts_with(`"`) { unquoted(written) } else { written }
}
