// How numbers and texts are written. A number is only converted to be compared.
import decimal { Unbounded }

fn is_digits(text: Str) -> Bool {
  not text.is_empty() and text.bytes.all(byte => byte.is_digit())
}

// Accepts 12, -0.50 and 17.5%.
pub fn is_number(written: Str) -> Bool {
  (whole, fraction) = written.trim_prefix("-").trim_suffix("%").cut('.')
  is_digits(whole) and (fraction is not some(places) or is_digits(places))
}

// Compares two numbers by their exact amounts, and returns -1, 0 or 1. Other values give none.
pub fn compare(a: Str, b: Str) -> Int? { (try amount(a)).compare(try amount(b)) }

fn amount(written: Str) -> Unbounded? {
  if not is_number(written) { return none }
  Unbounded.read(written.replace("%", "e-2")) else panic("every number is a decimal")
}

pub fn quoted(text: Str) -> Text { `"` + text.replace(`\`, `\\`).replace(`"`, `\"`) + `"` }
