// How numbers and texts are written. A number is only converted to be compared.
import decimal { Unbounded }

fn is_digits(text: Str) -> Bool {
  not text.is_empty() and text.bytes.all(byte => byte.is_digit())
}

// Accepts 12, -0.50 and 17.5%.
pub fn is_number(written: Str) -> Bool {
  (whole, fraction) = written.trim_prefix("-").trim_suffix("%").cut('.')
  is_digits(whole) and (fraction is not some(places) or is_digits(places))
}

// Compares two numbers by their exact amounts.
pub fn is_below(low: Str, high: Str) -> Bool { amount(low).compare(amount(high)) < 0 }

fn amount(number: Str) -> Unbounded {
  Unbounded.read(number.replace("%", "e-2")) else panic("only numbers are compared")
}

pub fn quoted(text: Str) -> Text { `"` + text.replace(`\`, `\\`).replace(`"`, `\"`) + `"` }
