// How numbers and texts are written. A number is only converted to be compared.
import decimal { Unbounded }

fn is_digits(text: Str) -> Bool {
  not text.is_empty() and text.bytes.all(byte => byte.is_digit())
}

// Accepts 12, -0.50 and 17.5%.
pub fn is_number(written: Str) -> Bool {
  (whole, fraction) = written.trim_prefix("-").trim_suffix("%").cut('.')
  is_digits(whole) and (fraction is not some(places) or is_digits(places))
}

// Returns the exact amount, or none for a value that isn't a number.
pub fn amount(written: Str) -> Unbounded? {
  if not is_number(written) { return none }
  Unbounded.read(written.replace("%", "e-2")) else panic("every number is a decimal")
}

pub fn quoted(text: Str) -> Text { `"` + text.replace(`\`, `\\`).replace(`"`, `\"`) + `"` }
