// Terms for the proof that the first digit that differs decides between two whole numbers.
part of values

spec fn all_digits(bytes: [u8]) -> Bool {
  every byte in bytes { byte.is_digit() }
}

// The number that's left when the last `count` digits are dropped.
spec fn without_last(digits: [u8], count: Int) -> Int {
  value_of_digits(digits[..max(digits.size - max(count, 0), 0)], 10)
}
