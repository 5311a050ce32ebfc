// Why copying a piece of the source, and then inserting a text, loses no byte.
part of splice

proof fn one_more_piece(source: [u8], start: Size, end: Size, output: [u8], text: [u8]) {
  require start <= source.size, only_adds(source[..start], output)
  decreases end + text.size
  claim if start <= end <= source.size {
    only_adds(source[..end], output + source[start..end] + text)
  }

  if text.size > 0 {
    one_more_piece(source, start, end, output, text[..text.size - 1])
  } else if start < end {
    one_more_piece(source, start, end - 1, output, text)
  }
}

// Nor does a second round of insertions.
pub proof fn adding_twice(first: [u8], second: [u8], third: [u8]) {
  claim if only_adds(first, second) and only_adds(second, third) { only_adds(first, third) }

  if first.size == 0 or second.size == 0 or third.size == 0 { return }
  rest = third[..third.size - 1]
  adding_twice(first, second, rest)
  adding_twice(first, second[..second.size - 1], rest)
  adding_twice(first[..first.size - 1], second[..second.size - 1], rest)
}
