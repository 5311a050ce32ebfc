// Why copying a piece of the source, and then inserting a text, loses no byte.
part of splice

proof fn one_more_piece(source: [u8], start: Size, end: Size, output: [u8], text: [u8]) {
  require start <= source.size, only_adds(source[..start], output)
  decreases end + text.size
  claim if start <= end <= source.size {
    only_adds(source[..end], output + source[start..end] + text)
  }

  if text.size > 0 {
    one_more_piece(source, start, end, output, text[..text.size - 1])
  } else if start < end {
    one_more_piece(source, start, end - 1, output, text)
  }
}
