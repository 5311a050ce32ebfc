// Inserts an entry into a source, in the layout of its neighbors, and leaves every other byte
// alone.
import ./tree { Span }

part proofs/splice

pub type Spot = after(Span) | before(Span) | empty_section(Span) | empty_file

pub data Insertion { offset: Size, text: Text }

// `entry` has LF between its lines, and isn't indented.
pub fn lay_out(source: Str, spot: Spot, entry: Str) -> Insertion {
  (offset, text) = match spot {
    :after(span) if is_last_on_line(source, span.end) =>
      (line_end(source, span.end), indented("\n{entry}", source, span))
    :after(span) if source.get(span.end) is some(next) and next.is_letter() =>
      (span.end, indented("; {entry}; ", source, span))
    :after(span) => (span.end, indented("; {entry}", source, span))
    :before(span) if is_first_on_line(source, span.start) => (
      start_with_comments(source, span.start),
      indent_at(source, span.start) + indented(entry, source, span) + "\n",
    )
    :before(span) => (span.start, indented("{entry}; ", source, span))
    :empty_section(span) if is_last_on_line(source, span.body + 1) =>
      (line_end(source, span.body), indented("\n{entry}".replace("\n", "\n  "), source, span))
    :empty_section(span) => (span.body + 1, indented(" {entry} ", source, span))
    :empty_file if is_first_on_line(source, source.size) => (source.size, "{entry}\n")
    :empty_file => (source.size, "\n{entry}\n")
  }

  has_crlf = source.cut('\n').0.ends_with("\r")
  Insertion { offset, text: if has_crlf { text.replace("\n", "\r\n") } else { text } }
}

// Lays out several entries in one spot, each on its own line if a single one would be.
pub fn lay_out_all(source: Str, spot: Spot, entries: [Text]) -> Insertion {
  separator = if lay_out(source, spot, "").text.has('\n') { "\n" } else { "; " }
  lay_out(source, spot, entries.join(separator))
}

// A copy of one version's text, as an entry. The insertions have to be inside `span`.
pub fn excerpt(source: Str, span: Span, insertions: [Insertion]) -> Text {
  shifted = insertions.map(each => Insertion { ..each, offset: each.offset - span.start })
  apply(source[span.start..span.end], shifted)
    .replace("\r\n", "\n")
    .replace("\n" + indent_at(source, span.start), "\n")
}

// Whether `longer` has every byte of `source`, in order.
pub spec fn only_adds(source: [u8], longer: [u8]) -> Bool {
  wanted = source.last() else return true
  last = longer.last() else return false
  rest = longer[..longer.size - 1]
  only_adds(source, rest) or (last == wanted and only_adds(source[..source.size - 1], rest))
}

// Each offset is one in `source`, before anything is inserted.
pub fn apply(source: Str, insertions: [Insertion]) -> Text {
  claim only_adds(source, result)
  claim if insertions.size == 0 { result == source }

  var output = "", copied: Size = 0
  for insertion in insertions.sorted_by(each => each.offset) {
    proof one_more_piece(source, copied, insertion.offset, output, insertion.text)
    output.add(source[copied..insertion.offset])
    output.add(insertion.text)
    copied = insertion.offset
  }

  proof one_more_piece(source, copied, source.size, output, [])
  output + source[copied..]
}

fn line_start(source: Str, offset: Size) -> Size {
  if source[..offset].find_last('\n') is some(line_feed) { return line_feed + 1 }
  source.size - source.trim_prefix("\u{feff}").size
}

// Returns the offset of the line's LF or CR LF.
fn line_end(source: Str, offset: Size) -> Size {
  offset + source[offset..].cut('\n').0.trim_suffix("\r").size
}

fn is_first_on_line(source: Str, offset: Size) -> Bool {
  source[line_start(source, offset)..offset].is_blank()
}

fn is_last_on_line(source: Str, offset: Size) -> Bool {
  rest = source[offset..line_end(source, offset)].trim().trim_prefix(";").trim()
  rest.is_empty() or rest.starts_with("#")
}

fn indent_at(source: Str, offset: Size) -> Text {
  line = source[line_start(source, offset)..offset]
  line[..line.size - line.trim_start().size]
}

// Indents each line after the first like the line on which `neighbor` starts.
fn indented(lines: Str, source: Str, neighbor: Span) -> Text {
  lines.replace("\n", "\n" + indent_at(source, neighbor.start))
}

// The comment lines straight above a version belong to it, so nothing is put between them.
fn start_with_comments(source: Str, offset: Size) -> Size {
  var start = line_start(source, offset)
  while source[..start].ends_with("\n") {
    above = line_start(source, start - 1)
    if not source[above..start].trim().starts_with("#") { break }
    start = above
  }

  start
}
