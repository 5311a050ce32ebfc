import ./helpers { temporary }

const every_form = """
  # A comment.
  tax cite "Act \\"A\\" # 1" \{
    open = true; rate = -0.50%
    rate = repealed from 2021-01-01 through 2021-02-01 enacted 2020-12-01
    table from 2020-01-01 enacted 2019-01-01 [ low \{ threshold = 0 } ]
  }
  """

fn problem(source: Str) -> Text {
  _ = parse(source) catch e { return "{e.line}:{e.column}: {e.message}" }
  ""
}

test "every form is read" {
  expect problem(each(every_form, "\u{feff}" + every_form.replace("\n", "\r\n"), "", "# a")) == ""
}

test "clauses go on either side of a value, in any order" {
  source = each(
    `a = 0.10 from 2020-01-01 through 2020-01-01 enacted 2019-01-01 cite "§ 1"`,
    "a enacted 2019-01-01 through 2020-01-01 from 2020-01-01 = 0.10 # why\n  cite \"§ 1\"",
  )
  version = parse(source + " # more\n")[0].versions[0]
  expect version.dates == temporary("2020-01-01", "2020-01-01", "2019-01-01")
  expect version.body == :value("0.10") and version.citation == `"§ 1"`
  expect version.span.end == source.size
}

test "a mistake is reported with its line and column" {
  expect problem("a = 1\nb 2") == "2:3: expected =, \{ or ["
  expect problem("a = 12 500") == "1:8: expected a name"
  expect problem(each("a = 12,500", "a = 1.", "a = yes", "a = "))
    .starts_with("1:5: expected a value")
  expect problem(`a { b = 1 ]`) == "1:11: expected a name or }"
  expect problem("a [") == "1:4: expected a name or ]"
  expect problem("from = 1") == "1:1: expected a name"
  expect problem("a = 1 cite Act") == "1:12: expected a text in double quotes"
  expect problem("a = \"b\nc\"") == "1:7: the text has no closing quote on its line"
  expect problem(`a = "\n"`) == `1:6: the only escapes are \" and \\`
  expect problem("a = \"\u{1b}\"") == "1:6: a text can't hold a control character"
  expect problem(`a {`.repeat(5000)).ends_with("sections are nested too deeply")
}

test "a version's dates have to make sense" {
  expect problem("a = 1 from 2021-02-29") == "1:12: expected a real date, as YYYY-MM-DD"
  expect problem("a = 1 from 2021-01-01 from 2021-01-02") == "1:23: `from` is given twice"
  expect problem("a = 1 {each("from", "through", "enacted")} 2021-01-01")
    == "1:1: a dated version needs both `from` and `enacted`"
  expect problem("a = 1 from 2021-01-02 through 2021-01-01 enacted 2020-01-01")
    == "1:1: `through` is before `from`"
}

test "the versions of a name are together, of one shape, and never tie" {
  expect problem("a = 1; b = 2; a = 3") == "1:15: the versions of a have to be written together"
  expect problem("a = 1; a = 2") == "1:8: a has two versions with the same start and enactment"
  expect problem(`a []; a {} from 2020-01-01 enacted 2020-01-01`)
    == "1:7: a can't be both a band table and a section"
  expect problem("a = 1; a2 = 2; a-b = 3") == ""
}

type Name = a | b

// One version of s, which holds one section, which holds another.
data Nest { outer: (Name, Kind), inner: (Name, Kind) }

test "a file is refused just when some path is both a table and a section" (
  first: Nest,
  second: Nest,
  third: Nest?,
) {
  var source = "", kinds = Set<(Text, Kind)>()
  for index, nest in [first, second, third else first] {
    ((outer, outer_kind), (inner, inner_kind)) = (nest.outer, nest.inner)
    source += "s from {helpers.january(index + 1)} enacted 2019-01-01 \{ {outer} {outer_kind.open} "
    source += "{inner} {inner_kind.open}{inner_kind.close} {outer_kind.close} }\n"
    kinds.add(("{outer}", outer_kind))
    kinds.add(("{outer}.{inner}", inner_kind))
  }

  is_mixed = kinds.any(((path, kind)) => kind is :bands and kinds.has((path, :plain)))
  expect if is_mixed { problem(source).contains("can't be both") } else { problem(source) == "" }
}

test "damaged input is read or refused, with no panic" (position: u16, new_byte: u8?) {
  var input = copy every_form.bytes
  index = Int(position) % input.size
  if new_byte is some(byte) { input[index] = byte } else { input.truncate(index) }
  _ = problem(input.utf8_lossy())
}

test "a comment that ends with a bare CR doesn't hide the version after it" {
  expect problem("a = 1 # Old.\ra = 2 from 2021-01-01 enacted 2020-01-01\r")
    == "1:13: a line has to end with LF or CR LF"
}

// All that Unicode counts as the end of a line, and what a botched conversion leaves.
table LineEnd | text: Str {
  lf          | "\n"
  cr_lf       | "\r\n"
  cr_cr_lf    | "\r\r\n"
  new_page    | "\n\u{c}"
  cr          | "\r"
  line_tab    | "\u{b}"
  form_feed   | "\u{c}"
  next_line   | "\u{85}"
  line        | "\u{2028}"
  paragraph   | "\u{2029}"
}

test "however its lines end, a text is refused or has every line read" (
  lines: List<(Bool, LineEnd)>,
) {
  var source = ""
  for index, (has_comment, end) in lines {
    source += "a{index} = 1" + (if has_comment { " # Why." } else { "" }) + end.text
  }

  parameters = parse(source) catch _ {
    expect lines.any(((_, end)) => not end.text.has('\n'))
    return
  }

  expect parameters.size == lines.size
}

test "a comment can't hide a second line of an amendment's value" (end: LineEnd) {
  expect one_value("1 # Why.{end.text}2") fails scan.ParseError { .. }
}
