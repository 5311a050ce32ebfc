import ./syntax

fn inserted(source: Str, spot: Spot, entry: Str = "new = 9") -> Text {
  apply(source, [lay_out(source, spot, entry)])
}

fn first_span(source: Str) -> Span { syntax.parse(source)[0].versions[0].span }

fn after_first(source: Str, entry: Str = "new = 9") -> Text {
  inserted(source, :after(first_span(source)), entry)
}

fn before_last(source: Str) -> Text {
  parameters = syntax.parse(source)
  inserted(source, :before(parameters[parameters.size - 1].versions[0].span))
}

fn inside_first(source: Str) -> Text { inserted(source, :empty_section(first_span(source))) }

test "an entry takes its neighbor's indentation and the file's line endings" {
  expect after_first("\ta = 1\r\n", "s \{\n  b = 2\n}")
    == "\ta = 1\r\n\ts \{\r\n\t  b = 2\r\n\t}\r\n"
  expect after_first("a = 1") == "a = 1\nnew = 9"
  expect after_first("a = 1\n  cite \"A\"\n") == "a = 1\n  cite \"A\"\nnew = 9\n"
}

test "comments stay with their versions" {
  expect after_first("a = 1; # Of a.\n# Of b.\nb = 2\n")
    == "a = 1; # Of a.\nnew = 9\n# Of b.\nb = 2\n"
  expect before_last("# Title.\n\n  # Of\n  # a.\n  a = 1")
    == "# Title.\n\n  new = 9\n  # Of\n  # a.\n  a = 1"
  expect before_last("\u{feff}# Of a.\na = 1") == "\u{feff}new = 9\n# Of a.\na = 1"
}

test "a line that holds several entries gets one more" {
  expect after_first("a = 1; b = 2") == "a = 1; new = 9; b = 2"
  expect before_last("a = 1; b = 2") == "a = 1; new = 9; b = 2"
}

test "an entry is kept apart from a name that follows with no space" {
  expect after_first(`a="x"b=2`) == `a="x"; new = 9; b=2`
}

test "an empty section or file gets its first entry" {
  expect inside_first(`s {}`) == `s { new = 9 }`
  expect inside_first(" s \{ # Empty.\n }") == " s \{ # Empty.\n   new = 9\n }"
  expect inserted("", :empty_file) == "new = 9\n"
  expect inserted(each("# Title.", "# Title.\n"), :empty_file) == "# Title.\nnew = 9\n"
}

test "several insertions may come in any order" {
  expect apply("ac", [Insertion { offset: 2, text: "d" }, Insertion { offset: 1, text: "b" }])
    == "abcd"
}

test "several entries in one spot are laid out like their neighbor" {
  for (source, expected) in [
    ("  a = 1\n", "  a = 1\n  x = 8\n  y = 9\n"),
    (`a="x"b=2`, `a="x"; x = 8; y = 9; b=2`),
  ] {
    insertion = lay_out_all(source, :after(first_span(source)), ["x = 8", "y = 9"])
    expect apply(source, [insertion]) == expected
  }
}

test "an excerpt keeps the comments inside it, and loses its indentation and its CRs" {
  source = "# Title.\r\n\ts \{ # Why.\r\n\t} # After.\r\n"
  span = first_span(source)
  expect excerpt(source, span, [lay_out(source, :empty_section(span), "a = 1")])
    == "s \{ # Why.\n  a = 1\n}"
}
