import random { Rng }
import ./helpers { permanent, temporary }

const head = `enacted 2022-11-01 from 2023-01-01`

fn amendments(source: Str) -> List<Amendment> {
  parse(source).provisions.map(provision => provision.amendment)
}

fn fault(source: Str) -> Text {
  _ = parse(source) catch scan.ParseError(e) { return "{e.line}:{e.column}: {e.message}" }
  ""
}

test "a provision takes its dates from the head, whose clauses go in any order" {
  start = each(head, "\u{feff}# An Act.\nfrom 2023-01-01\nenacted 2022-11-01;")
  expect amendments("{start} s.a = 1.0; b from 2023-04-01 = \"x\" through 2023-09-30") == [
    Amendment { path: ["s", "a"], value: "1.0", dates: permanent("2023-01-01", "2022-11-01") },
    Amendment {
      path: ["b"],
      value: `"x"`,
      dates: temporary("2023-04-01", "2023-09-30", "2022-11-01"),
    },
  ]
}

test "a citation is the head's, a space, and its own" {
  provisions = `a = 1 cite "s.\"1\\\"" b = 2`
  expect amendments("{head} cite \"Act\" {provisions}").map(each => each.citation)
    == [`Act s."1\"`, "Act"]
  expect amendments("{head} {provisions}").map(each => each.citation) == [`s."1\"`, none]
}

test "a value keeps the comments inside it, and a provision knows its first line" {
  source = "{head}\n# Above.\nnew\ns # Before.\n\{\n  a = 1 # Why.\n} # After.\n\nb = repealed\n"
  expect parse(source).provisions.map(each => (each.line, each.amendment.value))
    == [(3, "\{\n  a = 1 # Why.\n}"), (9, "repealed")]
  expect parse(source.replace("\n", "\r\n")).provisions.map(each => each.line) == [3, 9]
}

test "new counts for every provision with its path, and for no other" {
  source = "{head} s.a = 1 new s.a = 2 from 2024-01-01 s.a.b = 3 s = 4"
  expect amendments(source).map(each => each.may_add_names) == [true, true, false, false]
}

test "a parameter may be named new" {
  rest = each("new = 1", "new.a = 1", `new {}`, "new []", `new cite "A" = 1`, "new-a = 1")
  (plain, added) = (amendments("{head} {rest}")[0], amendments("{head} new {rest}")[0])
  expect plain.path[0].starts_with("new") and not plain.may_add_names
  expect added == Amendment { ..plain, may_add_names: true }
}

test "bad syntax is reported at its first line and column" {
  expect fault(each("", "a = 1", "from 2023-01-01 a = 1")) == "1:1: an Act's head needs `enacted`"
  expect fault("{head}\n") == "2:1: expected a name"
  expect fault("{head}\nthrough 2024-01-01 a = 1") == "2:1: `through` can't be given here"
  expect fault("{head}\na enacted 2022-11-01 = ?") == "2:3: `enacted` can't be given here"
  expect fault("{head}\n{each("s..a", "s. a", "s.cite", "s.1")} = 1") == "2:3: expected a name"
  expect fault("{head}\ns \{ t.a = 1 }") == `2:6: expected =, { or [`
  expect fault("{head}\n s.a = 1 through 2022-12-31") == "2:2: for s.a, `through` is before `from`"
  expect fault("enacted 2022-11-01\nnew s.a = 1")
    == "2:1: s.a needs `from`, since the Act's head has none"
  expect fault("{head}\n{"s \{".repeat(2000)}").ends_with(syntax.too_deep)
}

// The words of one provision, with its clauses on either side of the value. The value counts as one
// word, so what's inside its brackets stays unindented.
fn draw_words(edit rng: Rng) -> List<Text> {
  var clauses: List<Text> = ["from 2024-01-01", "through 2024-12-31", `cite "s.1"`]
  rng.shuffle(edit clauses)
  clauses.truncate(rng.below(4))
  names: List<Text> = ["a", "s.b", "new c", "new", "cited", "from-x"]
  bodies: List<Text> = ["= 1", "\{ a = 1\ncite \"A\"\n}", "[ a\ncite \"A\" \{}\n\t]"]
  split = rng.below(clauses.size + 1)
  [names[rng.below(names.size)]]
    + clauses[..split]
    + [bodies[rng.below(bodies.size)]]
    + clauses[split..]
}

fn last_indent(source: Str) -> Int {
  line = source.trim_prefix("\u{feff}").split('\n').last() else ""
  line.size - line.trim_start().size
}

test "an Act means the same in any layout, or is refused at its first unindented clause" (
  seed: u64,
) {
  var rng = random.new(seed)
  indents: List<Text> = ["", " ", "\t", "  ", " \t "]
  breaks: List<Text> = ["\n", "\r\n", " # from\n", "\n\n", "\n    \n# cite\n"]
  for _ in 0..10 {
    start = ["", "\u{feff}"][rng.below(2)] + indents[rng.below(3)]
    var source = start + if rng.below(2) == 0 { head } else { head.replace(" from", "\nfrom") }
    var one_line: Text = head, bad_lines = List<Int>(), margin = 0
    for _ in 0..=rng.below(3) {
      for index, word in draw_words(edit rng) {
        starts_line = rng.below(3) == 0
        source += if starts_line { breaks[rng.below(5)] + indents[rng.below(5)] } else { " " }
        if index == 0 {
          margin = last_indent(source)
        } else if starts_line and word[0].is_letter() and last_indent(source) <= margin {
          bad_lines.push(source.count("\n") + 1)
        }

        source += word
        one_line += " {word}"
      }
    }

    if bad_lines.first() is some(line) {
      expect fault(source).starts_with("{line}:") and fault(source).contains("indented")
    } else {
      expect amendments(source) == amendments(one_line)
    }
  }
}

test "any text is read or refused" (text: Text) { _ = fault(each(text, "{head} {text}")) }
