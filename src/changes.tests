import ./helpers { day }
import ./paths
import ./syntax

fn during_2020(source: Str) -> List<Text> {
  in_force(syntax.parse(source), day("2019-12-31"), day("2020-12-31"), day("2020-12-31"))
    .map(change => "{change}")
}

test "a new version of a section lists what it alters, adds and drops, under its citation" {
  source = `s { same = 1; altered = 0.5; t { dropped = 3 } }`
    + `s from 2020-06-01 enacted 2020-01-01 cite "A" { same = 1; altered = 0.50; added = 4 cite "B" }`
  expect during_2020(source) == [
    `2020-06-01 s.altered: 0.5 -> 0.50 cite "A"`,
    `2020-06-01 s.added: none -> 4 cite "B"`,
    `2020-06-01 s.t.dropped: 3 -> none cite "A"`,
  ]
}

test "a new name is cited by the section that brought it in" {
  expect during_2020(`s from 2020-06-01 enacted 2020-01-01 cite "A" { a = 1; t { b = 2 } }`)
    == [`2020-06-01 s.a: none -> 1 cite "A"`, `2020-06-01 s.t.b: none -> 2 cite "A"`]
}

test "a section is cited for what it drops, even if nothing else is left to list" {
  source = `s { a = 1 } s from 2020-06-01 enacted 2020-01-01 cite "A" ` + each(`{}`, `{ b = 2 }`)
  part = paths.narrowed(syntax.parse(source), ["s", "a"])
  expect in_force(part, dates.first_day, dates.last_day, dates.last_day).map(change => "{change}")
    == [`2020-06-01 s.a: 1 -> none cite "A"`]
}

test "a value's own citation comes first, even if the old value had the same" {
  source = `s { a = 1 cite "B" } s from 2020-06-01 enacted 2020-01-01 cite "A" { a = 2 cite "B" }`
  expect during_2020(source) == [`2020-06-01 s.a: 1 -> 2 cite "B"`]
}

test "a repeal is cited for all that it removes" {
  expect during_2020(`s { a = 1 } s = repealed from 2020-06-01 enacted 2020-01-01 cite "R"`)
    == [`2020-06-01 s.a: 1 -> none cite "R"`]
}

test "an amendment with no citation isn't put down to its section's" {
  expect during_2020(
    `s cite "S" { a = 1; b = 2 from 2020-06-01 through 2020-06-01 enacted 2020-01-01 }`
  ) == ["2020-06-01 s.b: none -> 2", "2020-06-02 s.b: 2 -> none"]
}

test "a day's lines are in the file's order, and then come those for what has gone" {
  (may, june) = ("from 2020-05-01 through 2020-05-31", "from 2020-06-01")
  source = """
    emptied \{ a = 1 {may} enacted 2020-01-01 }
    b = 2 {may} enacted 2020-01-01
    kept \{ c = 3 {may} enacted 2020-01-01; d = 4; e = 5 {june} enacted 2020-01-01 }
    quiet \{ f = 6 {may} enacted 2020-01-01; g = 7 }
    cited cite "A" \{ h = 8 {may} enacted 2020-01-01 }
    i = 9 {june} enacted 2020-01-01
    """
  expect during_2020(source).filter_map(line => Text(try line.strip_prefix("2020-06-01 "))) == [
    "kept.e: none -> 5",
    "kept.c: 3 -> none",
    "quiet.f: 6 -> none",
    "cited.h: 8 -> none",
    "i: none -> 9",
    "emptied.a: 1 -> none",
    "b: 2 -> none",
  ]
}
