import ./helpers { day }
import ./syntax

fn during_2020(source: Str) -> List<Text> {
  in_force(syntax.parse(source), day("2019-12-31"), day("2020-12-31"), day("2020-12-31"))
    .map(change => "{change}")
}

test "a new version of a section lists what it alters, adds and drops, under its citation" {
  source = `s { same = 1; altered = 0.5; t { dropped = 3 } }`
    + `s from 2020-06-01 enacted 2020-01-01 cite "A" { same = 1; altered = 0.50; added = 4 cite "B" }`
  expect during_2020(source) == [
    `2020-06-01 s.altered: 0.5 -> 0.50 cite "A"`,
    `2020-06-01 s.added: none -> 4 cite "B"`,
    `2020-06-01 s.t.dropped: 3 -> none cite "A"`,
  ]
}

test "a repeal is cited for all that it removes" {
  expect during_2020(`s { a = 1 } s = repealed from 2020-06-01 enacted 2020-01-01 cite "R"`)
    == [`2020-06-01 s.a: 1 -> none cite "R"`]
}

test "an amendment with no citation isn't put down to its section's" {
  expect during_2020(
    `s cite "S" { a = 1; b = 2 from 2020-06-01 through 2020-06-01 enacted 2020-01-01 }`
  ) == ["2020-06-01 s.b: none -> 2", "2020-06-02 s.b: 2 -> none"]
}
