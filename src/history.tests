import ./helpers { permanent }
import ./syntax

const added = "from 2019-01-01 enacted 2020-06-01"

fn only_amends(a: Str, b: Str, path: Str) -> Bool {
  address = Address { path: syntax.split_path(path), dates: permanent("2019-01-01", "2020-06-01") }
  only_differ_at(syntax.parse(a), syntax.parse(b), Set.of([address]))
}

test "the amendment, its new sections and the layout make no difference" {
  expect only_amends(`s { a = 1 }`, "# Moved.\ns \{ a = 1; a = 2 {added} }", "s.a")
  expect only_amends(`s { a = 1 }`, "s \{ a = 1; t \{ b = 3 {added} } }", "s.t.b")
}

test "any other change is noticed" {
  expect not only_amends(
    `s { a = 1 }`,
    each(
      `s { a = 1.0 }`,
      `s { a = 1 cite "A" }`,
      `s { b = 1 }`,
      `s {}`,
      `s { a = 1; a = 2 from 2030-01-01 enacted 2020-05-31 }`,
      `s { a = 1; a = 2 from 2019-01-01 enacted 2020-06-02 }`,
      `s { a = 1; b = 2 from 2019-01-01 enacted 2020-06-01 }`,
      `s { a = 1 } a = 2 from 2019-01-01 enacted 2020-06-01`,
    ),
    "s.a",
  )
}

test "a change to a value above the amended path is noticed" {
  other = "s from 2018-01-01 enacted 2018-01-01"
  before = "s \{ a = 1 } {other} \{ a \{ b = 2 } }"
  after = before.replace("b = 2", "b = 2; b = 3 {added}")
  expect only_amends(before, after, "s.a.b")
  expect not only_amends(before, after.replace("a = 1", "a = 9"), "s.a.b")
}

test "each of several amendments is only allowed at its own path, with its own dates" {
  other = "from 2021-01-01 enacted 2021-01-01"
  both = Set.of([
    Address { path: ["s", "a"], dates: permanent("2019-01-01", "2020-06-01") },
    Address { path: ["s", "b"], dates: permanent("2021-01-01", "2021-01-01") },
  ])
  before = syntax.parse(`s { a = 1 }`)
  expect only_differ_at(before, syntax.parse("s \{ a = 1; a = 2 {added}; b = 3 {other} }"), both)
  expect not only_differ_at(before, syntax.parse("s \{ a = 1; a = 2 {other} }"), both)
}
