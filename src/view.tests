import ./helpers { as_of }
import ./render
import ./syntax

fn shown(source: Str, at: AsOf) -> Text { render.nodes(resolve(syntax.parse(source), at)) }

test "a version of a section replaces all of it, and the old one returns with its amendments" {
  source = `s { a = 1; a = 2 from 2020-06-01 enacted 2020-05-01; b = 3 }`
    + `s from 2020-04-01 through 2020-09-30 enacted 2020-03-01 { a = 9 }`
  expect shown(source, as_of("2020-09-30"))
    == "s from 2020-04-01 through 2020-09-30 enacted 2020-03-01 \{\n  a = 9\n}\n"
  expect shown(source, as_of("2020-10-01"))
    == "s \{\n  a = 2 from 2020-06-01 enacted 2020-05-01\n  b = 3\n}\n"
}

test "a section with nothing in force is left out" {
  source = `s { t { a = 2 from 2020-01-01 enacted 2020-05-01 } }`
  expect shown(source, as_of("2021-01-01", "2020-04-30")) == ""
}

test "a repeal is shown in place of what it repealed" {
  repeal = `s = repealed from 2020-01-01 enacted 2019-01-01 cite "Act"`
  expect shown(`s { a = 1 } ` + repeal, as_of("2020-01-01")) == repeal + "\n"
}

test "a decimal is printed as it was written" (whole: u64, places: u64, zeros: u8) {
  padding = "0".repeat(zeros)
  source = "a = {each("", "-")}{padding}{whole}.{places}{padding}{each("", "%")}\n"
  expect shown(source, as_of("2020-01-01")) == source
}
