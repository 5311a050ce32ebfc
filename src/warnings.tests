import ./helpers { permanent }
import ./syntax

const added = "from 2021-01-01 enacted 2020-12-01"

fn warning(source: Str, path: Str) -> Warning? {
  find(syntax.parse(source), syntax.split_path(path), permanent("2021-01-01", "2020-12-01"))
}

test "an amendment that doesn't show on its first day gets a warning" {
  cover = "from 2020-06-01 through 2021-01-01 enacted 2020-01-01"
  expect warning("s \{ a = 1; a = 2 {added} }", "s.a") is none
  expect warning("s \{ a = 1 {cover}; a = 2 {added} }", "s.a") == :overridden
  expect warning("s \{ a = 2 {added} } s {cover} = {each(`{ a = 1 }`, `{}`, "repealed")}", "s.a")
    == :overridden
}

test "replacing a section that holds a later amendment gets a warning" {
  later = each("from 2022-01-01 enacted 2020-01-01", "from 2020-01-01 enacted 2022-01-01")
  expect warning("s \{ a = 1 {later} } s {added} \{ a = 2 }", "s") == :hides_later
  expect warning("s \{ a = 1 from 2020-01-01 enacted 2020-01-01 } s {added} \{ a = 2 }", "s")
    is none
}

test "that goes for a section that's only replaced after the first day" {
  later = "from 2021-08-01 enacted 2021-07-01"
  year = helpers.temporary("2021-01-01", "2021-12-31", "2020-12-01")
  source = "s \{ a = 1 } s from 2021-06-01 enacted 2020-01-01 \{ a = 2; a = 3 {later} }"
    + " s {added} through 2021-12-31 \{ a = 9 }"
  expect find(syntax.parse(source), ["s"], year) == :hides_later
}
