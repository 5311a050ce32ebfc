import ./syntax

fn problem(source: Str) -> Text {
  parameters = syntax.parse(source)
  check(parameters) catch e { return "{e}" }
  ""
}

// A table whose thresholds are 10 and 20, with more versions of each.
fn two_bands(low: Str, high: Str) -> Text {
  "t [ low \{ threshold = 10 {low} } high \{ threshold = 20 {high} } ]"
}

test "equal thresholds are refused, however they're written" {
  expect problem(`t [ a { threshold = 0.5 } b { threshold = 50% } ]`)
    == "in t from the start, the threshold of b (50%) isn't above that of a (0.5)"
}

test "thresholds may pass each other's old values together" {
  when = "from 2021-01-01 enacted 2020-01-01"
  expect problem(two_bands("threshold = 30 {when}", "threshold = 100 {when}")) == ""
}

test "a clash that begins when a temporary threshold expires is found" {
  low = "threshold = 30 from 2021-02-01 enacted 2020-06-01"
  high = "threshold = 40 from 2021-01-01 through 2021-12-31 enacted 2020-01-01"
  expect problem(two_bands(low, high)).starts_with("in t on 2022-01-01, as known on 2020-06-01,")
  expect problem(two_bands(low, high.replace("2021-12-31", "9999-12-31"))) == ""
}

test "a clash that a later enactment corrected is found" {
  low = "threshold = 30 from 2021-01-01 enacted 2020-01-01"
  high = "threshold = 40 from 2021-01-01 enacted 2020-01-02"
  expect problem(two_bands(low, high)).starts_with("in t on 2021-01-01, as known on 2020-01-01,")
}

test "a table only counts while the sections around it are in force" {
  section = "s \{ " + two_bands("threshold = 30 from 2021-01-01 enacted 2020-01-01", "") + " }"
  repeal = " s = repealed from 2021-01-01 enacted 2020-01-01"
  expect problem(section + repeal) == ""
  expect problem(section + repeal + " through 2021-01-31").starts_with("in s.t on 2021-02-01,")
}

test "the bands on either side of a repealed one are compared" {
  expect problem(`t [ a { threshold = 2 } b = repealed c { threshold = 1 } ]`)
    == "in t from the start, the threshold of c (1) isn't above that of a (2)"
}

test "a band with nothing in force doesn't count" {
  expect problem(`t [ a cite "A" { threshold = 1 from 2021-01-01 enacted 2020-01-01 } ]`) == ""
}

test "a band that's in force needs a threshold" {
  band = each(
    `a = 1`,
    `a { treshold = 1 }`,
    `a { threshold = "1" }`,
    `a { rate = 1; threshold = 1 from 2021-01-01 enacted 2020-01-01 }`,
  )
  expect problem("t [ {band} ]") == "in t from the start, the band a has no number as its threshold"
}
