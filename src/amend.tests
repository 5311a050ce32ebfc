import random { Rng }
import ./helpers { draw_clauses, draw_dates, is_in_order, permanent, temporary }

const in_2021 = "from 2021-01-01 enacted 2020-12-01"
const for_2021 = "from 2021-01-01 through 2021-12-31 enacted 2020-12-01"

fn lasting(path: Str, value: Str) -> Amendment {
  Amendment { path: syntax.split_path(path), value, dates: permanent("2021-01-01", "2020-12-01") }
}

fn passing(path: Str, value: Str) -> Amendment {
  Amendment { ..lasting(path, value), dates: temporary("2021-01-01", "2021-12-31", "2020-12-01") }
}

fn text_after(source: Str, amendment: Amendment) -> Text { amend(source, amendment).text }

fn refusal(source: Str, amendment: Amendment) -> Text {
  _ = amend(source, amendment) catch Refusal(e) { return e.reason }
  ""
}

test "an amendment goes in date order" {
  later = "a = 3 from 2022-01-01 enacted 2019-01-01\n"
  earlier = each("", "a = 1\n")
  expect text_after(earlier + later, lasting("a", "2.50")) == "{earlier}a = 2.50 {in_2021}\n{later}"
}

test "a whole section is inserted as it was typed" {
  expect text_after("s \{ a = 1 }\n", lasting("s", " \{\n  a = 2 # Why.\n} # Dropped."))
    == "s \{ a = 1 }\ns {in_2021} \{\n  a = 2 # Why.\n}\n"
}

test "a permanent amendment goes beneath a temporary section" {
  cover = " s {for_2021} \{ a = 5 }"
  expect text_after(`s { a = 1 }` + cover, lasting("s.a", "2"))
    == "s \{ a = 1; a = 2 {in_2021} }{cover}"
  expect refusal(cover, lasting("s.a", "2"))
    == "s isn't a permanent section on 2021-01-01, as known on 2020-12-01"
}

test "a temporary amendment goes in each version of its section that its period meets" {
  midyear = "from 2021-07-01 enacted 2020-01-01"
  expect text_after("s \{ a = 1 } s {midyear} \{ a = 5 }", passing("s.a", "2"))
    == "s \{ a = 1; a = 2 {for_2021} } s {midyear} \{ a = 5; a = 2 {for_2021} }"
  expect refusal("s \{ a = 1 } s = repealed {midyear}", passing("s.a", "2"))
    == "s isn't a section on 2021-07-01, as known on 2020-12-01"
}

test "an amendment that's recorded late goes in the section that was known at its enactment" {
  later = ` s from 2020-01-01 enacted 2022-01-01 { a = 5 }`
  expect text_after(`s { a = 1 }` + later, lasting("s.a", "2"))
    == "s \{ a = 1; a = 2 {in_2021} }{later}"
}

test "a value or a citation can't smuggle in another version" {
  expect refusal("a = 1", lasting("a", "2 from 2000-01-01 enacted 2000-01-01; a = 3"))
    .starts_with("in the value, ")
  expect text_after("a = 1", Amendment { ..lasting("a", "2"), citation: `A" b = "\` })
    == "a = 1\na = 2 {in_2021} cite " + `"A\" b = \"\\"`
  expect refusal("a = 1", Amendment { ..lasting("a", "2"), citation: "A\nb = 1" })
    == "in the citation, the text has no closing quote on its line"
}

test "an amendment that would spoil the file is refused" {
  table = `t [ a { threshold = 1 } b { threshold = 2 } ]`
  expect refusal(table, passing("t.a.threshold", "2")).ends_with("isn't above that of a (2)")
  expect refusal(table, lasting("t", "2")) == "t can't be both a band table and a value"
  expect refusal("a = 1 {in_2021}", lasting("a", "2"))
    == "a has two versions with the same start and enactment"
}

fn adding(path: Str, value: Str) -> Amendment {
  Amendment { ..lasting(path, value), may_add_names: true }
}

test "a new name goes last in its section, inside any sections that it needs" {
  expect text_after("s \{\n  a = 1\n}\n", adding("s.t.u.b", "2"))
    == "s \{\n  a = 1\n  t \{\n    u \{\n      b = 2 {in_2021}\n    }\n  }\n}\n"
  expect text_after("", adding("a", "1")) == "a = 1 {in_2021}\n"
  expect refusal("", adding(each("", "a.", "cite", "a = 1 b"), "1")).ends_with("can't be a name")
}

test "a table can't come back as a plain section, whose thresholds wouldn't be checked" {
  source = `s { t [ a { threshold = 1 } ] }`
  reason = "s.t can't be both a band table and a section"
  expect refusal(source, lasting("s", `{ t { a { threshold = 5 } b { threshold = 1 } } }`))
    == reason

  // Here it's --new that would write the plain section.
  without_table = source + ` s from 2020-01-01 enacted 2020-01-01 {}`
  expect refusal(without_table, adding("s.t.a", `{ threshold = 5 }`)) == reason
}

test "a new band goes in the order of thresholds, even beside one that isn't in force yet" {
  low = `low { threshold = 0 }`
  high = `high { threshold = 100 }` + each("", " from 2030-01-01 enacted 2029-01-01")
  source = "t [ {low}; {high} ]"
  expect text_after(source, adding("t.new", `{ threshold = 50 }`))
    == "t [ {low}; new {in_2021} \{ threshold = 50 }; {high} ]"
  expect text_after(source, adding("t.new", `{ threshold = 500 }`))
    == "t [ {low}; {high}; new {in_2021} \{ threshold = 500 } ]"
}

test "a new band isn't put out of order by one that it's never in force with" {
  later = "from 2030-01-01 enacted 2020-01-01"
  rows = "a {later} \{ threshold = 100 } b \{ threshold = 10; threshold = 200 {later} }"
  band = Amendment { ..passing("t.new", `{ threshold = 50 }`), may_add_names: true }
  expect text_after("t [ {rows} ]", band) == "t [ {rows}; new {for_2021} \{ threshold = 50 } ]"
}

test "a new temporary band is written once, though its neighbor changes during its period" {
  midyear = "from 2021-07-01 enacted 2020-01-01"
  band = Amendment { ..passing("t.new", `{ threshold = 1 }`), may_add_names: true }
  high = "high \{ threshold = 12 } high = repealed {midyear}"
  expect text_after("t [ {high} ]", band) == "t [ new {for_2021} \{ threshold = 1 }; {high} ]"
  expect refusal("t [ high \{ threshold = 12; threshold = 1 {midyear} } ]", band)
    .ends_with("the threshold of high (1) isn't above that of new (1)")
}

fn draw_band(edit rng: Rng) -> Text {
  var members = "threshold = {rng.below(9)}"
  if rng.below(2) == 0 {
    members += "; threshold = {rng.below(9)}{draw_clauses(edit rng)}"
  }

  "\{ {members} }"
}

test "a new band is accepted just when there's a place in its table where it fits" (seed: u64) {
  var rng = random.new(seed)
  for _ in 0..30 {
    rows = ["a", "b", "c"].map(name => "{name}{draw_clauses(edit rng)} {draw_band(edit rng)}")

    // Only the views in which the table is in force count.
    repeal = "repealed{draw_clauses(edit rng)}"
    ending = if rng.below(2) == 0 { "] t = {repeal} }" } else { "] } s = {repeal}" }
    source = "s \{ t [ {rows.join(" ")} {ending}"
    if not is_in_order(source) { continue }

    band = Amendment { ..adding("s.t.new", draw_band(edit rng)), dates: draw_dates(edit rng) }
    reason = refusal(source, band)
    if reason.contains("section on") { continue }
    fits = [0, 1, 2, 3].any(place => {
      by_hand = rows[..place] + [band.version_text()] + rows[place..]
      is_in_order("s \{ t [ {by_hand.join(" ")} {ending}")
    })

    expect reason.is_empty() == fits
  }
}

table Gap | text: Str {
  nothing | ""
  space   | " "
  line    | "\n\t"
  crlf    | "\r\n"
  comment | " # } é;\n"
}

test "an amendment gives the same tree however the file is laid out" (gaps: [Gap; 16]) {
  later = `a=3 from 2022-01-01 enacted 2019-01-01 cite"#"`
  pieces = [
    "s",
    "\{",
    later,
    `b="x"`,
    "e",
    "\{",
    "}",
    "}",
    "c",
    "=",
    "1",
    ";",
    `d="y"`,
    "t",
    "[",
    "]",
  ]
  var source = ""
  for index, piece in pieces { source += piece + gaps[index].text }

  at = AsOf { day: helpers.day("2021-01-01"), known: dates.last_day }
  for path in ["s", "s.a", "s.b", "s.e", "s.e.new", "s.new", "c", "d", "t.new", "new.new"] {
    amendment = adding(path, "repealed")
    expect view.resolve(syntax.parse(text_after(source, amendment)), at)
      == view.resolve(syntax.parse(text_after(pieces.join("\n"), amendment)), at)
  }
}
