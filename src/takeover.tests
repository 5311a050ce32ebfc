// Has amend record a section late, and looks at the later amendments that it takes over.
import ./amend { Amended, Amendment, Refusal }
import ./dates { Dates }
import ./helpers { permanent, taken, temporary }
import ./render

const late = "from 2022-01-01 enacted 2021-11-01"
const in_2024 = "from 2024-01-01 enacted 2023-11-01"
const in_2025 = "from 2025-01-01 enacted 2024-11-01"
const for_2024 = "from 2024-01-01 through 2024-12-31 enacted 2023-11-01"

fn record(source: Str, value: Str, when: Dates = permanent("2022-01-01", "2021-11-01")) -> Amended {
  amend.amend(source, Amendment { path: ["s"], value, dates: when })
}

// The text of the new version of s, after its dates.
fn written(source: Str, value: Str) -> Text {
  amended = record(source, value)
  added = amended.after[0].versions.first_where(
    version => render.clauses(version.dates, none) == " {late}"
  ) else panic("it was recorded")
  amended.text[added.span.body..added.span.end]
}

fn refusal(source: Str, value: Str) -> Text {
  _ = record(source, value) catch Refusal(e) { return e.reason }
  ""
}

test "amendments are copied as written, in date order, and the originals stay" {
  source = "s \{ a = 1; a = 03.0 {in_2025}; a = 2.50% cite \"A\" {in_2024} }"
  expect record(source, `{ a = 9; b = 8 }`).text
    == "{source}\ns {late} \{ a = 9; a = 2.50% cite \"A\" {in_2024}; a = 03.0 {in_2025}; b = 8 }"
}

test "a permanent section takes over what's enacted and starts on its own days, and no earlier" {
  overlapping = "from 2021-01-01 through 2022-01-01 enacted 2021-11-01"
  source = "s \{ a = 1 {late}; b = 2 {overlapping}; c = 3 from 2021-12-31 enacted 2023-01-01"
    + " d = 4 from 2024-01-01 enacted 2021-10-31 }"
  expect taken(record(source, `{}`)) == ["s.a {late}", "s.b {overlapping}"]
}

test "a temporary section only takes over temporary amendments" {
  period = temporary("2022-01-01", "2024-06-30", "2021-11-01")
  expect taken(record("s \{ a = 1 {in_2024}; b = 2 {for_2024} }", `{}`, period))
    == ["s.b {for_2024}"]
}

test "an amendment that belongs to a later version of the section stays there" {
  source = "s \{ a = 1 } s {in_2024} \{ a = 2; a = 3 {in_2025} }"
  expect taken(record(source, each(`{ a = 9 }`, "repealed"))) == []
}

test "names that the new version lacks are added in order of enactment" {
  source = "s \{ a = 1 {in_2025}; t \{ u \{ b = 2 {in_2024}; c = 3; d = repealed {in_2024} } } }"
  expect written(source, "\{\n  e = 9\n}") == """
    \{
      e = 9
      t \{
        u \{
          b = 2 {in_2024}
          d = repealed {in_2024}
        }
      }
      a = 1 {in_2025}
    }
    """
}

test "a section is taken over with its comments and its own amendments, which aren't doubled" {
  inner = "  t {in_2024} \{ # Why.\n    a = 2\n    a = 3 {in_2025}\n  }\n"
  line_end = each("\n", "\r\n")
  source = "s \{\n{inner}}\n".replace("\n", line_end)
  expect written(source, "\{\n}") == "\{\n{inner}}".replace("\n", line_end)
  expect taken(record(source, `{}`)) == ["s.t {in_2024}", "s.t.a {in_2025}"]
}

test "an amendment that the given value holds isn't doubled" {
  value = "\{ a = 2 {in_2024}; t {in_2024} \{ b = 3 } }"
  amended = value.replace("b = 3", "b = 3; b = 4 {in_2025}")
  expect written("s {amended}", value) == amended
}

test "a section that's taken over takes over an amendment in the given value in its turn" {
  own = "t \{ a = 8; a = 9 {in_2025} }"
  expect written("s \{ t {in_2024} \{ a = 2 } }", "\{ {own} }")
    == "\{ {own}; t {in_2024} \{ a = 2; a = 9 {in_2025} } }"
}

test "a dated step in a temporary section doesn't outlast it" {
  source = "s \{ a = 1 } s {for_2024} \{ a = 2; a = 3 from 2024-07-01 enacted 2023-11-01 }"
  expect written(source, `{ a = 9 }`) == `{ a = 9 }`
}

test "a dated version doesn't get ahead of the section that it's taken over with" {
  inner = "t {in_2025} [ a {in_2024} \{ threshold = 1 } ]"
  expect written("s \{ {inner} }", `{}`) == "\{ {inner} }"
}

test "a new band goes where it fits once all the amendments are in" {
  middle = "mid {in_2024} \{ threshold = 50 }"
  raised = "threshold = 60 {in_2024}"
  source = "s [ low \{ threshold = 0 }; {middle}; top \{ threshold = 40; {raised} } ]"
  expect written(source, `[ low { threshold = 1 }; top { threshold = 45 } ]`)
    == "[ low \{ threshold = 1 }; {middle}; top \{ threshold = 45; {raised} } ]"
}

test "each amendment that couldn't have been recorded after the new version is named" {
  source = "s \{ a = 1 {in_2024}; u \{ b = 2 {in_2024} } t [ c {in_2024} \{ threshold = 3 } ] }"
  blocked = "{in_2024} can't be taken over:"
  expect refusal(source, `{ a {} u = 5 }`) == """
    s.a {blocked} a can't be both a section and a value
    s.u.b {blocked} s.u isn't a permanent section on 2024-01-01, as known on 2023-11-01
    s.t.c {blocked} t can't be both a band table and a section
    """
}

test "two amendments with the same dates are refused unless they're the same" {
  rival = each("a = 1.0 {in_2024}", "a = 1 {in_2024} cite \"B\"")
  source = "s \{ a = 1 {in_2024} }"
  reason = "s.a {in_2024} can't be taken over: a has two versions with the same start and enactment"
  expect refusal(source, "\{ {rival} }") == reason
  expect refusal("{source} s from 2020-01-01 enacted 2020-01-01 \{ {rival} }", `{}`) == reason
}

test "a hidden section that's entered again brings back its amendments" {
  hidden = "t {in_2024} \{ a = 2; a = 3 {in_2025} }"
  again = Amendment {
    path: ["s", "t"],
    value: `{ a = 2 }`,
    dates: permanent("2024-01-01", "2023-11-01"),
  }

  expect amend.amend("s \{ {hidden} } s {late} \{ t \{} }", again).text
    == "s \{ {hidden} } s {late} \{ t \{}; {hidden} }"
}
