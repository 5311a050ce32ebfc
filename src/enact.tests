import ./amend { Refusal }

const enacted = "enacted 2022-11-01"
const in_2023 = "from 2023-01-01 {enacted}"
const in_2024 = "from 2024-01-01 {enacted}"
const for_2023 = "from 2023-01-01 through 2023-12-31 {enacted}"

// The first provision is on line 1.
fn enact(source: Str, provisions: [Text]) -> Amended {
  record(source, act.parse("{in_2023} {provisions.join("\n")}"))
}

fn faults(source: Str, provisions: [Text]) -> List<Text> {
  _ = enact(source, provisions) catch Unplaced(e) {
    return e.faults.map(fault => "{fault.line} {fault.path.join(".")}: {fault.reason}")
  }

  []
}

fn either_way(provisions: [Text]) -> List<Text> {
  if each(true, false) { provisions.reversed() } else { copy provisions }
}

test "each provision goes where amend would put it, in date order" {
  provisions = either_way(["s.a = 3 from 2024-01-01", "s.a = 2", "b = repealed"])
  expect enact("s \{\n  a = 1  # Why.\n}\nb = 1\n", provisions).text == """
    s \{
      a = 1  # Why.
      a = 2 {in_2023}
      a = 3 {in_2024}
    }
    b = 1
    b = repealed {in_2023}

    """
}

test "a provision inside a section that the Act replaces goes in the new version" {
  provisions = either_way(["s.t.a = 4 from 2024-01-01", `s.t { a = 3 }`, `s { t { b = 2 } }`])
  expect enact(`s { c = 1 }`, provisions).text
    == "s \{ c = 1 }\ns {in_2023} \{ t \{ b = 2 }; t {in_2023} \{ a = 3; a = 4 {in_2024} } }"
}

test "a temporary provision goes in each version of its section, even one in a value" {
  midyear = "from 2023-07-01 {enacted}"
  autumn = "t from 2023-10-01 {enacted}"
  relief = "a = 0 {for_2023}"
  provisions = either_way([
    "s.t.a = 0 through 2023-12-31",
    "s from 2023-07-01 \{ t \{ a = 2 } {autumn} \{ a = 3 } }",
  ])
  expect enact(`s { t { a = 1 } }`, provisions).text
    == "s \{ t \{ a = 1; {relief} } }\n"
      + "s {midyear} \{ t \{ a = 2; {relief} } {autumn} \{ a = 3; {relief} } }"
}

test "new names go last in the Act's order, and share the sections on their way" {
  provisions: List<Text> = [
    "z.a = 2 from 2024-01-01",
    "new u.v.b = 3",
    "new y = 4",
    `new z { a = 1 }`,
    "new u.c = 5",
  ]
  expect enact("", provisions).text == """
    u \{
      v \{
        b = 3 {in_2023}
      }
      c = 5 {in_2023}
    }
    y = 4 {in_2023}
    z {in_2023} \{ a = 1; a = 2 {in_2024} }

    """
}

test "every provision that has no place is named" {
  provisions: List<Text> = [
    "s.typo = 1",
    "typo.a = 1",
    "s = repealed from 2024-01-01",
    "s.a = 1 through 2024-06-30",
    "new u.a = 1",
    "u.b = 1",
    `new w { a = 1 } from 2024-01-01`,
    "new w.a = 2",
  ]
  expect faults(`s { a = 1 }`, provisions) == [
    "1 s.typo: nothing is named s.typo on 2023-01-01; `new` would add it",
    "2 typo.a: nothing is named typo on 2023-01-01; `new` would add it",
    "4 s.a: s isn't a section on 2024-01-01, as known on 2022-11-01",
    "6 u.b: nothing is named u.b on 2023-01-01; `new` would add it",
    "8 w.a: w isn't a permanent section on 2023-01-01, as known on 2022-11-01",
  ]
}

test "a provision that's nested too deeply is named" {
  path = "s.".repeat(syntax.depth_limit) + "a"
  expect faults("", ["new {path} = 1"]) == ["1 {path}: {syntax.too_deep}"]
}

test "bands only have to be in order once all of the Act is in" {
  table = `t [ a { threshold = 1 } b { threshold = 2 } ]`
  _ = enact(table, either_way(["t.a.threshold = 3", "t.b.threshold = 4"]))
  expect enact(table, ["t.a.threshold = 3", "t.b.threshold = 4 through 2023-12-31"]) fails Refusal {
    reason: "in t on 2024-01-01, as known on 2022-11-01, "
      + "the threshold of b (2) isn't above that of a (3)",
  }
}

test "an Act can't mend a file whose bands are out of order" {
  table = "t {in_2023} [ a \{ threshold = 2 } b \{ threshold = 1 } ]"
  expect enact(table, ["t.b.threshold = 3"]) fails bands.BadTable { .. }
}
