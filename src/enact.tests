import ./amend { Refusal }
import ./helpers { taken }

const enacted = "enacted 2022-11-01"
const in_2023 = "from 2023-01-01 {enacted}"
const in_2024 = "from 2024-01-01 {enacted}"
const for_2023 = "from 2023-01-01 through 2023-12-31 {enacted}"

// The first provision is on line 1.
fn enact(source: Str, provisions: [Text]) -> Amended {
  record(source, act.parse("{in_2023} {provisions.join("\n")}"))
}

fn faults(source: Str, provisions: [Text]) -> List<Text> {
  _ = enact(source, provisions) catch Unplaced(e) {
    return e.faults.map(fault => "{fault.line} {fault.path.join(".")}: {fault.reason}")
  }

  []
}

fn either_way(provisions: [Text]) -> List<Text> {
  if each(true, false) { provisions.reversed() } else { copy provisions }
}

test "each provision goes where amend would put it, in date order" {
  provisions = either_way(["s.a = 3 from 2024-01-01", "s.a = 2", "b = repealed"])
  expect enact("s \{\n  a = 1  # Why.\n}\nb = 1\n", provisions).text == """
    s \{
      a = 1  # Why.
      a = 2 {in_2023}
      a = 3 {in_2024}
    }
    b = 1
    b = repealed {in_2023}

    """
}

test "a provision inside a section that the Act replaces goes in the new version" {
  provisions = either_way(["s.t.a = 4 from 2024-01-01", `s.t { a = 3 }`, `s { t { b = 2 } }`])
  expect enact(`s { c = 1 }`, provisions).text
    == "s \{ c = 1 }\ns {in_2023} \{ t \{ b = 2 }; t {in_2023} \{ a = 3; a = 4 {in_2024} } }"
}

test "a temporary provision goes in each version of its section, even one in a value" {
  midyear = "from 2023-07-01 {enacted}"
  autumn = "t from 2023-10-01 {enacted}"
  relief = "a = 0 {for_2023}"
  provisions = either_way([
    "s.t.a = 0 through 2023-12-31",
    "s from 2023-07-01 \{ t \{ a = 2 } {autumn} \{ a = 3 } }",
  ])
  expect enact(`s { t { a = 1 } }`, provisions).text
    == "s \{ t \{ a = 1; {relief} } }\n"
      + "s {midyear} \{ t \{ a = 2; {relief} } {autumn} \{ a = 3; {relief} } }"
}

test "new names go last in the Act's order, and share the sections on their way" {
  provisions: List<Text> = [
    "z.a = 2 from 2024-01-01",
    "new u.v.b = 3",
    "new y = 4",
    `new z { a = 1 }`,
    "new u.c = 5",
  ]
  expect enact("", provisions).text == """
    u \{
      v \{
        b = 3 {in_2023}
      }
      c = 5 {in_2023}
    }
    y = 4 {in_2023}
    z {in_2023} \{ a = 1; a = 2 {in_2024} }

    """
}

test "a section that new adds on the way may be repealed or replaced from a later day" {
  (start, ending) = (each("", "new "), each("= repealed", `{ b = 2 }`))
  provisions = either_way(["new u.a = 1", "{start}u from 2024-01-01 {ending}"])
  written = if ending == "= repealed" { "{ending} {in_2024}" } else { "{in_2024} {ending}" }
  expect enact("", provisions).text == "u \{\n  a = 1 {in_2023}\n}\nu {written}\n"
}

test "a temporary provision adds that section in each version of the one around it" {
  source = `s {} s from 2024-01-01 enacted 2020-01-01 {}`
  provisions = either_way([
    "new s.u.a = 1 through 2024-01-31",
    `s.u { a = 2 } from 2024-01-01 through 2024-12-31`,
    "new s.u.b = 3 from 2025-01-01",
  ])
  expect faults(source, provisions) == []
}

test "such a section takes its turn from the provision that adds it" {
  (added, ended) = ("new u.a = 1", "u = repealed from 2024-01-01")
  expect enact("", [added, "new y = 2", ended]).after.map(each => each.name) == ["u", "y"]
  expect enact("", [ended, "new y = 2", added]).after.map(each => each.name) == ["y", "u"]
}

test "it isn't there for a provision that starts no later, or that gives it another shape" {
  (provision, day) = each(
    (`u { a = 2 }`, "2023-01-01"),
    ("u = repealed from 2022-01-01", "2022-01-01"),
    ("u = 2 from 2024-01-01", "2024-01-01"),
  )
  expect faults("", ["new u.a = 1", provision])
    == ["2 u: nothing is named u on {day}; `new` would add it"]
}

test "every provision that has no place is named" {
  provisions: List<Text> = [
    "s.typo = 1",
    "typo.a = 1",
    "s = repealed from 2024-01-01",
    "s.a = 1 through 2024-06-30",
    "new u.a = 1",
    "u.b = 1",
    `new w { a = 1 } from 2024-01-01`,
    "w.a = 2",
  ]
  expect faults(`s { a = 1 }`, provisions) == [
    "1 s.typo: nothing is named s.typo on 2023-01-01; `new` would add it",
    "2 typo.a: nothing is named typo on 2023-01-01; `new` would add it",
    "4 s.a: s isn't a section on 2024-01-01, as known on 2022-11-01",
    "6 u.b: nothing is named u.b on 2023-01-01; `new` would add it",
    "8 w.a: w isn't a permanent section on 2023-01-01, as known on 2022-11-01",
  ]
}

test "a provision that's nested too deeply is named" {
  path = "s.".repeat(syntax.depth_limit) + "a"
  expect faults("", ["new {path} = 1"]) == ["1 {path}: {syntax.too_deep}"]
}

test "bands only have to be in order once all of the Act is in" {
  table = `t [ a { threshold = 1 } b { threshold = 2 } ]`
  _ = enact(table, either_way(["t.a.threshold = 3", "t.b.threshold = 4"]))
  expect enact(table, ["t.a.threshold = 3", "t.b.threshold = 4 through 2023-12-31"]) fails Refusal {
    reason: "in t on 2024-01-01, as known on 2022-11-01, "
      + "the threshold of b (2) isn't above that of a (3)",
  }
}

test "an Act can't mend a file whose bands are out of order" {
  table = "t {in_2023} [ a \{ threshold = 2 } b \{ threshold = 1 } ]"
  expect enact(table, ["t.b.threshold = 3"]) fails bands.BadTable { .. }
}

const tied = "has two versions with the same start and enactment"

test "two provisions can't share a path and a first day, unless just one is temporary" {
  (first, second) = each(
    ("a = 2", "a = 2"),
    ("a = 2", "a = 3"),
    ("a = 2 through 2023-06-30", "a = 2 through 2023-12-31"),
  )
  expect faults("a = 1", [first, second]) == ["1 a: a {tied}", "2 a: a {tied}"]
  expect faults("a = 1", either_way(["a = 2", "a = 3 through 2023-12-31"])) == []
}

test "a provision that the file already has isn't written again" {
  source = "s {in_2023} \{ a = 1; a = 2 {in_2024}; b = 3 {in_2024} }"
  again = enact(source, ["s \{\n  a = 1 # Why.\n}", "s.a = 2 from 2024-01-01"])
  expect again.text == source and again.already_recorded.size == 2
}

test "a temporary provision is written in the versions of its section that lack it" {
  (first, second) = ("s \{ a = 1; a = 0 {for_2023} }", "s from 2023-07-01 {enacted} \{ a = 2")
  amended = enact("{first} {second} }", ["s.a = 0 through 2023-12-31"])
  expect amended.text == "{first} {second}; a = 0 {for_2023} }"
  expect amended.already_recorded.is_empty()
}

test "a provision clashes with a different version that has its start and enactment" {
  source = "a = 2 {in_2023} b = 2 {for_2023} s {in_2023} \{ c = 1 }"
  provision = each(
    "a = 2.0",
    `a = 2 cite "s.1"`,
    "b = 2 through 2023-06-30",
    `s { c = 2 }`,
    "s \{ c = 1; c = 2 {in_2024} }",
  )
  expect faults(source, [provision]) == ["1 {provision[..1]}: {provision[..1]} {tied}"]
}

test "each provision that gives a name another shape is named" {
  source = `s { a = 1; t [] } s from 2020-01-01 enacted 2020-01-01 { a = 1 }`
  both_kinds = "can't be both a band table and a section"
  expect faults(source, [`s.a {}`, "s.a = 2 from 2024-01-01", "new s.t.b.threshold = 1"])
    == ["1 s.a: a can't be both a value and a section", "3 s.t.b.threshold: t {both_kinds}"]
  expect faults(source, [`s { t {} }`]) == ["1 s: s.t {both_kinds}"]
  expect faults(source, ["new s.u []", `s { u {} } from 2024-01-01`])
    == ["1 s.u: s.u {both_kinds}", "2 s: s.u {both_kinds}"]

  mixed = "u can't be both a value and a section"
  expect faults(source, ["new u = 1", `u {} from 2024-01-01`, "u = 2 from 2025-01-01"])
    == ["1 u: {mixed}", "2 u: {mixed}", "3 u: {mixed}"]
}

const later_law = "from 2025-01-01 enacted 2024-11-01"

test "an old Act may repeal a section and bring it back, though later law amends it" {
  source = "s \{ a = 1; a = 3 {later_law} }"
  amended = enact(source, either_way(["s = repealed", `s { a = 2 } from 2024-01-01`]))
  expect amended.text
    == "{source}\ns = repealed {in_2023}\ns {in_2024} \{ a = 2; a = 3 {later_law} }"
  expect taken(amended) == ["s.a {later_law}"]
}

test "later law goes in the innermost version that the Act adds" {
  source = "s \{ t \{ a = 1 {later_law} } }"
  expect enact(source, either_way([`s { t {} }`, `s.t { a = 2 } from 2024-01-01`])).text
    == "{source}\ns {in_2023} \{ t \{}; t {in_2024} \{ a = 2; a = 1 {later_law} } }"
}

test "later law that has no place is named with the provision that's in its way" {
  source = "s \{ t \{ a = 1 {later_law} } b = 2 {in_2024} }"
  expect faults(source, [`s { t {}; b = 1 }`, "s.t = repealed", "s.b = 3 from 2024-01-01"]) == [
    "2 s.t: s.t.a {later_law} can't be taken over: "
      + "s.t isn't a permanent section on 2025-01-01, as known on 2024-11-01",
    "3 s.b: s.b {in_2024} can't be taken over: b {tied}",
  ]
}

test "a provision that was entered by hand moves to the new section, and isn't called taken over" {
  source = "s \{ a = 1; a = 3 {in_2024} }"
  amended = enact(source, either_way([`s { a = 2 }`, "s.a = 3 from 2024-01-01"]))
  expect amended.text == "{source}\ns {in_2023} \{ a = 2; a = 3 {in_2024} }"
  expect amended.taken_over.is_empty() and amended.already_recorded.is_empty()
}

test "a provision may use a name or a section that the Act's section takes over" {
  source = "s \{ t {in_2023} \{ a = 1 }; b = 1 {later_law} }"
  expect enact(source, either_way([`s {}`, "s.t.a = 2 from 2024-01-01", "s.b = 2"])).text
    == "{source}\ns {in_2023} \{ b = 2 {in_2023}; b = 1 {later_law}; "
      + "t {in_2023} \{ a = 1; a = 2 {in_2024} } }"
}

test "an amendment in one provision's value is taken over by another's section" {
  first = "\{ a = 1; a = 3 {later_law} }"
  expect enact(`s {}`, either_way(["s {first}", `s { a = 2 } from 2024-01-01`])).text
    == "s \{}\ns {in_2023} {first}\ns {in_2024} \{ a = 2; a = 3 {later_law} }"
  expect taken(enact(`s {}`, [`s { t {} }`, "s.t {first}"])) == []
}

test "a version goes along inside its section, if any provision takes that over" {
  inner = "t {later_law} \{ a = 1 from 2023-06-01 enacted 2024-11-01 }"
  expect enact("s \{ {inner} }", either_way([`s {}`, `s {} from 2024-01-01`])).text
    == "s \{ {inner} }\ns {in_2023} \{}\ns {in_2024} \{ {inner} }"
}

test "a section that's already recorded takes nothing over" {
  source = "s \{ a = 1 {later_law} } s {in_2023} \{ a = 2 }"
  expect enact(source, [`s { a = 2 }`, "s.a = 3 from 2024-01-01"]).text
    == source.replace("a = 2", "a = 2; a = 3 {in_2024}")
}

test "a table that's refused names the later threshold that doesn't fit" {
  source = "t [ a \{ threshold = 1; threshold = 9 {later_law} } ]"
  expect enact(source, [`t [ a { threshold = 1 } b { threshold = 2 } ]`]) fails Refusal {
    reason: "in t on 2025-01-01, as known on 2024-11-01, the threshold of b (2) isn't above that "
      + "of a (9)\nthe table takes over t.a.threshold from 2025-01-01 enacted 2024-11-01",
  }
}

test "later law, even of the Act's own day, gets no bare section beside one that the Act adds" {
  when = each(in_2023, "from 2023-01-01 enacted 2024-11-01")
  expect faults("s \{ t \{ a = 1 {when} } }", [`s {}`, `new s.t {} from 2024-01-01`])[0]
    .starts_with("1 s: s.t.a {when} can't be taken over: s.t isn't a permanent section")
}

test "a version in a provision's value stays with the dated section around it, as for amend" {
  value = "\{ t {later_law} \{ a = 1 from 2023-06-01 enacted 2024-11-01 } }"
  repeal = "t = repealed {in_2023}"
  expect enact("s \{ {repeal} }", ["s {value}"]).text
    == "s \{ {repeal} }\ns {in_2023} \{ {repeal}; {value[2..]}"
}
