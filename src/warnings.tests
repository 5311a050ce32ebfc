// Examples of each warning. The tests on generated files are in hiding.tests.
import ./act
import ./enact
import ./helpers { permanent, temporary }
import ./syntax

const added = "from 2021-01-01 enacted 2020-12-01"

fn warnings_for(source: Str, path: Str) -> List<Warning> {
  address = Address { path: syntax.split_path(path), dates: permanent("2021-01-01", "2020-12-01") }
  find(syntax.parse(source), address, Set())
}

// The warning for the version of s.a that has these clauses.
fn hides(clauses: Str) -> Warning {
  :hides_later(Address {
    path: ["s", "a"],
    dates: syntax.parse("a = 1 {clauses}")[0].versions[0].dates,
  })
}

test "an amendment that doesn't show on its first day gets a warning" {
  cover = "from 2020-06-01 through 2021-01-01 enacted 2020-01-01"
  expect warnings_for("s \{ a = 1; a = 2 {added} }", "s.a") == []
  expect warnings_for("s \{ a = 1 {cover}; a = 2 {added} }", "s.a") == [:overridden]
  expect warnings_for(
    "s \{ a = 2 {added} } s {cover} = {each(`{ a = 1 }`, `{}`, "repealed")}",
    "s.a",
  ) == [:overridden]
}

test "replacing a section that holds a later amendment gets a warning" {
  later = each("from 2022-01-01 enacted 2020-01-01", "from 2020-01-01 enacted 2022-01-01")
  expect warnings_for("s \{ a = 1 {later} } s {added} \{ a = 2 }", "s") == [hides(later)]
  expect warnings_for("s \{ a = 1 from 2020-01-01 enacted 2020-01-01 } s {added} \{ a = 2 }", "s")
    == []
}

test "that goes for a section that's only replaced after the first day" {
  later = "from 2021-08-01 enacted 2021-07-01"
  year = temporary("2021-01-01", "2021-12-31", "2020-12-01")
  source = "s \{ a = 1 } s from 2021-06-01 enacted 2020-01-01 \{ a = 2; a = 3 {later} }"
    + " s {added} through 2021-12-31 \{ a = 9 }"
  expect find(syntax.parse(source), Address { path: ["s"], dates: year }, Set()) == [hides(later)]
}

test "one warning doesn't keep back the other" {
  cover = `s from 2021-01-01 through 2021-01-31 enacted 2020-01-01 { a = 5 }`
  source = `s { a = 1 from 2022-01-01 enacted 2020-01-01 } ` + "{cover} s {added} \{ a = 2 }"
  expect warnings_for(source, "s") == [:overridden, hides("from 2022-01-01 enacted 2020-01-01")]
}

test "there's no warning about a version that the amendment doesn't replace" {
  holder = `{ a = 1 from 2022-01-01 enacted 2021-06-01 }`
  others = each(
    "s {holder} s from 2020-01-01 enacted 2020-01-01 \{ a = 5 }",
    "s \{ a = 5 } s from 2021-06-01 enacted 2020-01-01 {holder}",
  )
  expect warnings_for("{others} s {added} \{ a = 2 }", "s") == []
}

test "there's no warning about the original of an amendment that another version took over" {
  holder = `{ a = 1; a = 3 from 2024-01-01 enacted 2023-11-01 }`
  source = "s {holder} s {added} \{ a = 2 } s from 2022-01-01 enacted 2021-11-01 {holder}"
  expect warnings_for(source, "s") == []
}

test "a temporary value isn't cut short if the new version repeats it" {
  relief = "a = 0 from 2020-07-01 through 2021-01-01 enacted 2020-06-01"
  address = Address { path: ["s", "a"], dates: temporary("2020-07-01", "2021-01-01", "2020-06-01") }
  expect warnings_for("s \{ {relief} } s {added} \{ a = 2 }", "s") == [:cuts_short(address)]
  expect warnings_for("s \{ {relief} } s {added} \{ a = 2; {relief} }", "s") == []
}

// The warnings for each provision in turn, with the Act recorded in `source`.
fn act_warnings(source: Str, provisions: Str) -> List<List<Warning>> {
  given = act.parse("{added} {provisions}")
  found = for_act(enact.record(source, given).after, given.addresses())
  given.addresses().map(address => found[address])
}

test "an Act gets no warning about its own provision that goes in both versions of a section" {
  relief = "s.a = 0 from 2021-03-01 through 2022-06-30"
  expect act_warnings(`s { a = 1 }`, "{relief} s \{ a = 2 } through 2021-12-31") == [[], []]
}

test "what's scheduled is named by whichever of an Act's versions first hides it" {
  (early, late) = ("from 2021-06-01 enacted 2020-01-01", "from 2023-01-01 enacted 2020-01-01")
  provisions = `s = repealed s { a = 2 } from 2022-01-01`
  expect act_warnings("s \{ a = 1 {early}; a = 3 {late} }", provisions)
    == [[hides(early)], [hides(late)]]
}

test "what's scheduled is named though a temporary version in the file covers its first day" {
  scheduled = "from 2023-01-01 enacted 2020-01-01"
  holiday = `s {} from 2023-01-01 through 2023-03-31 enacted 2020-06-01`
  expect act_warnings("s \{ a = 1 {scheduled} } {holiday}", `s {} s = repealed from 2022-01-01`)
    == [[], [hides(scheduled)]]
}

test "what was enacted after an Act is named though the Act's first version never shows" {
  later = "from 2020-06-01 enacted 2022-01-01"
  holiday = `s {} from 2021-01-01 through 2021-12-31 enacted 2020-06-01`
  expect act_warnings("s \{ a = 1 {later} } {holiday}", `s {} s {} from 2022-01-01`)
    == [[:overridden], [hides(later)]]
}

test "what's scheduled is named though another provision starts on its very day" {
  scheduled = "from 2023-01-01 enacted 2020-01-01"
  expect act_warnings("s \{ a = 1 {scheduled} }", `s {} s {} from 2023-01-01`)
    == [[hides(scheduled)], []]

  // The temporary provision isn't written in the first version of s, whose days are all taken.
  holiday = `s { t {} } from 2021-01-01 through 2022-12-31 enacted 2020-06-01`
  inner = Address { path: ["s", "t", "a"], dates: permanent("2023-01-01", "2020-01-01") }
  provisions = `s.t {} through 2023-12-31 s { t {} } from 2023-01-01`
  expect act_warnings("s \{ t \{ a = 1 {scheduled} } } {holiday}", provisions)
    == [[:hides_later(inner)], []]
}

test "overlapping versions aren't blamed for what another provision already names" {
  inner = Address { path: ["s", "t", "a"], dates: permanent("2023-01-01", "2020-01-01") }
  overlapping = `s {} from 2022-01-01 through 2023-06-30 s {} from 2023-01-01 through 2023-06-30`
  source = `s { t { a = 1 from 2023-01-01 enacted 2020-01-01 } }`
  expect act_warnings(source, overlapping) == [[:hides_later(inner)], []]
  expect act_warnings(source, overlapping + ` s.t {}`) == [[], [], [:hides_later(inner)]]
}

test "an Act isn't blamed for what's in a section that had already ended" {
  holder = `{ a = 1 from 2023-01-01 enacted 2020-01-01 }`
  ended = each(
    "t {holder} t \{} from 2020-06-01 enacted 2020-01-01",
    "t \{} t {holder} from 2020-06-01 through 2021-06-01 enacted 2020-01-01",
  )
  provisions = `s.t {} through 2023-12-31 s { t {} } from 2023-01-01`
  expect act_warnings("s \{ {ended} }", provisions) == [[], []]
}

test "what one of an Act's steps takes over isn't blamed on the step before it" {
  source = `s { a = 1 from 2022-01-01 enacted 2020-12-01 }`
  expect act_warnings(source, `s {} s {} from 2022-01-01 s {} from 2023-01-01`) == [[], [], []]
}

test "a temporary version is named though an Act replaces two sections around it" {
  relief = "a = 0 from 2022-01-01 through 2022-06-30 enacted 2020-01-01"
  cut = Address {
    path: ["s", "t", "a"],
    dates: temporary("2022-01-01", "2022-06-30", "2020-01-01"),
  }

  expect act_warnings("s \{ t \{ {relief} } }", `s.t = repealed s {} from 2022-01-01`)
    == [[], [:cuts_short(cut)]]
}
