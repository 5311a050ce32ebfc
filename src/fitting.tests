import random { Rng }
import ./act
import ./amend { Amendment, Refusal }
import ./enact
import ./helpers { draw_clauses, is_in_order, january, permanent }

fn names_after(source: Str, provisions: Str) -> Text {
  after = enact.record(source, act.parse("enacted 2020-01-01 from 2020-01-01 {provisions}")).after
  :section(_, rows) = after[0].versions[0].body else panic("it's a table")
  rows.map(row => row.name).join(" ")
}

test "a new band goes where it fits once all of the Act is in" {
  source = `t [ a { threshold = 0 } b { threshold = 40 } ]`
  (band, raise) =
    (each(`new t.x { threshold = 45 }`, "new t.x.threshold = 45"), "t.b.threshold = 50")
  expect names_after(source, band) == "a b x"
  expect names_after(source, each("{band} {raise}", "{raise} {band}")) == "a x b"
}

test "a new band leaves room for another, which ties it to an old one" {
  source = `t [ a { threshold = 3 } from 2020-01-03 enacted 2020-01-01 ]`
  x = `new t.x { threshold = 5 } through 2020-01-01`
  y = `new t.y { threshold = 6; threshold = 2 from 2020-01-02 enacted 2020-01-01 }`
  expect names_after(source, each("{x} {y}", "{y} {x}")) == "x y a"
}

test "if no order fits, the refusal names the first day that clashes" {
  provisions =
    `new t.y { threshold = 2 } new t.x { threshold = 1 } t.x.threshold = 3 from 2020-01-05`
  expect names_after(`t [ a { threshold = 9 } ]`, provisions) fails Refusal {
    reason: "in t on 2020-01-05, as known on 2020-01-01, "
      + "the threshold of y (2) isn't above that of x (3)",
  }
}

test "amend and an Act leave a band that fits nowhere in different places" {
  source = `t [ a { threshold = 20; threshold = 30 from 2020-01-03 enacted 2020-01-01 } ]`
  given = act.parse(`enacted 2020-01-01 from 2020-01-01 new t.x { threshold = 20 }`)
  expect amend.amend(source, given.provisions[0].amendment) fails Refusal {
    reason: "in t on 2020-01-01, as known on 2020-01-01, "
      + "the threshold of a (20) isn't above that of x (20)",
  }

  expect enact.record(source, given) fails Refusal {
    reason: "in t on 2020-01-01, as known on 2020-01-01, "
      + "the threshold of x (20) isn't above that of a (20)",
  }
}

fn draw_body(edit rng: Rng) -> Text {
  step = "threshold = {rng.below(40)}{draw_clauses(edit rng)}"
  "\{ threshold = {rng.below(40)} {if rng.below(3) == 0 { "" } else { step }} }"
}

// Tries each of `added` in each place.
fn fits_somehow(rows: [Text], added: [Text], ending: Str) -> Bool {
  if not is_in_order("t [ {rows.join(" ")} {ending}") { return false }
  added.is_empty() or any place in 0..=rows.size {
    fits_somehow(rows[..place] + [added[0]] + rows[place..], added[1..], ending)
  }
}

test "new bands are accepted just when some order fits them all" (seed: u64) {
  var rng = random.new(seed)
  for _ in 0..10 {
    rows = ["a", "b"].map(name => "{name}{draw_clauses(edit rng)} {draw_body(edit rng)}")
    ending = "] t = repealed from {january(1 + rng.below(9))} enacted 2020-01-03"
    source = "t [ {rows.join(" ")} {ending}"
    if not is_in_order(source) { continue }

    added = ["x", "y", "z"].map(name => {
      start = 1 + rng.below(5)
      "{name} {draw_body(edit rng)} from {january(start)} through {january(start + rng.below(3))}"
    })

    provisions = added.map(band => "new t.{band}").join(" ")
    is_accepted = {
      _ = names_after(source, provisions)
      true
    } catch Refusal(_) {
      false
    }

    expect is_accepted == fits_somehow(rows, added.map(band => "{band} enacted 2020-01-01"), ending)
  }
}

// A band that lasts for two days and has a threshold for each, so that it meets few others.
fn draw_band(edit rng: Rng, name: Str, start: Int, enacted: Str) -> Text {
  step = "threshold = {rng.below(40)} from {january(start + 1)} enacted {enacted}"
  "{name} from {january(start)} through {january(start + 1)} enacted {enacted} "
    + "\{ threshold = {rng.below(40)}; {step} }"
}

test "amend and an Act both accept a late table just when some order fits what it takes over" (
  seed: u64,
) {
  var rng = random.new(seed)
  for _ in 0..40 {
    later = ["x", "y", "z"].map(
      name => draw_band(edit rng, name, 1 + rng.below(3), january(1 + rng.below(3)))
    )
    source = "t [ {later.join(" ")} ]"
    if not is_in_order(source) { continue }

    rows = ["a", "b"][..1 + rng.below(2)].map(
      name => draw_band(edit rng, name, 1 + rng.below(4), "2019-01-01")
    )
    value = "[ {rows.join(" ")} ]"
    late = Amendment { path: ["t"], value, dates: permanent("2020-01-01", "2019-01-01") }
    given = act.parse("enacted 2019-01-01 from 2020-01-01 t {value}")
    if fits_somehow(rows, later, "]") {
      expect amend.amend(source, late) == enact.record(source, given)
    } else {
      expect amend.amend(source, late) fails Refusal { .. }
      expect enact.record(source, given) fails Refusal { .. }
    }
  }
}

test "bands that are taken over from other provisions fit together, in either order" {
  (day_3, known) = ("from 2020-01-03", "enacted 2020-01-01")
  x = "s \{ t [ x {day_3} through 2020-01-03 {known} \{ threshold = 5 } ] }"
  y = "s from 2020-01-02 \{ t [ y {day_3} {known} "
    + "\{ threshold = 6; threshold = 2 from 2020-01-04 {known} } ] }"
  a = "s {day_3} \{ t [ a from 2020-01-05 enacted 2019-01-01 \{ threshold = 3 } ] }"
  provisions = each("{x} {y} {a}", "{y} {x} {a}")
  _ = enact.record(`s {}`, act.parse("{known} from 2020-01-01 {provisions}"))
}
