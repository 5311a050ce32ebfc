import random { Rng }
import ./amend { Amendment, Refusal }
import ./helpers { as_of, draw_dates, january, permanent, temporary, values_in }
import ./render
import ./syntax
import ./view { Node }

const added = "from 2021-01-01 enacted 2020-12-01"

fn warnings_for(source: Str, path: Str) -> List<Warning> {
  find(syntax.parse(source), syntax.split_path(path), permanent("2021-01-01", "2020-12-01"))
}

test "an amendment that doesn't show on its first day gets a warning" {
  cover = "from 2020-06-01 through 2021-01-01 enacted 2020-01-01"
  expect warnings_for("s \{ a = 1; a = 2 {added} }", "s.a") == []
  expect warnings_for("s \{ a = 1 {cover}; a = 2 {added} }", "s.a") == [:overridden]
  expect warnings_for(
    "s \{ a = 2 {added} } s {cover} = {each(`{ a = 1 }`, `{}`, "repealed")}",
    "s.a",
  ) == [:overridden]
}

test "replacing a section that holds a later amendment gets a warning" {
  later = each("from 2022-01-01 enacted 2020-01-01", "from 2020-01-01 enacted 2022-01-01")
  expect warnings_for("s \{ a = 1 {later} } s {added} \{ a = 2 }", "s") == [:hides_later]
  expect warnings_for("s \{ a = 1 from 2020-01-01 enacted 2020-01-01 } s {added} \{ a = 2 }", "s")
    == []
}

test "that goes for a section that's only replaced after the first day" {
  later = "from 2021-08-01 enacted 2021-07-01"
  year = temporary("2021-01-01", "2021-12-31", "2020-12-01")
  source = "s \{ a = 1 } s from 2021-06-01 enacted 2020-01-01 \{ a = 2; a = 3 {later} }"
    + " s {added} through 2021-12-31 \{ a = 9 }"
  expect find(syntax.parse(source), ["s"], year) == [:hides_later]
}

test "one warning doesn't keep back the other" {
  cover = `s from 2021-01-01 through 2021-01-31 enacted 2020-01-01 { a = 5 }`
  source = `s { a = 1 from 2022-01-01 enacted 2020-01-01 } ` + "{cover} s {added} \{ a = 2 }"
  expect warnings_for(source, "s") == [:overridden, :hides_later]
}

test "there's no warning about a version that the amendment doesn't replace" {
  holder = `{ a = 1 from 2022-01-01 enacted 2021-06-01 }`
  others = each(
    "s {holder} s from 2020-01-01 enacted 2020-01-01 \{ a = 5 }",
    "s \{ a = 5 } s from 2021-06-01 enacted 2020-01-01 {holder}",
  )
  expect warnings_for("{others} s {added} \{ a = 2 }", "s") == []
}

test "no later amendment is hidden on any day without a warning" (seed: u64) {
  var rng = random.new(seed)
  var source: Text = `s { t { a = -1 } }`

  // The dates of each accepted amendment to s.t.a, by the value that it gave.
  var given = Map<Text, Dates>()
  for step in 0..12 {
    (path, value) = match rng.below(4) {
      0 => ("s", "\{ t \{ a = -1 } }")
      1 => ("s.t", if rng.below(3) == 0 { "repealed" } else { "\{ a = -1 }" })
      else => ("s.t.a", "{step}")
    }

    when = draw_dates(edit rng)
    amendment = Amendment { path: syntax.split_path(path), value, dates: when }
    amended = (amend.amend(source, amendment).text) catch Refusal(_) { continue }
    (before, after) = (syntax.parse(source), syntax.parse(amended))
    later =
      given.filter((_, other) => other.effective > when.effective or other.enacted > when.enacted)
    is_warned = find(after, amendment.path, when).has(:hides_later)
    if path == "s.t.a" {
      expect not is_warned
      given[value] = when
    } else {
      for on in 1..=8 {
        at = as_of(january(on))
        if values_in(before, at).get("s.t.a") is some(shown) and later.has(shown) {
          expect is_warned or values_in(after, at).get("s.t.a") == shown
        }
      }
    }

    source = amended
  }
}

// The dated versions in a view, by the words that name them.
fn dated_in(nodes: [Node], prefix: Str = "") -> Map<Text, Dates> {
  var found = Map<Text, Dates>()
  for node in nodes {
    path = prefix + node.name
    if node.dates != dates.undated { found[path + render.clauses(node.dates, none)] = node.dates }
    :section(_, members) = node.content else continue
    for name, when in dated_in(members, path + ".") { found[name] = when }
  }

  found
}

// The dated versions inside the section at `path` that some view has lost.
fn lost_inside(path: Str, amended: amend.Amended) -> Map<Text, Dates> {
  var lost = Map<Text, Dates>()
  for on in 1..=8 {
    for known in 1..=3 {
      at = as_of(january(on), january(known))
      kept = dated_in(view.resolve(amended.after, at))
      for name, when in dated_in(view.resolve(amended.before, at)) {
        if name.starts_with("{path}.") and not kept.has(name) { lost[name] = when }
      }
    }
  }

  lost
}

test "each temporary version that loses a day is named, and no other is called cut short" (
  seed: u64,
) {
  var rng = random.new(seed)
  var source: Text = `s { t { a = -1 } }`
  for step in 0..12 {
    (path, value) = match rng.below(4) {
      0 => ("s", if rng.below(4) == 0 { "repealed" } else { "\{ t \{ a = -1 } }" })
      1 => ("s.t", if rng.below(4) == 0 { "repealed" } else { "\{ a = -1 }" })
      else => ("s.t.a", "{step}")
    }

    amendment = Amendment { path: syntax.split_path(path), value, dates: draw_dates(edit rng) }
    amended = amend.amend(source, amendment) catch Refusal(_) { continue }
    messages = find(amended.after, amendment.path, amendment.dates).map(warning => "{warning}")
    lost = lost_inside(path, amended).filter((_, when) => when.is_temporary()).keys()
    for name in lost {
      expect messages.any(message => message.ends_with(": {name}"))
    }

    for message in messages {
      expect not message.contains("cuts short") or lost.any(name => message.ends_with(": {name}"))
      expect not amended.taken_over.any(taken => message.ends_with(": {render.address(taken)}"))
    }

    source = amended.text
  }
}
