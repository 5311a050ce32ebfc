import random { Rng }
import ./amend { Amendment, Refusal }
import ./dates { Dates }
import ./effect
import ./helpers { act_of, as_of, draw_dates, january, permanent, temporary, values_in }
import ./syntax
import ./view { Node }
import ./act
import ./enact

const added = "from 2021-01-01 enacted 2020-12-01"

fn warnings_for(source: Str, path: Str) -> List<Warning> {
  address = Address { path: syntax.split_path(path), dates: permanent("2021-01-01", "2020-12-01") }
  find(syntax.parse(source), address, Set())
}

// The warning for the version of s.a that has these clauses.
fn hides(clauses: Str) -> Warning {
  :hides_later(Address {
    path: ["s", "a"],
    dates: syntax.parse("a = 1 {clauses}")[0].versions[0].dates,
  })
}

test "an amendment that doesn't show on its first day gets a warning" {
  cover = "from 2020-06-01 through 2021-01-01 enacted 2020-01-01"
  expect warnings_for("s \{ a = 1; a = 2 {added} }", "s.a") == []
  expect warnings_for("s \{ a = 1 {cover}; a = 2 {added} }", "s.a") == [:overridden]
  expect warnings_for(
    "s \{ a = 2 {added} } s {cover} = {each(`{ a = 1 }`, `{}`, "repealed")}",
    "s.a",
  ) == [:overridden]
}

test "replacing a section that holds a later amendment gets a warning" {
  later = each("from 2022-01-01 enacted 2020-01-01", "from 2020-01-01 enacted 2022-01-01")
  expect warnings_for("s \{ a = 1 {later} } s {added} \{ a = 2 }", "s") == [hides(later)]
  expect warnings_for("s \{ a = 1 from 2020-01-01 enacted 2020-01-01 } s {added} \{ a = 2 }", "s")
    == []
}

test "that goes for a section that's only replaced after the first day" {
  later = "from 2021-08-01 enacted 2021-07-01"
  year = temporary("2021-01-01", "2021-12-31", "2020-12-01")
  source = "s \{ a = 1 } s from 2021-06-01 enacted 2020-01-01 \{ a = 2; a = 3 {later} }"
    + " s {added} through 2021-12-31 \{ a = 9 }"
  expect find(syntax.parse(source), Address { path: ["s"], dates: year }, Set()) == [hides(later)]
}

test "one warning doesn't keep back the other" {
  cover = `s from 2021-01-01 through 2021-01-31 enacted 2020-01-01 { a = 5 }`
  source = `s { a = 1 from 2022-01-01 enacted 2020-01-01 } ` + "{cover} s {added} \{ a = 2 }"
  expect warnings_for(source, "s") == [:overridden, hides("from 2022-01-01 enacted 2020-01-01")]
}

test "there's no warning about a version that the amendment doesn't replace" {
  holder = `{ a = 1 from 2022-01-01 enacted 2021-06-01 }`
  others = each(
    "s {holder} s from 2020-01-01 enacted 2020-01-01 \{ a = 5 }",
    "s \{ a = 5 } s from 2021-06-01 enacted 2020-01-01 {holder}",
  )
  expect warnings_for("{others} s {added} \{ a = 2 }", "s") == []
}

test "there's no warning about the original of an amendment that another version took over" {
  holder = `{ a = 1; a = 3 from 2024-01-01 enacted 2023-11-01 }`
  source = "s {holder} s {added} \{ a = 2 } s from 2022-01-01 enacted 2021-11-01 {holder}"
  expect warnings_for(source, "s") == []
}

test "a temporary value isn't cut short if the new version repeats it" {
  relief = "a = 0 from 2020-07-01 through 2021-01-01 enacted 2020-06-01"
  address = Address { path: ["s", "a"], dates: temporary("2020-07-01", "2021-01-01", "2020-06-01") }
  expect warnings_for("s \{ {relief} } s {added} \{ a = 2 }", "s") == [:cuts_short(address)]
  expect warnings_for("s \{ {relief} } s {added} \{ a = 2; {relief} }", "s") == []
}

test "no later amendment is hidden on any day without a warning" (seed: u64) {
  var rng = random.new(seed)
  var source: Text = `s { t { a = -1 } }`

  // The dates of each accepted amendment to s.t.a, by the value that it gave.
  var given = Map<Text, Dates>()
  for step in 0..12 {
    (path, value) = match rng.below(4) {
      0 => ("s", "\{ t \{ a = -1 } }")
      1 => ("s.t", if rng.below(3) == 0 { "repealed" } else { "\{ a = -1 }" })
      else => ("s.t.a", "{step}")
    }

    when = draw_dates(edit rng)
    amendment = Amendment { path: syntax.split_path(path), value, dates: when }
    amended = amend.amend(source, amendment) catch Refusal(_) { continue }
    (before, after) = (amended.before, amended.after)
    later =
      given.filter((_, other) => other.effective > when.effective or other.enacted > when.enacted)
    found = find(after, amendment.address(), amended.taken_over)
    if path == "s.t.a" {
      expect not found.any(warning => warning is :hides_later(_))
      given[value] = when
    } else {
      for on in 1..=8 {
        at = as_of(january(on))
        if values_in(before, at).get("s.t.a") is some(shown) and later.has(shown) {
          hidden = Address { path: ["s", "t", "a"], dates: later[shown] }
          is_named = found.has(:hides_later(hidden)) or amended.taken_over.has(hidden)
          expect is_named or values_in(after, at).get("s.t.a") == shown
        }
      }
    }

    source = amended.text
  }
}

// The dated versions in a view, by the words that name them.
fn dated_in(nodes: [Node], prefix: Str = "") -> Map<Text, Dates> {
  var found = Map<Text, Dates>()
  for node in nodes {
    path = prefix + node.name
    if node.dates != dates.undated { found[path + render.clauses(node.dates, none)] = node.dates }
    :section(_, members) = node.content else continue
    for name, when in dated_in(members, path + ".") { found[name] = when }
  }

  found
}

// The dated versions inside the section at `path` that some view has lost.
fn lost_inside(path: Str, amended: amend.Amended) -> Map<Text, Dates> {
  var lost = Map<Text, Dates>()
  for on in 1..=8 {
    for known in 1..=3 {
      at = as_of(january(on), january(known))
      kept = dated_in(view.resolve(amended.after, at))
      for name, when in dated_in(view.resolve(amended.before, at)) {
        if name.starts_with("{path}.") and not kept.has(name) { lost[name] = when }
      }
    }
  }

  lost
}

test "each temporary version that loses a day is named, and no other is called cut short" (
  seed: u64,
) {
  var rng = random.new(seed)
  var source: Text = `s { t { a = -1 } }`
  for step in 0..12 {
    (path, value) = match rng.below(4) {
      0 => ("s", if rng.below(4) == 0 { "repealed" } else { "\{ t \{ a = -1 } }" })
      1 => ("s.t", if rng.below(4) == 0 { "repealed" } else { "\{ a = -1 }" })
      else => ("s.t.a", "{step}")
    }

    amendment = Amendment { path: syntax.split_path(path), value, dates: draw_dates(edit rng) }
    amended = amend.amend(source, amendment) catch Refusal(_) { continue }
    messages =
      find(amended.after, amendment.address(), amended.taken_over).map(warning => "{warning}")
    lost = lost_inside(path, amended).filter((_, when) => when.is_temporary()).keys()
    for name in lost {
      if amended.taken_over.any(taken => render.address(taken) == name) { continue }
      expect messages.any(message => message.ends_with(": {name}"))
    }

    for message in messages {
      expect not message.contains("cuts short") or lost.any(name => message.ends_with(": {name}"))
      expect not amended.taken_over.any(taken => message.ends_with(": {render.address(taken)}"))
    }

    source = amended.text
  }
}

// The warnings for each provision in turn, with the Act recorded in `source`.
fn act_warnings(source: Str, provisions: Str) -> List<List<Warning>> {
  given = act.parse("{added} {provisions}")
  found = for_act(enact.record(source, given).after, given.addresses())
  given.addresses().map(address => found[address])
}

test "an Act gets no warning about its own provision that goes in both versions of a section" {
  relief = "s.a = 0 from 2021-03-01 through 2022-06-30"
  expect act_warnings(`s { a = 1 }`, "{relief} s \{ a = 2 } through 2021-12-31") == [[], []]
}

test "what's scheduled is named by whichever of an Act's versions first hides it" {
  (early, late) = ("from 2021-06-01 enacted 2020-01-01", "from 2023-01-01 enacted 2020-01-01")
  provisions = `s = repealed s { a = 2 } from 2022-01-01`
  expect act_warnings("s \{ a = 1 {early}; a = 3 {late} }", provisions)
    == [[hides(early)], [hides(late)]]
}

test "what's scheduled is named though a temporary version in the file covers its first day" {
  scheduled = "from 2023-01-01 enacted 2020-01-01"
  holiday = `s {} from 2023-01-01 through 2023-03-31 enacted 2020-06-01`
  expect act_warnings("s \{ a = 1 {scheduled} } {holiday}", `s {} s = repealed from 2022-01-01`)
    == [[], [hides(scheduled)]]
}

test "what was enacted after an Act is named though the Act's first version never shows" {
  later = "from 2020-06-01 enacted 2022-01-01"
  holiday = `s {} from 2021-01-01 through 2021-12-31 enacted 2020-06-01`
  expect act_warnings("s \{ a = 1 {later} } {holiday}", `s {} s {} from 2022-01-01`)
    == [[:overridden], [hides(later)]]
}

test "what's scheduled is named though another provision starts on its very day" {
  scheduled = "from 2023-01-01 enacted 2020-01-01"
  expect act_warnings("s \{ a = 1 {scheduled} }", `s {} s {} from 2023-01-01`)
    == [[hides(scheduled)], []]

  // The temporary provision isn't written in the first version of s, whose days are all taken.
  holiday = `s { t {} } from 2021-01-01 through 2022-12-31 enacted 2020-06-01`
  inner = Address { path: ["s", "t", "a"], dates: permanent("2023-01-01", "2020-01-01") }
  provisions = `s.t {} through 2023-12-31 s { t {} } from 2023-01-01`
  expect act_warnings("s \{ t \{ a = 1 {scheduled} } } {holiday}", provisions)
    == [[:hides_later(inner)], []]
}

test "an Act isn't blamed for what's in a section that had already ended" {
  holder = `{ a = 1 from 2023-01-01 enacted 2020-01-01 }`
  ended = each(
    "t {holder} t \{} from 2020-06-01 enacted 2020-01-01",
    "t \{} t {holder} from 2020-06-01 through 2021-06-01 enacted 2020-01-01",
  )
  provisions = `s.t {} through 2023-12-31 s { t {} } from 2023-01-01`
  expect act_warnings("s \{ {ended} }", provisions) == [[], []]
}

test "what one of an Act's steps takes over isn't blamed on the step before it" {
  source = `s { a = 1 from 2022-01-01 enacted 2020-12-01 }`
  expect act_warnings(source, `s {} s {} from 2022-01-01 s {} from 2023-01-01`) == [[], [], []]
}

test "a temporary version is named though an Act replaces two sections around it" {
  relief = "a = 0 from 2022-01-01 through 2022-06-30 enacted 2020-01-01"
  cut = Address {
    path: ["s", "t", "a"],
    dates: temporary("2022-01-01", "2022-06-30", "2020-01-01"),
  }

  expect act_warnings("s \{ t \{ {relief} } }", `s.t = repealed s {} from 2022-01-01`)
    == [[], [:cuts_short(cut)]]
}

test "an Act names each temporary or later version that it hides" (seed: u64) {
  var rng = random.new(seed)
  var source: Text = `s { t { a = -1 } }`
  for step in 0..4 {
    amendment = Amendment { path: ["s", "t", "a"], value: "{step}", dates: draw_dates(edit rng) }
    source = (amend.amend(source, amendment).text) catch Refusal(_) { continue }
  }

  choices = [`s { t { a = -2 } }`, `s.t { a = -3 }`, "s.t = repealed"]
  provisions = List.filled_by(1 + rng.below(3), _ => {
    clauses = render.clauses(draw_dates(edit rng), none).cut_text(" enacted").0
    "{choices[rng.below(3)]}{clauses}"
  })

  given = act.parse("enacted {january(1 + rng.below(3))} {provisions.join(" ")}")
  amended = enact.record(source, given) catch enact.Unplaced(_) { return }
  messages = for_act(amended.after, given.addresses())
    .values()
    .flat_map(found => found.map(each => "{each}"))
  for name, when in lost_inside("s", amended) {
    is_later = given.addresses().all(each => when.effective > each.dates.effective)
    if not when.is_temporary() and not is_later { continue }
    expect messages.any(message => message.ends_with(": {name}"))
      or amended.taken_over.any(taken => render.address(taken) == name)
  }
}

table Target   | path: Str | value: Str {
  outer        | "s"       | `{ t { a = -1 } }`
  outer_repeal | "s"       | "repealed"
  inner        | "s.t"     | `{ a = -1 }`
  inner_repeal | "s.t"     | "repealed"
  leaf         | "s.t.a"   | "1"
}

fn draw_amendment(edit rng: Rng, targets: [Target]) -> Amendment {
  target = targets[rng.below(targets.size)]
  Amendment {
    path: syntax.split_path(target.path),
    value: target.value,
    dates: draw_dates(edit rng),
  }
}

// The dates of each version in a view, by its path.
fn versions_in(nodes: [Node], outer: [Text] = []) -> Map<List<Text>, Dates> {
  var found = Map<List<Text>, Dates>()
  for node in nodes {
    path = outer + [node.name]
    found[path] = node.dates
    :section(_, members) = node.content else continue
    for inner, when in versions_in(members, path) { found[inner] = when }
  }

  found
}

fn is_scheduled_inside(inner: Address, section: Address) -> Bool {
  inner.is_inside(section.path)
    and (inner.dates.effective > section.dates.effective
      or inner.dates.enacted > section.dates.enacted)
}

// Whether a provision would replace its section in a view, if it were the only one.
fn replaces(provision: Address, versions: Map<List<Text>, Dates>, at: AsOf) -> Bool {
  provision.dates.applies(at)
    and provision.dates.rank() > versions[provision.path].rank()
    and every size in 1..provision.path.size {
      effect.can_host(versions[provision.path[..size]], provision.dates)
    }
}

// What a view has lost, that was scheduled inside a section that one of `provisions` replaces.
fn cancelled(amended: amend.Amended, provisions: [Address], at: AsOf) -> List<Address> {
  before = versions_in(view.resolve(amended.before, at))
  after = versions_in(view.resolve(amended.after, at))
  before
    .map((path, when) => Address { path: copy path, dates: when })
    .filter(
      inner => after.get(inner.path) != inner.dates
        and provisions.any(each => is_scheduled_inside(inner, each) and replaces(each, before, at))
    )
}

test "no Act cancels a scheduled amendment without naming it, however its versions overlap" (
  seed: u64,
) {
  var rng = random.new(seed)
  for _ in 0..20 {
    enacted = helpers.day(january(1 + rng.below(3)))
    sections: List<Target> = [:outer, :outer, :outer_repeal, :inner, :inner, :inner_repeal]
    provisions = List.filled_by(2 + rng.below(4), _ => {
      drawn = draw_amendment(edit rng, sections)
      Amendment { ..drawn, dates: Dates { ..drawn.dates, enacted } }
    })

    // Some of the Act may have been entered by hand, and then amended.
    var source: Text = `s { t { a = -1 } }`
    history = List.filled_by(5, _ => draw_amendment(edit rng, [:outer, :inner, :leaf, :leaf]))
    for amendment in provisions[..rng.below(2)] + history {
      source = (amend.amend(source, amendment).text) catch Refusal(_) { continue }
    }

    given = act_of(provisions)
    amended = enact.record(source, given) catch enact.Unplaced(_) { continue }

    // A provision that was entered by hand moves like one that's taken over, and has its own line.
    var named = amended.taken_over.union(Set.of(given.addresses()))
    for provision, found in for_act(amended.after, given.addresses()) {
      for warning in found {
        if warning is :hides_later(inner) { expect is_scheduled_inside(inner, provision) }
        if warning is :hides_later(inner) | :cuts_short(inner) { named.add(inner) }
      }
    }

    for on in 1..=8 {
      for known in [enacted, dates.last_day] {
        at = AsOf { day: helpers.day(january(on)), known }
        expect cancelled(amended, given.addresses(), at).filter(lost => not named.has(lost)) == []
      }
    }
  }
}
