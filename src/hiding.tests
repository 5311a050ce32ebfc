// Records generated amendments and Acts, and compares their warnings with what the views have lost.
import random { Rng }
import ./amend { Amended, Amendment, Refusal }
import ./dates { AsOf, Dates }
import ./effect
import ./enact
import ./helpers { act_of, as_of, day, draw_dates, january, values_in }
import ./render
import ./syntax
import ./tree { Address, Parameter }
import ./view { Node }
import ./warnings

const first_source = `s { t { a = -1 } }`

table Target   | path: Str | value: Str {
  outer        | "s"       | `{ t { a = -1 } }`
  other_outer  | "s"       | `{ t { a = -2 } }`
  outer_repeal | "s"       | "repealed"
  inner        | "s.t"     | `{ a = -1 }`
  other_inner  | "s.t"     | `{ a = -3 }`
  inner_repeal | "s.t"     | "repealed"
  leaf         | "s.t.a"   | "N"
}

// Each target is as likely as its weight in `odds`. A leaf gets `amount` as its value.
fn draw_amendment(edit rng: Rng, odds: [(Target, Size)], amount: Int = 1) -> Amendment {
  targets = odds.flat_map(((target, weight)) => List.filled(weight, target))
  target = targets[rng.below(targets.size)]
  Amendment {
    path: syntax.split_path(target.path),
    value: target.value.replace("N", "{amount}"),
    dates: draw_dates(edit rng),
  }
}

fn draw_provisions(edit rng: Rng, odds: [(Target, Size)], count: Size) -> List<Amendment> {
  enacted = day(january(1 + rng.below(3)))
  List.filled_by(count, _ => {
    drawn = draw_amendment(edit rng, odds)
    Amendment { ..drawn, dates: Dates { ..drawn.dates, enacted } }
  })
}

// The first source, with those of `amendments` that are accepted.
fn source_after(amendments: [Amendment]) -> Text {
  var source: Text = first_source
  for amendment in amendments {
    source = (amend.amend(source, amendment).text) catch Refusal(_) { continue }
  }

  source
}

// The dates of each version in a view, by its path.
fn versions_in(nodes: [Node], outer: [Text] = []) -> Map<List<Text>, Dates> {
  var found = Map<List<Text>, Dates>()
  for node in nodes {
    path = outer + [node.name]
    found[path] = node.dates
    :section(_, members) = node.content else continue
    for inner, when in versions_in(members, path) { found[inner] = when }
  }

  found
}

fn versions_shown(parameters: [Parameter], at: AsOf) -> Map<List<Text>, Dates> {
  versions_in(view.resolve(parameters, at))
}

// The dated versions that a view has lost.
fn lost_at(amended: Amended, at: AsOf) -> List<Address> {
  kept = versions_shown(amended.after, at)
  versions_shown(amended.before, at)
    .map((path, when) => Address { path: copy path, dates: when })
    .filter(had => had.dates != dates.undated and kept.get(had.path) != had.dates)
}

// Those inside the section at `path` that any view has lost.
fn lost_inside(path: [Text], amended: Amended) -> Set<Address> {
  var lost = Set<Address>()
  for on in 1..=8 {
    for known in 1..=3 {
      at = as_of(january(on), january(known))
      lost.extend(lost_at(amended, at).filter(inner => inner.is_inside(path)))
    }
  }

  lost
}

fn names(message: Str, address: Address) -> Bool {
  message.ends_with(": {render.address(address)}")
}

test "no later amendment is hidden on any day without a warning" (seed: u64) {
  var rng = random.new(seed)
  var source: Text = first_source

  // The dates of each accepted amendment to s.t.a, by the value that it gave.
  var given = Map<Text, Dates>()
  for step in 0..12 {
    amendment =
      draw_amendment(edit rng, [(:outer, 3), (:inner, 2), (:inner_repeal, 1), (:leaf, 6)], step)
    when = amendment.dates
    amended = amend.amend(source, amendment) catch Refusal(_) { continue }
    (before, after) = (amended.before, amended.after)
    later =
      given.filter((_, other) => other.effective > when.effective or other.enacted > when.enacted)
    found = warnings.find(after, amendment.address(), amended.taken_over)
    if amendment.path == ["s", "t", "a"] {
      expect not found.any(warning => warning is :hides_later(_))
      given[amendment.value] = when
    } else {
      for on in 1..=8 {
        at = as_of(january(on))
        if values_in(before, at).get("s.t.a") is some(shown) and later.has(shown) {
          hidden = Address { path: ["s", "t", "a"], dates: later[shown] }
          is_named = found.has(:hides_later(hidden)) or amended.taken_over.has(hidden)
          expect is_named or values_in(after, at).get("s.t.a") == shown
        }
      }
    }

    source = amended.text
  }
}

test "each temporary version that loses a day is named, and no other is called cut short" (
  seed: u64,
) {
  var rng = random.new(seed)
  var source: Text = first_source
  for step in 0..12 {
    amendment = draw_amendment(
      edit rng,
      [(:outer, 3), (:outer_repeal, 1), (:inner, 3), (:inner_repeal, 1), (:leaf, 8)],
      step,
    )
    amended = amend.amend(source, amendment) catch Refusal(_) { continue }
    messages =
      warnings.find(amended.after, amendment.address(), amended.taken_over).map(each => "{each}")
    lost = lost_inside(amendment.path, amended).keys().filter(inner => inner.dates.is_temporary())
    for inner in lost {
      expect amended.taken_over.has(inner) or messages.any(message => names(message, inner))
    }

    for message in messages {
      expect not message.contains("cuts short") or lost.any(inner => names(message, inner))
      expect not amended.taken_over.any(taken => names(message, taken))
    }

    source = amended.text
  }
}

test "an Act names each temporary or later version that it hides" (seed: u64) {
  var rng = random.new(seed)
  source = source_after(List.filled_by(4, step => draw_amendment(edit rng, [(:leaf, 1)], step)))
  count = 1 + rng.below(3)
  given = act_of(
    draw_provisions(edit rng, [(:other_outer, 1), (:other_inner, 1), (:inner_repeal, 1)], count)
  )
  amended = enact.record(source, given) catch enact.Unplaced(_) { return }
  messages = warnings.for_act(amended.after, given.addresses())
    .values()
    .flat_map(found => found.map(each => "{each}"))
  for inner in lost_inside(["s"], amended) {
    is_later = given.addresses().all(each => inner.dates.effective > each.dates.effective)
    if not inner.dates.is_temporary() and not is_later { continue }
    expect amended.taken_over.has(inner) or messages.any(message => names(message, inner))
  }
}

fn is_scheduled_inside(inner: Address, section: Address) -> Bool {
  inner.is_inside(section.path)
    and (inner.dates.effective > section.dates.effective
      or inner.dates.enacted > section.dates.enacted)
}

// Whether a provision would replace its section in a view, if it were the only one.
fn replaces(provision: Address, versions: Map<List<Text>, Dates>, at: AsOf) -> Bool {
  provision.dates.applies(at)
    and provision.dates.rank() > versions[provision.path].rank()
    and every size in 1..provision.path.size {
      effect.can_host(versions[provision.path[..size]], provision.dates)
    }
}

// What a view has lost, that was scheduled inside a section that one of `provisions` replaces.
fn cancelled(amended: Amended, provisions: [Address], at: AsOf) -> List<Address> {
  before = versions_shown(amended.before, at)
  lost_at(amended, at).filter(
    inner => provisions.any(each => is_scheduled_inside(inner, each) and replaces(each, before, at))
  )
}

test "no Act cancels a scheduled amendment without naming it, however its versions overlap" (
  seed: u64,
) {
  var rng = random.new(seed)
  for _ in 0..20 {
    count = 2 + rng.below(4)
    provisions = draw_provisions(
      edit rng,
      [(:outer, 2), (:outer_repeal, 1), (:inner, 2), (:inner_repeal, 1)],
      count,
    )

    // Some of the Act may have been entered by hand, and then amended.
    history =
      List.filled_by(5, _ => draw_amendment(edit rng, [(:outer, 1), (:inner, 1), (:leaf, 2)]))
    source = source_after(provisions[..rng.below(2)] + history)
    given = act_of(provisions)
    amended = enact.record(source, given) catch enact.Unplaced(_) { continue }

    // A provision that was entered by hand moves like one that's taken over, and has its own line.
    var named = amended.taken_over.union(Set.of(given.addresses()))
    for provision, found in warnings.for_act(amended.after, given.addresses()) {
      for warning in found {
        if warning is :hides_later(inner) { expect is_scheduled_inside(inner, provision) }
        if warning is :hides_later(inner) | :cuts_short(inner) { named.add(inner) }
      }
    }

    for on in 1..=8 {
      for known in [given.enacted, dates.last_day] {
        at = AsOf { day: day(january(on)), known }
        expect cancelled(amended, given.addresses(), at).filter(lost => not named.has(lost)) == []
      }
    }
  }
}
