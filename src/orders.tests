// Records generated amendments in different orders, and compares every view of the files.
import random { Rng }
import ./amend { Amendment, Refusal }
import ./dates { Dates }
import ./enact
import ./helpers {
  act_of, as_of, day, draw_clauses, draw_dates, january, keeps_every_byte, values_in,
}
import ./syntax
import ./view
import ./warnings

const whole_section =
  `{ a = N; u { b = N; v { c = N } } t [ low { threshold = 0 } mid {} top { threshold = 90 } ] }`

table Target   | path: Str           | value: Str {
  outer        | "s"                 | whole_section
  sparse       | "s"                 | "\{\n  a = N # Why.\n  t []\n}"
  outer_repeal | "s"                 | "repealed"
  middle       | "s.u"               | `{ b = N; v { c = N } }`
  empty        | "s.u"               | `{}`
  inner        | "s.u.v"             | "\{\n  c = N\n}"
  inner_repeal | "s.u.v"             | "repealed"
  whole_table  | "s.t"               | `[ low { threshold = N } mid {} top { threshold = 90 } ]`
  band         | "s.t.mid"           | `{ threshold = N }`
  threshold    | "s.t.top.threshold" | "N"
  outer_value  | "s.a"               | "N"
  middle_value | "s.u.b"             | "N"
  inner_value  | "s.u.v.c"           | "N"
}

fn Target.draw(self, edit rng: Rng) -> Amendment {
  Amendment {
    path: syntax.split_path(@path),
    value: @value.replace("N", "{rng.below(90)}.{rng.below(100)}"),
    dates: Dates { ..draw_dates(edit rng), enacted: day(january(1 + rng.below(5))) },
    citation: "Act {rng.below(100)}",
    may_add_names: true,
  }
}

fn draw_target(edit rng: Rng) -> Target { Target.all[rng.below(Target.all.size)] }

fn first_source() -> Text { "s " + whole_section.replace("N", "-1") }

fn record(source: Str, amendments: [Amendment]) -> Text {
  var text: Text = source
  for amendment in amendments { text = amend.amend(text, amendment).text }
  text
}

// Amendments that can be recorded in this order, which is that of their enactment.
fn draw_history(edit rng: Rng) -> List<Amendment> {
  var drawn = List<Amendment>()
  for _ in 0..7 { drawn.push(draw_target(edit rng).draw(edit rng)) }

  var source = first_source(), accepted = List<Amendment>()
  for amendment in drawn.sorted_by(each => each.dates.enacted) {
    source = record(source, [amendment]) catch Refusal(_) { continue }
    accepted.push(amendment)
  }

  accepted
}

fn expect_same_values(first: Str, second: Str) {
  (a, b) = (syntax.parse(first), syntax.parse(second))
  for on in 1..=8 {
    for known in 1..=5 {
      at = as_of(january(on), january(known))
      expect values_in(a, at) == values_in(b, at)
    }
  }
}

fn lacks_names(amendment: Amendment) -> Bool {
  amendment.value == `{}` or amendment.value.contains("[]")
}

fn may_lack_its_section(late: Amendment, history: [Amendment]) -> Bool {
  history.any(other => lacks_names(other) and late.address().is_inside(other.path))
}

// Whether another order could get past the refusal of an amendment that follows `late`.
fn may_depend_on_order(reason: Str, late: Amendment, history: [Amendment]) -> Bool {
  rest = history.filter(other => other.dates.enacted >= late.dates.enacted)

  // Thresholds that are enacted together may have to move in turn.
  if reason.contains("isn't above") {
    return Set.of(rest.map(other => other.dates.enacted)).size < rest.size
  }

  // An amendment may need a section that was enacted with it, or one that --new adds with no dates.
  has_own_section = rest.any(
    inner => rest.any(
      outer => outer.dates.enacted == inner.dates.enacted and inner.address().is_inside(outer.path)
    )
  )
  has_own_section or lacks_names(late) or may_lack_its_section(late, history)
}

test "recording an amendment late is like recording it in its turn" (seed: u64) {
  var rng = random.new(seed)
  history = draw_history(edit rng)
  source = record(first_source(), history)
  for target in Target.all {
    late = target.draw(edit rng)
    turn = history.partition_point(other => other.dates.enacted < late.dates.enacted)
    so_far = record(first_source(), history[..turn] + [late]) catch Refusal(_) { continue }
    in_turn = record(so_far, history[turn..]) catch Refusal(e) {
      if not may_depend_on_order(e.reason, late, history) {
        expect record(source, [late]) fails Refusal { .. }
      }

      continue
    }

    recorded = record(source, [late]) catch Refusal(e) {
      // In its turn, --new added a section around it, which another has now added with dates.
      expect may_lack_its_section(late, history)
      expect any size in 1..late.path.size {
        e.reason.starts_with("{late.path[..size].join(".")} isn't a ")
      }

      continue
    }

    expect_same_values(recorded, in_turn)

    (before, after) = (syntax.parse(source), syntax.parse(recorded))
    for on in 1..=8 {
      at = dates.AsOf { day: day(january(on)), known: late.dates.enacted - 1 }
      expect view.resolve(after, at) == view.resolve(before, at)
    }
  }
}

test "any order of recording that's accepted gives the same values" (seed: u64) {
  var rng = random.new(seed)
  var history = draw_history(edit rng)
  in_turn = record(first_source(), history)
  for _ in 0..5 {
    rng.shuffle(edit history)
    shuffled = record(first_source(), history) catch Refusal(_) { continue }
    expect_same_values(shuffled, in_turn)
  }
}

// Provisions that are all enacted on one day.
fn draw_act(edit rng: Rng) -> List<Amendment> {
  enacted = day(january(1 + rng.below(5)))
  List.filled_by(1 + rng.below(5), _ => {
    drawn = draw_target(edit rng).draw(edit rng)
    Amendment { ..drawn, dates: Dates { ..drawn.dates, enacted } }
  })
}

// Returns none if the Act is refused.
fn enact_all(source: Str, provisions: [Amendment]) -> amend.Amended? {
  enact.record(source, act_of(provisions)) catch e {
    expect e is Refusal(_) | enact.Unplaced(_)
    none
  }
}

test "an Act of one provision is recorded just as amend would record it" (seed: u64) {
  var rng = random.new(seed)
  source = record(first_source(), draw_history(edit rng))
  for target in Target.all {
    only = Amendment { ..target.draw(edit rng), may_add_names: rng.below(2) == 0 }
    enacted = enact_all(source, [only])
    amended = amend.amend(source, only) catch Refusal(_) {
      expect enacted is none or enacted?.text == source
      continue
    }

    expect enacted == amended
    expect warnings.for_act(amended.after, [only.address()])[only.address()]
      == warnings.find(amended.after, only.address(), amended.taken_over)
  }
}

test "an Act gives the values that amend would, with sections first and later law last" (
  seed: u64,
) {
  var rng = random.new(seed)
  history = draw_history(edit rng)
  source = record(first_source(), history)
  for _ in 0..5 {
    provisions = draw_act(edit rng)
    turn = history.partition_point(other => other.dates.enacted < provisions[0].dates.enacted)
    in_order = history[..turn] + provisions.sorted_by(each => each.path.size) + history[turn..]
    in_turn = record(first_source(), in_order) catch Refusal(_) { continue }
    recorded = enact_all(source, provisions) else {
      // In its turn, --new added a section around one, which another has now added with dates.
      expect provisions.any(each => may_lack_its_section(each, history))
      continue
    }

    expect_same_values(recorded.text, in_turn)
  }
}

// Provisions for names that aren't in the file. Only some have `new`, and no two share a first day.
fn draw_new_law(edit rng: Rng) -> List<Amendment> {
  targets: List<Target> = [
    :outer_repeal,
    :middle,
    :empty,
    :inner,
    :inner_repeal,
    :middle_value,
    :inner_value,
  ]
  enacted = day(january(1 + rng.below(5)))
  var provisions = List<Amendment>(), new_paths = Set<List<Text>>()
  for _ in 0..2 + rng.below(4) {
    drawn = targets[rng.below(targets.size)].draw(edit rng)
    if provisions.any(other => other.dates.effective == drawn.dates.effective) { continue }
    if drawn.value[0].is_digit() or rng.below(3) == 0 { new_paths.add(drawn.path) }
    provisions.push(Amendment { ..drawn, dates: Dates { ..drawn.dates, enacted } })
  }

  // A temporary provision that runs on into the Act's section is placed as if that had been
  // recorded first. So the names inside aren't those that amend finds there, and they may need
  // `new`.
  for outer in provisions {
    inside = provisions.filter(each => each.address().is_inside(outer.path))
    if inside.any(each => each.dates.is_temporary() and each.dates.covers(outer.dates.effective)) {
      for each in inside { new_paths.add(each.path) }
    }
  }

  provisions.map(each => Amendment { ..each, may_add_names: new_paths.has(each.path) })
}

test "an Act that adds names is accepted in any order, if amend accepts it by first days" (
  seed: u64,
) {
  var rng = random.new(seed)
  for _ in 0..20 {
    source =
      ["", `s {}`, `s { u {} }`, "s \{} s from 2020-01-04 enacted 2020-01-01 \{}"][rng.below(4)]
    var provisions = draw_new_law(edit rng)
    by_first_days = provisions.sorted_by(each => each.dates.effective)
    in_turn = record(source, by_first_days) catch Refusal(_) { continue }
    for _ in 0..3 {
      rng.shuffle(edit provisions)
      recorded = enact_all(source, provisions)
      expect recorded is not none
      expect_same_values(recorded?.text else "", in_turn)
      expect enact_all(recorded?.text else "", provisions)?.text == recorded?.text
    }
  }
}

// Puts an amendment in some of the values, and takes `new` from some of the paths.
fn vary(provisions: [Amendment], edit rng: Rng) -> List<Amendment> {
  strict = draw_target(edit rng).path
  provisions.map(each => {
    step = "c = 7{draw_clauses(edit rng)}; c = "
    value: Text = if rng.below(2) == 0 { each.value.replace("c = ", step) } else { each.value }
    Amendment { ..each, value, may_add_names: each.path.join(".") != strict }
  })
}

test "an Act gives the same values in any order, leaves the past alone, and goes in only once" (
  seed: u64,
) {
  var rng = random.new(seed)
  source = record(first_source(), draw_history(edit rng))
  for _ in 0..5 {
    var provisions = vary(draw_act(edit rng), edit rng)

    // Some of it may have been entered by hand.
    begun = record(source, provisions[..rng.below(2)]) catch Refusal(_) { continue }
    first = enact_all(begun, provisions)
    rng.shuffle(edit provisions)
    second = enact_all(begun, provisions)
    expect (first is none) == (second is none)
    (some(recorded), some(shuffled)) = (first, second) else continue
    expect_same_values(recorded.text, shuffled.text)
    expect keeps_every_byte(begun, recorded.text)
    for on in 1..=8 {
      at = dates.AsOf { day: day(january(on)), known: provisions[0].dates.enacted - 1 }
      expect view.resolve(recorded.after, at) == view.resolve(recorded.before, at)
    }

    // Nor does it go in again after other law has been recorded.
    other = draw_target(edit rng).draw(edit rng)
    since = record(recorded.text, [other]) catch Refusal(_) { recorded.text }
    for text in [recorded.text, since] {
      again = enact_all(text, provisions)
      expect again?.text == text and again?.already_recorded.size == provisions.size
    }
  }
}
