// Records generated amendments in different orders, and compares every view of the files.
import random { Rng }
import ./amend { Amendment, Refusal }
import ./dates { Dates }
import ./helpers { as_of, day, draw_dates, january, values_in }
import ./syntax
import ./view

const whole_section =
  `{ a = N; u { b = N; v { c = N } } t [ low { threshold = 0 } mid {} top { threshold = 90 } ] }`

table Target   | path: Str           | value: Str {
  outer        | "s"                 | whole_section
  sparse       | "s"                 | "\{\n  a = N # Why.\n  t []\n}"
  outer_repeal | "s"                 | "repealed"
  middle       | "s.u"               | `{ b = N; v { c = N } }`
  empty        | "s.u"               | `{}`
  inner        | "s.u.v"             | "\{\n  c = N\n}"
  inner_repeal | "s.u.v"             | "repealed"
  whole_table  | "s.t"               | `[ low { threshold = N } mid {} top { threshold = 90 } ]`
  band         | "s.t.mid"           | `{ threshold = N }`
  threshold    | "s.t.top.threshold" | "N"
  outer_value  | "s.a"               | "N"
  middle_value | "s.u.b"             | "N"
  inner_value  | "s.u.v.c"           | "N"
}

fn Target.draw(self, edit rng: Rng) -> Amendment {
  Amendment {
    path: syntax.split_path(@path),
    value: @value.replace("N", "{rng.below(90)}.{rng.below(100)}"),
    dates: Dates { ..draw_dates(edit rng), enacted: day(january(1 + rng.below(5))) },
    citation: "Act {rng.below(100)}",
    may_add_names: true,
  }
}

fn draw_target(edit rng: Rng) -> Target { Target.all[rng.below(Target.all.size)] }

fn first_source() -> Text { "s " + whole_section.replace("N", "-1") }

fn record(source: Str, amendments: [Amendment]) -> Text {
  var text: Text = source
  for amendment in amendments { text = amend.amend(text, amendment).text }
  text
}

// Amendments that can be recorded in this order, which is that of their enactment.
fn draw_history(edit rng: Rng) -> List<Amendment> {
  var drawn = List<Amendment>()
  for _ in 0..7 { drawn.push(draw_target(edit rng).draw(edit rng)) }

  var source = first_source(), accepted = List<Amendment>()
  for amendment in drawn.sorted_by(each => each.dates.enacted) {
    source = record(source, [amendment]) catch Refusal(_) { continue }
    accepted.push(amendment)
  }

  accepted
}

fn expect_same_values(first: Str, second: Str) {
  (a, b) = (syntax.parse(first), syntax.parse(second))
  for on in 1..=8 {
    for known in 1..=5 {
      at = as_of(january(on), january(known))
      expect values_in(a, at) == values_in(b, at)
    }
  }
}

fn lacks_names(amendment: Amendment) -> Bool {
  amendment.value == `{}` or amendment.value.contains("[]")
}

fn may_lack_its_section(late: Amendment, history: [Amendment]) -> Bool {
  history.any(other => lacks_names(other) and late.address().is_inside(other.path))
}

// Whether another order could get past the refusal of an amendment that follows `late`.
fn may_depend_on_order(reason: Str, late: Amendment, history: [Amendment]) -> Bool {
  rest = history.filter(other => other.dates.enacted >= late.dates.enacted)

  // Thresholds that are enacted together may have to move in turn.
  if reason.contains("isn't above") {
    return Set.of(rest.map(other => other.dates.enacted)).size < rest.size
  }

  // An amendment may need a section that was enacted with it, or one that --new adds with no dates.
  has_own_section = rest.any(
    inner => rest.any(
      outer => outer.dates.enacted == inner.dates.enacted and inner.address().is_inside(outer.path)
    )
  )
  has_own_section or lacks_names(late) or may_lack_its_section(late, history)
}

test "recording an amendment late is like recording it in its turn" (seed: u64) {
  var rng = random.new(seed)
  history = draw_history(edit rng)
  source = record(first_source(), history)
  for target in Target.all {
    late = target.draw(edit rng)
    turn = history.partition_point(other => other.dates.enacted < late.dates.enacted)
    so_far = record(first_source(), history[..turn] + [late]) catch Refusal(_) { continue }
    in_turn = record(so_far, history[turn..]) catch Refusal(e) {
      if not may_depend_on_order(e.reason, late, history) {
        expect record(source, [late]) fails Refusal { .. }
      }

      continue
    }

    recorded = record(source, [late]) catch Refusal(e) {
      // In its turn, --new added a section around it, which another has now added with dates.
      expect may_lack_its_section(late, history)
      expect any size in 1..late.path.size {
        e.reason.starts_with("{late.path[..size].join(".")} isn't a ")
      }

      continue
    }

    expect_same_values(recorded, in_turn)

    (before, after) = (syntax.parse(source), syntax.parse(recorded))
    for on in 1..=8 {
      at = dates.AsOf { day: day(january(on)), known: late.dates.enacted - 1 }
      expect view.resolve(after, at) == view.resolve(before, at)
    }
  }
}

test "any order of recording that's accepted gives the same values" (seed: u64) {
  var rng = random.new(seed)
  var history = draw_history(edit rng)
  in_turn = record(first_source(), history)
  for _ in 0..5 {
    rng.shuffle(edit history)
    shuffled = record(first_source(), history) catch Refusal(_) { continue }
    expect_same_values(shuffled, in_turn)
  }
}
