// Records generated amendments in different orders, and compares every view of the files.
import random { Rng }
import ./amend { Amendment, Refusal }
import ./dates { Dates }
import ./helpers { as_of, day, draw_dates, january, values_in }
import ./syntax
import ./view

const whole_section =
  `{ a = N; u { b = N; v { c = N } } t [ low { threshold = 0 } mid {} top { threshold = 90 } ] }`

// `lacks_names` is whether the other targets could add a name to it.
table Target   | path: Str           | value: Str                      | lacks_names: Bool {
  outer        | "s"                 | whole_section                   | false
  sparse       | "s"                 | "\{\n  a = N # Why.\n  t []\n}" | true
  outer_repeal | "s"                 | "repealed"                      | false
  middle       | "s.u"               | `{ b = N; v { c = N } }`        | false
  empty        | "s.u"               | `{}`                            | true
  inner        | "s.u.v"             | "\{\n  c = N\n}"                | false
  inner_repeal | "s.u.v"             | "repealed"                      | false
  whole_table  | "s.t"               | `[ low { threshold = N } mid {} top { threshold = 90 } ]` | false
  band         | "s.t.mid"           | `{ threshold = N }`             | false
  threshold    | "s.t.top.threshold" | "N"                             | false
  outer_value  | "s.a"               | "N"                             | false
  middle_value | "s.u.b"             | "N"                             | false
  inner_value  | "s.u.v.c"           | "N"                             | false
}

fn Target.draw(self, edit rng: Rng) -> Amendment {
  Amendment {
    path: syntax.split_path(@path),
    value: @value.replace("N", "{rng.below(90)}.{rng.below(100)}"),
    dates: Dates { ..draw_dates(edit rng), enacted: day(january(1 + rng.below(5))) },
    citation: "Act {rng.below(100)}",
    may_add_names: true,
  }
}

fn draw_target(edit rng: Rng) -> Target { Target.all[rng.below(Target.all.size)] }

fn first_source() -> Text { "s " + whole_section.replace("N", "-1") }

fn record(source: Str, amendments: [Amendment]) -> Text {
  var text: Text = source
  for amendment in amendments { text = amend.amend(text, amendment).text }
  text
}

// Amendments that can be recorded in this order, which is that of their enactment.
fn draw_history(edit rng: Rng) -> List<Amendment> {
  var drawn = List<Amendment>()
  for _ in 0..7 { drawn.push(draw_target(edit rng).draw(edit rng)) }

  var source = first_source(), accepted = List<Amendment>()
  for amendment in drawn.sorted_by(each => each.dates.enacted) {
    source = record(source, [amendment]) catch Refusal(_) { continue }
    accepted.push(amendment)
  }

  accepted
}

fn expect_same_values(first: Str, second: Str) {
  (a, b) = (syntax.parse(first), syntax.parse(second))
  for on in 1..=8 {
    for known in 1..=5 {
      at = as_of(january(on), january(known))
      expect values_in(a, at) == values_in(b, at)
    }
  }
}

test "recording an amendment late is like recording it in its turn" (seed: u64) {
  var rng = random.new(seed)
  history = draw_history(edit rng)
  source = record(first_source(), history)
  for target in Target.all {
    late = target.draw(edit rng)
    turn = history.partition_point(other => other.dates.enacted < late.dates.enacted)
    in_turn = record(first_source(), history[..turn] + [late] + history[turn..]) catch Refusal(e) {
      // Some other order of the later amendments may get past these two refusals.
      has_same_day =
        Set.of(history[turn..].map(other => other.dates.enacted)).size < history.size - turn
      depends_on_order = if e.reason.contains("isn't above") {
        has_same_day
      } else {
        target.lacks_names
      }

      if not depends_on_order { expect record(source, [late]) fails Refusal { .. } }
      continue
    }

    recorded = record(source, [late])
    expect_same_values(recorded, in_turn)

    (before, after) = (syntax.parse(source), syntax.parse(recorded))
    for on in 1..=8 {
      at = dates.AsOf { day: day(january(on)), known: late.dates.enacted - 1 }
      expect view.resolve(after, at) == view.resolve(before, at)
    }
  }
}

test "any order of recording that's accepted gives the same values" (seed: u64) {
  var rng = random.new(seed)
  var history = draw_history(edit rng)
  in_turn = record(first_source(), history)
  for _ in 0..5 {
    rng.shuffle(edit history)
    shuffled = record(first_source(), history) catch Refusal(_) { continue }
    expect_same_values(shuffled, in_turn)
  }
}
