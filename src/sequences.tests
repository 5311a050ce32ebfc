// Makes generated amendments one after another, and looks at every view after each of them.
import ./amend { Amendment, Refusal }
import ./dates { AsOf, Dates }
import ./helpers { Number, as_of, day, january, keeps_every_byte, values_in }
import ./query { Query }
import ./render
import ./syntax
import ./view
import ./warnings

const first_source = """
  # A title.

  s cite "S" \{
    # About a.
    a = 1.0 from 2020-01-03 enacted 2020-01-03  # Beside a.
    empty \{}
  }
  t [ low \{ threshold = 0 } high \{ threshold = 12; } ]  # The end.
  """

// The amount replaces N in `value`, and should then show at `leaf`.
table Target  | path: Str          | value: Str              | leaf: Str {
  old_value   | "s.a"              | "N"                     | "s.a"
  new_value   | "s.empty.b"        | "N"                     | "s.empty.b"
  new_section | "u.v.c"            | "N"                     | "u.v.c"
  section     | "s"                | "\{\n  a = N # Why.\n}" | "s.a"
  repeal      | "s"                | "repealed"              | ""
  low         | "t.low.threshold"  | "N"                     | "t.low.threshold"
  high        | "t.high.threshold" | "N"                     | "t.high.threshold"
  new_band    | "t.middle"         | `{ threshold = N }`     | "t.middle.threshold"
  band_repeal | "t.low"            | "repealed"              | ""
  whole_table | "t"                | `[ low { threshold = N } high { threshold = 12 } ]` | "t.low.threshold"
}

type Date = Int where 2 <= it <= 5
type ExtraDays = Int where 0 <= it <= 2

data Step { target: Target, amount: Number, start: Date, extra_days: ExtraDays?, enacted: Date }

fn Step.amendment(self) -> Amendment {
  Amendment {
    path: syntax.split_path(@target.path),
    value: @target.value.replace("N", "{@amount}"),
    dates: Dates {
      effective: day(january(@start)),
      through: @extra_days.map(extra => day(january(@start + extra))),
      enacted: day(january(@enacted)),
    },
    may_add_names: true,
  }
}

// A float is exact enough for these few digits, and shares nothing with the program's comparison.
fn thousandths(written: Str) -> F64 {
  amount = written.trim_suffix("%").to_float() else panic("a threshold is a number")
  (amount * if written.ends_with("%") { 10.0 } else { 1000.0 }).round()
}

fn Step.check_views(self, source: Str, amended: Str, is_alone_that_day: Bool) {
  (before, after) = (syntax.parse(source), syntax.parse(amended))
  for on in 1..=8 {
    for known in 1..=6 {
      at = as_of(january(on), january(known))
      shown = values_in(after, at)
      has_expired = @extra_days is some(extra) and on > @start + extra
      if known < @enacted or on < @start or has_expired {
        expect render.nodes(view.resolve(after, at)) == render.nodes(view.resolve(before, at))
      } else if @extra_days is not none and known == @enacted and is_alone_that_day {
        // The newest temporary amendment shows on every day of its period.
        expect @target.leaf == "" or shown.get(@target.leaf) == "{@amount}"
      }

      thresholds = shown.filter_map((path, value) => if path.starts_with("t.") {
        thousandths(value)
      } else {
        none
      })

      for index in 1..thresholds.size { expect thresholds[index - 1] < thresholds[index] }
    }
  }
}

// Whether `other` could have gone into this step's section, had this one been recorded first.
fn Step.may_take_over(self, other: Step) -> Bool {
  other.target.path.starts_with("{@target.path}.")
    and other.enacted >= @enacted
    and if other.extra_days is none {
      @extra_days is none and other.start >= @start
    } else {
      @applies(other.start, other.enacted) or other.applies(@start, other.enacted)
    }
}

// Whether the steps before this one could be the cause of such a refusal.
fn Step.may_be_refused(self, reason: Str, earlier: [Step]) -> Bool {
  if reason.contains("isn't above") { return is_within(@target.path, "t") }
  if reason.contains("can't be taken over") {
    // The obstacle is this repeal, or one that's taken over too.
    inherited = earlier.filter(other => @may_take_over(other))
    return (inherited + [self]).any(
      repeal => repeal.target.value == "repealed"
        and inherited.any(other => repeal.may_take_over(other))
    )
  }

  earlier.any(other => if other.target.path == @target.path {
    reason.contains("same start and enactment")
      and (other.start, other.enacted, other.extra_days is none)
        == (@start, @enacted, @extra_days is none)
  } else {
    reason.contains("section on")
      and other.target.value == "repealed"
      and is_within(@target.path, other.target.path)
      and other.enacted <= @enacted
      and other.start <= @start + (@extra_days else 0)
  })
}

// Calls `check` on each step that's accepted, with the source before and after it, and the steps
// that were accepted earlier.
fn for_each_accepted<E>(steps: [Step], check: fn(Step, Str, Str, [Step]) fails E) {
  var source: Text = first_source

  // The dated version in `first_source`.
  var earlier: List<Step> = [
    Step {
      target: :old_value,
      amount: Number { whole: 1 },
      start: 3,
      extra_days: none,
      enacted: 3,
    },
  ]

  for step in steps {
    amended = (amend.amend(source, step.amendment()).text) catch Refusal(e) {
      expect step.may_be_refused(e.reason, earlier)
      continue
    }

    check(step, source, amended, earlier)
    earlier.push(step)
    source = amended
  }
}

test "amendments only add text, and only change the views that their dates cover" (
  steps: List<Step>,
) {
  for_each_accepted(steps, (step, source, amended, earlier) => {
    expect keeps_every_byte(source, amended)
    step.check_views(source, amended, earlier[1..].all(other => other.enacted != step.enacted))
  })
}

fn is_within(path: Str, outer: Str) -> Bool { "{path}.".starts_with("{outer}.") }

fn Step.applies(self, on: Int, known: Int) -> Bool {
  @enacted <= known and @start <= on and not (@extra_days is some(extra) and on > @start + extra)
}

// Whether this step can hide `other`, where both apply. A temporary step is written in all the
// sections that were known, and a permanent one only in that of its first day.
fn Step.may_hide(self, other: Step) -> Bool {
  if not is_within(other.target.path, @target.path) { return false }
  is_temporary = @extra_days is not none
  match (@target.path == other.target.path, other.extra_days) {
    (true, none) => is_temporary or (@start, @enacted) > (other.start, other.enacted)
    (true, some(_)) => is_temporary and (@enacted, @start) > (other.enacted, other.start)
    (false, none) => is_temporary or @start > other.start or @enacted > other.enacted
    (false, some(_)) => @enacted > other.enacted
  }
}

// All the values at or below its path, while it's in force.
fn Step.values(self) -> List<(Text, Text)> {
  match @target {
    :repeal | :band_repeal => []
    :whole_table => [(@target.leaf, "{@amount}"), ("t.high.threshold", "12")]
    else => [(@target.leaf, "{@amount}")]
  }
}

// Whether an amendment that this step takes over decides the value at `path`.
fn Step.yields_at(self, path: Str, earlier: [Step], on: Int, known: Int) -> Bool {
  earlier.any(
    other => @may_take_over(other)
      and other.applies(on, known)
      and is_within(path, other.target.path)
  )
}

test "an amendment shows as written unless it's overridden, and leaves all else alone" (
  steps: List<Step>,
) {
  for_each_accepted(steps, (step, source, amended, earlier) => {
    (before, after) = (syntax.parse(source), syntax.parse(amended))
    for on in 1..=8 {
      for known in 1..=6 {
        if not step.applies(on, known) { continue }
        at = as_of(january(on), january(known))
        shown = values_in(after, at)
        expect shown.filter((path, _) => not is_within(path, step.target.path))
          == values_in(before, at).filter((path, _) => not is_within(path, step.target.path))
        if earlier.any(other => other.applies(on, known) and other.may_hide(step)) { continue }
        expect shown.filter(
          (path, _) => is_within(path, step.target.path)
            and not step.yields_at(path, earlier, on, known)
        )
          == Map.of_pairs(step.values())
            .filter((path, _) => not step.yields_at(path, earlier, on, known))
      }
    }
  })
}

test "a value that doesn't show on its first day gets a warning" (steps: List<Step>) {
  for_each_accepted(steps, (step, _, amended, earlier) => {
    (after, amendment) = (syntax.parse(amended), step.amendment())
    shown = values_in(after, as_of(january(step.start)))
    expect step.values().all(
      ((path, value)) => shown.get(path) == value or step.yields_at(path, earlier, step.start, 6)
    ) or warnings.find(after, amendment.address(), Set()).has(:overridden)
  })
}

// The whole tree, each leaf, each section above one, and a name below each that's never there.
fn all_paths() -> Set<List<Text>> {
  var paths = Set<List<Text>>()
  for target in Target.all {
    names = syntax.split_path("{target.leaf}.typo")
    for size in 0..=names.size { paths.add(copy names[..size]) }
  }

  paths
}

test "no answer for an earlier day of knowledge changes, whatever its path" (
  steps: List<Step>,
  days_earlier: ExtraDays,
) {
  for_each_accepted(steps, (step, source, amended, _) => {
    (before, after) = (syntax.parse(source), syntax.parse(amended))
    (on, known) = (day(january(step.start)), day(january(step.enacted)) - 1 - days_earlier)
    queries: List<Query> = [
      :show(AsOf { day: on, known }),
      :changes(dates.first_day, dates.last_day, known),
      :revisions(dates.first_day, known, on),
    ]

    for path in all_paths() {
      for asked in queries {
        expect asked.answer(after, path) == asked.answer(before, path)
      }
    }
  })
}
