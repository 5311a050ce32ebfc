// Compares the program with a slow model of the rules, on generated files whose dates all fall in
// one week, so that every day can be tried as known on every day.
import ./bands
import ./changes
import ./helpers { Number, as_of, day, january, values_in }
import ./syntax

type Date = Int where 2 <= it <= 6
type ExtraDays = Int where 0 <= it <= 2

data When { start: Date, extra_days: ExtraDays?, enacted: Date }

// `content` is none in a repeal.
data Dated<T> { when: When, content: T? }

// The amendments to the thresholds of two bands, which start at 0 and 12.
data Table { low: List<Dated<Number>>, high: List<Dated<Number>> }

fn When.text(self) -> Text {
  through = if @extra_days is some(extra) { " through {january(@start + extra)}" } else { "" }
  "from {january(@start)}{through} enacted {january(@enacted)}"
}

// Versions that tie are a syntax error, which has its own test.
fn untied<T: Copy>(versions: [Dated<T>]) -> List<Dated<T>> {
  var kept = List<Dated<T>>()
  for version in versions {
    a = version.when
    is_tied = kept.any(
      other => other.when.start == a.start
        and other.when.enacted == a.enacted
        and (other.when.extra_days is none) == (a.extra_days is none)
    )
    if not is_tied { kept.push(version) }
  }

  kept
}

fn band_source(name: Str, first: Int, versions: [Dated<Number>]) -> Text {
  var source = "{name} \{ threshold = {first} }\n"
  for version in untied(versions) {
    body = if version.content is some(amount) { "\{ threshold = {amount} }" } else { "repealed" }
    source += "{name} {version.when.text()} = {body}\n"
  }

  source
}

fn file_source(tables: [Dated<Table>]) -> Text {
  var source = ""
  for version in untied(tables) {
    source += "t {version.when.text()} = " + match version.content {
      some(rows) => "[{band_source("low", 0, rows.low)}{band_source("high", 12, rows.high)}]\n"
      none => "repealed\n"
    }
  }

  source
}

// Lays each version over those before it: the permanent ones as they start, and then the temporary
// ones as they're enacted.
fn topmost<T: Copy>(versions: [Dated<T>], take first: T?, on: Int, known: Int) -> T? {
  var top = first
  distinct = untied(versions)
  for start in 1..=on {
    for enacted in 1..=known {
      for version in distinct {
        if version.when.extra_days is not none { continue }
        if version.when.start == start and version.when.enacted == enacted { top = version.content }
      }
    }
  }

  for enacted in 1..=known {
    for start in 1..=on {
      for version in distinct {
        extra = version.when.extra_days else continue
        if version.when.start == start and version.when.enacted == enacted and on <= start + extra {
          top = version.content
        }
      }
    }
  }

  top
}

fn thresholds(tables: [Dated<Table>], on: Int, known: Int) -> Map<Text, Number> {
  var found = Map<Text, Number>()
  rows = topmost(tables, none, on, known) else return found
  if topmost(rows.low, Number { whole: 0 }, on, known) is some(low) {
    found["t.low.threshold"] = low
  }

  if topmost(rows.high, Number { whole: 12 }, on, known) is some(high) {
    found["t.high.threshold"] = high
  }

  found
}

fn differences(date: Int, before: Map<Text, Number>, after: Map<Text, Number>) -> List<Text> {
  ["t.high.threshold", "t.low.threshold"]
    .filter(path => shown(before.get(path)) != shown(after.get(path)))
    .map(path => "{january(date)} {path}: {shown(before.get(path))} -> {shown(after.get(path))}")
}

fn shown(amount: Number?) -> Text {
  if amount is some(number) { "{number}" } else { "none" }
}

test "every view, and the verdict on the bands, match the model" (tables: List<Dated<Table>>) {
  parameters = syntax.parse(file_source(tables))
  var has_clash = false
  for on in 1..=9 {
    for known in 1..=9 {
      expected = thresholds(tables, on, known)
      expect values_in(parameters, as_of(january(on), january(known)))
        == Map.of_pairs(expected.map((path, amount) => (path, "{amount}")))
      if expected.values() is [low, high] and low.thousandths() >= high.thousandths() {
        has_clash = true
      }
    }
  }

  if has_clash {
    expect bands.check(parameters) fails bands.BadTable { .. }
  } else {
    bands.check(parameters)
  }
}

test "the lists of changes match a comparison of each day with the one before" (
  tables: List<Dated<Table>>,
  start: Date,
  fixed: Date,
) {
  parameters = syntax.parse(file_source(tables))
  var in_force = List<Text>(), revised = List<Text>()
  for date in start..=start + 3 {
    in_force += differences(
      date,
      thresholds(tables, date - 1, fixed),
      thresholds(tables, date, fixed),
    )
    revised += differences(
      date,
      thresholds(tables, fixed, date - 1),
      thresholds(tables, fixed, date),
    )
  }

  (after, to, other) = (day(january(start - 1)), day(january(start + 3)), day(january(fixed)))
  expect changes.in_force(parameters, after, to, other).map(change => "{change}").sorted()
    == in_force
  expect changes.revisions(parameters, after, to, other).map(change => "{change}").sorted()
    == revised
}
