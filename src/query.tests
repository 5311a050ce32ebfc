// Compares what show, get, changes and revisions answer with a slow model, on generated files that
// have dates, citations and repeals at every depth. The model uses none of the program's code.
import random { Rng }
import ./bands
import ./helpers { Fraction, Number, as_of, day, january }
import ./lookup { Found }
import ./syntax

// Days are dates in January 2020.
data When { start: Int, last: Int?, enacted: Int }

const no_dates = When { start: 0, last: none, enacted: 0 }

// One version. A file is a list of them, with each section before what's inside it.
data Entry { parent: Size?, path: List<Text>, when: When, citation: Text, form: Form }

type Form = number(Number) | repealed | section | band_table

// The names that may be inside each name. t is a table, and a name with none is a value. So
// are u and t, in some versions of s.
fn names_inside(path: [Text]) -> List<Text> {
  match path.last() else "" {
    "" => ["a", "s", "t"]
    "s" => ["a", "u", "ab", "t"]
    "u" => ["a", "threshold"]
    "t" => ["low", "middle", "high"]
    "low" | "middle" | "high" => ["rate", "threshold"]
    else => []
  }
}

// Thresholds mostly rise, so that a file often has just one clash, or none.
fn draw_number(edit rng: Rng, path: [Text]) -> Number {
  least = if path.has("high") { 10 } else if path.has("middle") { 9 } else { 8 }
  Number {
    is_negative: rng.below(if least == 8 { 3 } else { 30 }) == 0,
    whole: least + rng.below(2),
    fraction: Fraction.all[rng.below(Fraction.all.size)],
    leading_zeros: rng.below(2),
    trailing_zeros: rng.below(3),
    is_percentage: rng.below(3) == 0,
  }
}

fn draw_dates(edit rng: Rng, name: Str, calm: Int) -> List<When> {
  var drawn = List<When>()
  if rng.below(if name == "threshold" { 40 } else { 5 }) > 0 { drawn.push(no_dates) }
  for _ in 0..rng.below(3 + calm) - calm {
    (start, enacted) = (2 + rng.below(4), 2 + rng.below(4))
    last: Int? = if rng.below(2) == 0 { start + rng.below(3) } else { none }
    when = When { start, last, enacted }
    if drawn.all(other => other.layer() != when.layer()) { drawn.push(when) }
  }

  rng.shuffle(edit drawn)
  drawn
}

// The greater `calm` is, the fewer names have dated versions.
fn draw_entries(edit rng: Rng, edit file: List<Entry>, parent: Size?, outer: [Text], calm: Int) {
  for name in names_inside(outer) {
    path = outer + [name]
    is_value = names_inside(path).is_empty() or (outer is ["s"] and rng.below(4) == 0)
    for when in draw_dates(edit rng, name, calm) {
      form: Form = if when != no_dates and rng.below(6) == 0 {
        :repealed
      } else if is_value {
        :number(draw_number(edit rng, path))
      } else if name == "t" {
        :band_table
      } else {
        :section
      }

      index = file.size
      citation = if rng.below(2) == 0 { " cite \"Act {index}\"" } else { "" }
      file.push(Entry { parent, path, when, citation, form })
      if file[index].is_section() { draw_entries(edit rng, edit file, index, path, calm) }
    }
  }
}

fn draw_file(edit rng: Rng) -> List<Entry> {
  var file = List<Entry>()
  calm = rng.below(3).pow(2)
  draw_entries(edit rng, edit file, none, [], calm)
  file
}

// It may be empty, or lead to nothing.
fn draw_path(edit rng: Rng) -> List<Text> {
  var path = List<Text>()
  while rng.below(5) > 0 and rng.choice(names_inside(path)) is some(name) { path.push(name) }
  if rng.below(10) == 0 { path.push("a") }
  path
}

fn Entry.is_section(self) -> Bool { @form is :section | :band_table }

fn Entry.clauses(self) -> Text {
  if @when == no_dates { return @citation }
  through = if @when.last is some(last) { " through {january(last)}" } else { "" }
  " from {january(@when.start)}{through} enacted {january(@when.enacted)}{@citation}"
}

// Writes those of the entries at `chosen` that are inside `parent`.
fn written(file: [Entry], chosen: [Int], parent: Size? = none) -> Text {
  var text = ""
  for index, entry in file {
    if entry.parent != parent or not chosen.has(index) { continue }
    indent = "  ".repeat(entry.path.size - 1)
    text += indent + entry.path[entry.path.size - 1] + match entry.form {
      :number(number) => " = {number}{entry.clauses()}\n"
      :repealed => " = repealed{entry.clauses()}\n"
      :section => "{entry.clauses()} \{\n{written(file, chosen, index)}{indent}}\n"
      :band_table => "{entry.clauses()} [\n{written(file, chosen, index)}{indent}]\n"
    }
  }

  text
}

fn parsed(file: [Entry]) -> List<Parameter> {
  syntax.parse(written(file, List.filled_by(file.size, index => Int(index))))
}

// A version hides those in lower layers.
fn When.layer(self) -> Int {
  if @last is none { @start * 10 + @enacted } else { 100 + @enacted * 10 + @start }
}

fn When.holds(self, on: Int, known: Int) -> Bool {
  @enacted <= known and @start <= on <= (@last else on)
}

// The entries in force, by their paths.
fn visible(file: [Entry], on: Int, known: Int) -> Map<List<Text>, Int> {
  var top = Map<List<Text>, Int>()
  for depth in 1..=4 {
    for index, entry in file {
      if entry.path.size != depth or not entry.when.holds(on, known) { continue }
      if entry.parent is some(parent) and top.get(file[parent].path) != parent { continue }
      if top.get(entry.path) is some(rival) and file[rival].when.layer() > entry.when.layer() {
        continue
      }

      top[entry.path] = index
    }
  }

  top
}

// An entry, and then each section around it.
fn lineage(file: [Entry], index: Int) -> List<Int> {
  if file[index].parent is some(parent) { [index] + lineage(file, parent) } else { [index] }
}

fn leaves_within(file: [Entry], path: [Text]) -> List<Int> {
  List
    .filled_by(file.size, index => Int(index))
    .filter(
      index => not file[index].is_section() and file[index].path.first_items(path.size) == path
    )
}

fn is_known(file: [Entry], path: [Text], known: Int) -> Bool {
  path.is_empty()
    or leaves_within(file, path)
      .any(leaf => lineage(file, leaf).all(index => file[index].when.enacted <= known))
}

test "show matches the model, for any path" (seed: u64) {
  var rng = random.new(seed)
  file = draw_file(edit rng)
  parameters = parsed(file)
  for on in 1..=8 {
    for known in 1..=5 {
      path = draw_path(edit rng)
      (shown, leaves) = (visible(file, on, known).values(), leaves_within(file, path))

      // The repeal of a section above the path is shown too.
      chosen = shown
        .filter(index => {
          other = file[index].path
          leaves.has(index)
            or (file[index].form is :repealed and path.first_items(other.size) == other)
        })
        .flat_map(leaf => lineage(file, leaf))
      expected =
        "# In force on {january(on)}, as known on {january(known)}\n{written(file, chosen)}"
      expect Query.show(as_of(january(on), january(known))).answer(parameters, path)
        == if is_known(file, path, known) { expected } else { none }
    }
  }
}

fn number_at(file: [Entry], shown: Map<List<Text>, Int>, path: [Text]) -> Number? {
  if file[try shown.get(path)].form is :number(number) { number } else { none }
}

// No version starts or ends after the 8th.
fn found_at(file: [Entry], path: [Text], on: Int, known: Int) -> Found {
  if not is_known(file, path, known) { return :unknown }
  shown = visible(file, on, known)
  if number_at(file, shown, path) is some(number) { return :value("{number}") }
  inside = leaves_within(file, path).filter(leaf => file[leaf].path != path)
  if inside.any(leaf => shown.values().has(leaf)) { return :section }
  for later in on + 1..=9 {
    if number_at(file, visible(file, later, known), path) is not none {
      return :next_on(day(january(later)))
    }
  }

  :never_again
}

test "get matches the model, which looks ahead a day at a time" (seed: u64) {
  var rng = random.new(seed)
  file = draw_file(edit rng)
  parameters = parsed(file)
  for on in 1..=8 {
    for known in 1..=5 {
      for path in [draw_path(edit rng), rng.choice(file)?.path else []] {
        if path.is_empty() { continue }
        expect lookup.find(parameters, path, as_of(january(on), january(known)))
          == found_at(file, path, on, known)
      }
    }
  }
}

// That of the innermost version at or above `path` that's new, and has dates or a citation.
fn cited(
  file: [Entry],
  before: Map<List<Text>, Int>,
  after: Map<List<Text>, Int>,
  path: [Text],
) -> Text {
  if after.get(path) is some(own) and file[own].citation != "" { return file[own].citation }
  for size in reverse 1..=path.size {
    entry = file[after.get(path[..size]) else continue]
    is_new = before.get(path[..size]).map(index => file[index].clauses()) != entry.clauses()
    if is_new and entry.clauses() != "" { return entry.citation }
  }

  ""
}

// `views` has one for each date from `start` on.
fn differences(
  file: [Entry],
  path: [Text],
  start: Int,
  views: [Map<List<Text>, Int>],
) -> List<Text> {
  var found = List<Text>()
  for leaf in Set.of(leaves_within(file, path).map(index => file[index].path)) {
    values = views.map(shown => number_at(file, shown, leaf).map(number => "{number}") else "none")
    for step in 1..views.size {
      if values[step - 1] == values[step] { continue }
      citation = cited(file, views[step - 1], views[step], leaf)
      found.push(
        "{january(start + step)} {leaf.join(".")}: {values[step - 1]} -> {values[step]}{citation}"
      )
    }
  }

  found.sorted()
}

// The days have to be in order, but the lines of one day needn't be.
fn sorted_lines(answer: Text?) -> List<Text>? {
  listed = (try answer).lines().map(line => Text(line))
  expect listed.map(line => Text(line.first_bytes(10))).is_sorted()
  listed.sorted()
}

test "changes and revisions match the model, with their citations, for any path" (seed: u64) {
  var rng = random.new(seed)
  file = draw_file(edit rng)
  parameters = parsed(file)
  for fixed in 2..=6 {
    (path, start, days) = (draw_path(edit rng), 1 + rng.below(3), rng.below(8))
    (first, last, other) = (day(january(start)), day(january(start + days)), day(january(fixed)))

    by_day = List.filled_by(days + 1, step => visible(file, start + step, fixed))
    expect sorted_lines(Query.changes(first, last, other).answer(parameters, path))
      == if is_known(file, path, fixed) { differences(file, path, start, by_day) } else { none }

    by_knowledge = List.filled_by(days + 1, step => visible(file, fixed, start + step))
    expect sorted_lines(Query.revisions(first, last, other).answer(parameters, path))
      == if is_known(file, path, start + days) {
        differences(file, path, start, by_knowledge)
      } else {
        none
      }
  }
}

fn has_bad_table(file: [Entry], on: Int, known: Int) -> Bool {
  shown = visible(file, on, known)
  shown.any((path, index) => {
    if file[index].form is not :band_table { return false }
    var amounts = List<Int>()
    for band in names_inside(path) {
      if file[shown.get(path + [band]) else continue].form is :repealed { continue }
      if not leaves_within(file, path + [band]).any(leaf => shown.get(file[leaf].path) == leaf) {
        continue
      }

      threshold = number_at(file, shown, path + [band, "threshold"]) else return true
      if amounts.any(lower => lower >= threshold.thousandths()) { return true }
      amounts.push(threshold.thousandths())
    }

    false
  })
}

test "a file is refused just when the model has a bad table, in the view that's named" (seed: u64) {
  var rng = random.new(seed)
  file = draw_file(edit rng)
  parameters = parsed(file)
  bands.check(parameters) catch e {
    eve = day("2019-12-31")
    expect has_bad_table(file, max(e.at.day - eve, 0), max(e.at.known - eve, 0))
    return
  }

  for on in 1..=8 {
    for known in 1..=5 { expect not has_bad_table(file, on, known) }
  }
}
