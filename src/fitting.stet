// Finds the places of new bands in their table. It refuses nothing: a band that fits nowhere still
// gets a place, and the check of the amended file then names the clash.
//
// `amend` places a single new band by `place_one`. Any others go through `order`, since taken one
// at a time, a band could get a place that suits the bands so far and leaves none for another. Both
// start from `first_higher`. They stay apart because they leave a band that fits nowhere in
// different places, and its place decides which two bands the refusal names.
import ./bands
import ./dates { AsOf, Dates }
import ./tree { Parameter, Scope }
import ./values
import ./view

// The place among `rows` that keeps `band` in order in every view, if there's one. `start` is the
// view that it's added for.
pub fn place_one(rows: [Parameter], band: Parameter, start: AsOf, scopes: [Scope]) -> Size {
  first = next_threshold(band, own_views(band), start) else return rows.size
  var place = first_higher(rows, first, row => next_threshold(row, own_views(row), start))

  // The earliest view has the last word, so that a refusal names the later one that clashes.
  for at in reverse bands.views_of(rows + [band], scopes) {
    added = threshold_at(band, at) else continue
    var needed = place
    for index, row in rows {
      comparison = values.compare(threshold_at(row, at) else continue, added)
      if comparison == -1 { needed = max(needed, index + 1) }
      if comparison == 1 { needed = min(needed, index) }
    }

    if needed != place and tree.are_in_force(scopes, at) { place = needed }
  }

  place
}

// One row has to come before another.
data Pair { lower: Size, upper: Size }

// Returns the names of `rows`, in an order that fits if there's one. The new bands are the last
// rows, one for each of `starts`. Where one has the choice, it goes where it would go by itself.
pub fn order(rows: [Parameter], starts: [AsOf], scopes: [Scope]) -> List<Text> {
  old_count = rows.size - starts.size
  pairs = required_pairs(rows, old_count, scopes)

  // If no order fits, the earliest views decide, so that the refusal names the first that clashes.
  var kept = pairs.size
  if has_cycle(pairs, rows.size) {
    kept = List
      .filled_by(pairs.size, index => index)
      .partition_point(index => not has_cycle(pairs[..=index], rows.size))
  }

  above = links(pairs[..kept], rows.size)
  below = links(pairs[..kept].map(pair => Pair { lower: pair.upper, upper: pair.lower }), rows.size)
  views = rows.map(row => own_views(row))
  var placed = List.filled_by(old_count, row => Size(row))
  for band in old_count..rows.size {
    (lower, upper) = (nearest_placed(below, band), nearest_placed(above, band))
    first = if placed.find_last_where(row => lower[row]) is some(index) { index + 1 } else { 0 }
    last = placed.find_where(row => upper[row]) else placed.size
    start = starts[band - old_count]
    wanted = if first != last and next_threshold(rows[band], views[band], start) is some(added) {
      first_higher(placed[..last], added, row => next_threshold(rows[row], views[row], start))
    } else {
      last
    }

    placed.insert(max(first, wanted), band)
  }

  placed.map(row => rows[row].name)
}

// The old bands keep their order, and then each view with a new band has its say, earliest first.
fn required_pairs(rows: [Parameter], old_count: Size, scopes: [Scope]) -> List<Pair> {
  var pairs = Set<Pair>()
  for row in 1..old_count { pairs.add(Pair { lower: row - 1, upper: row }) }

  for at in bands.views_of(rows, scopes) {
    added = thresholds(rows, old_count, rows.size, at)
    if added.is_empty() or not tree.are_in_force(scopes, at) { continue }
    var rising = thresholds(rows, 0, old_count, at) + added
    rising.sort_with((a, b) => values.compare(a.1, b.1) == -1)
    for index in 1..rising.size {
      pairs.add(Pair { lower: rising[index - 1].0, upper: rising[index].0 })
    }
  }

  pairs.keys()
}

// Each row from `start` up to `end` that has a threshold in this view.
fn thresholds(rows: [Parameter], start: Size, end: Size, at: AsOf) -> List<(Size, Text)> {
  var found = List<(Size, Text)>()
  for row in start..end {
    if threshold_at(rows[row], at) is some(threshold) { found.push((row, threshold)) }
  }

  found
}

// For each row, those that it's the lower of a pair with.
fn links(pairs: [Pair], row_count: Size) -> List<List<Size>> {
  var found = List.filled(row_count, List<Size>())
  for pair in pairs { found[pair.lower].push(pair.upper) }
  found
}

fn has_cycle(pairs: [Pair], row_count: Size) -> Bool {
  above = links(pairs, row_count)
  var waiting = List.filled(row_count, 0), ordered = 0
  for pair in pairs { waiting[pair.upper] += 1 }

  var ready = List.filled_by(row_count, row => row).filter(row => waiting[row] == 0)
  while ready.pop() is some(row) {
    ordered += 1
    for next in above[row] {
      waiting[next] -= 1
      if waiting[next] == 0 { ready.push(next) }
    }
  }

  ordered < row_count
}

// Marks the rows that `band` leads to, directly or through the bands that are placed after it.
fn nearest_placed(links: [List<Size>], band: Size) -> List<Bool> {
  var is_reached = List.filled(links.size, false), unexplored: List<Size> = [band]
  while unexplored.pop() is some(row) {
    for next in links[row] {
      if next > band and not is_reached[next] { unexplored.push(next) }
      is_reached[next] = true
    }
  }

  is_reached
}

// Where it has the choice, a new band goes before the first row that has or will have a higher
// threshold, or else after them all.
fn first_higher<Row>(rows: [Row], added: Str, threshold_of: fn(Row) -> Text?) -> Size {
  rows.find_where(row => threshold_of(row) is some(other) and values.compare(added, other) == -1)
    else rows.size
}

// A band's threshold in this view, or else the next that it will have. `views` are its own.
fn next_threshold(band: Parameter, views: [AsOf], at: AsOf) -> Text? {
  for index, other in views {
    later = AsOf { day: max(at.day, other.day), known: max(at.known, other.known) }
    if index > 0 and later == at { continue }
    if threshold_at(band, later) is some(found) { return found }
  }

  none
}

// Views that stand for all those of one band. They're slow to list if it has a long history.
fn own_views(band: Parameter) -> List<AsOf> {
  var history = List<Dates>()
  band.add_dates_to(edit history)
  dates.representative_views(history)
}

fn threshold_at(band: Parameter, at: AsOf) -> Text? {
  bands.threshold_of(try view.resolve_one(band, at))
}
