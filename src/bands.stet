// Checks that band thresholds strictly increase on every day, as known on every day.
import ./dates { AsOf, Dates, day_text }
import ./tree { Parameter, Scope, Version }
import ./values
import ./view { Node }

part proofs/bands

pub data BadTable { path: Text, at: AsOf, fault: Fault }

pub type Fault = no_threshold(Text) | not_above(Band, Band)

pub data Band { name: Text, threshold: Text }

BadTable is Shown {
  fn text(self) -> Text {
    day = if @at.day == dates.first_day { "from the start" } else { "on {day_text(@at.day)}" }
    known = if @at.known == dates.first_day { "" } else { ", as known on {day_text(@at.known)}" }
    "in {@path} {day}{known}, " + match @fault {
      :no_threshold(name) => "the band {name} has no number as its threshold"
      :not_above(upper, lower) => "the threshold of {upper.name} ({upper.threshold}) "
        + "isn't above that of {lower.name} ({lower.threshold})"
    }
  }
}

spec fn is_band(row: Node) -> Bool { row.content is not :repealed and not view.is_hollow(row) }

// The value of a band's member "threshold", if that's a number.
spec fn threshold(band: Node) -> Text? {
  :section(_, members) = band.content else return none
  index = try members.find_where(member => member.name == "threshold")
  if members[index].content is :value(written) and values.is_number(written) {
    written
  } else {
    none
  }
}

// Each band in force has a threshold, whose exact amount is above that of the band before it.
pub spec fn rises(rows: [Node]) -> Bool {
  thresholds = rows.filter(row => is_band(row)).map(row => threshold(row))
  (every found in thresholds { found is not none }) and every index in 1..thresholds.size {
    thresholds[index - 1] is some(lower)
      and thresholds[index] is some(upper)
      and values.is_below(lower, upper)
  }
}

pub spec fn all_tables_rise(nodes: [Node]) -> Bool {
  every node in nodes {
    if node.content is :section(kind, members) {
      (kind is :plain or rises(members)) and all_tables_rise(members)
    }
  }
}

pub fn check(parameters: [Parameter]) {
  claim if succeeds {
    every at: AsOf { all_tables_rise(view.seen(parameters, at)) }
  }

  check_within(parameters, [])
}

fn check_within(parameters: [Parameter], scopes: [Scope]) {
  claim if succeeds {
    every at: AsOf {
      if is_open(scopes, at) { all_tables_rise(view.seen(parameters, at)) }
    }
  }

  for parameter in parameters { check_versions(parameter, scopes) }
}

fn check_versions(parameter: Parameter, scopes: [Scope]) {
  claim if succeeds {
    every at: AsOf {
      if is_open(scopes, at) { winner_is_sound(parameter, at) }
    }
  }

  for index, version in parameter.versions {
    invariant every at: AsOf {
      if is_open(scopes, at) and tree.winner(parameter.versions, at) is some(won) and won < index {
        is_sound(parameter.versions[won], at)
      }
    }

    :section(kind, members) = version.body else continue
    inner = scopes + [Scope { parameter, index }]

    if kind is :bands { check_table(members, inner) }
    check_within(members, inner)
  }
}

fn check_table(members: [Parameter], scopes: [Scope]) {
  claim if succeeds {
    every at: AsOf {
      if is_open(scopes, at) { rises(view.seen(members, at)) }
    }
  }

  (history, rivals) = dates_of_table(members, scopes)
  views = dates.representative_views(history, rivals)
  for at in views {
    // Faults are rare, and the sections may have long histories, so they're asked about last.
    if find_fault(view.resolve(members, at)) is some(fault) and tree.are_in_force(scopes, at) {
      fail BadTable { path: scopes.map(scope => scope.parameter.name).join("."), at, fault }
    }
  }

  prove every at: AsOf {
    if is_open(scopes, at) { rises(view.seen(members, at)) }
  } by {
    if views.first_where(other => dates.stands_for(history, rivals, other, at)) is some(checked) {
      one_view_stands_in(members, scopes, history, rivals, at, checked)
    }
  }
}

// The dates of what's in a table and of the versions that hold it, and then those of their rivals.
fn dates_of_table(members: [Parameter], scopes: [Scope]) -> (List<Dates>, List<Dates>) {
  claim covers_table(result.0, result.1, members, scopes)

  var history = tree.all_dates(members), rivals = List<Dates>()
  for scope in scopes {
    history.push(scope.version().dates)
    for version in scope.parameter.versions { rivals.push(version.dates) }
  }

  (history, rivals)
}

fn find_fault(rows: [Node]) -> Fault? {
  claim (result is none) == rises(rows)

  var previous: Band? = none
  live = rows.filter(row => row.content is not :repealed and not row.holds_nothing())
  for index, row in live {
    invariant previous?.threshold == if index == 0 { none } else { threshold(live[index - 1]) }
    invariant every done in 0..index { threshold(live[done]) is not none }
    invariant every done in 1..index {
      threshold(live[done - 1]) is some(low)
        and threshold(live[done]) is some(high)
        and values.is_below(low, high)
    }

    found = threshold_of(row) else return :no_threshold(row.name)
    band = Band { name: row.name, threshold: found }
    if previous is some(lower) and values.compare(lower.threshold, band.threshold) != -1 {
      return :not_above(band, lower)
    }

    previous = band
  }

  none
}

// Returns none unless the row has a threshold that's a number.
pub fn threshold_of(row: Node) -> Text? {
  claim result == threshold(row)

  :section(_, members) = row.content else return none
  :value(written) =
    (try members.first_where(member => member.name == "threshold")).content else return none
  if values.is_number(written) { written } else { none }
}

// Views that stand for all those of a table, in order of knowledge and then of day.
pub fn views_of(members: [Parameter], scopes: [Scope]) -> List<AsOf> {
  (history, rivals) = dates_of_table(members, scopes)
  dates.representative_views(history, rivals)
}
