// Checks that band thresholds strictly increase on every day, as known on every day.
import ./dates { AsOf, day_text }
import ./tree { Parameter }
import ./values
import ./view { Node }

pub data BadTable { path: Text, at: AsOf, fault: Fault }

pub type Fault = no_threshold(Text) | not_above(Band, Band)

pub data Band { name: Text, threshold: Text }

BadTable is Shown {
  fn text(self) -> Text {
    day = if @at.day == dates.first_day { "from the start" } else { "on {day_text(@at.day)}" }
    known = if @at.known == dates.first_day { "" } else { ", as known on {day_text(@at.known)}" }
    "in {@path} {day}{known}, " + match @fault {
      :no_threshold(name) => "the band {name} has no number as its threshold"
      :not_above(upper, lower) => "the threshold of {upper.name} ({upper.threshold}) "
        + "isn't above that of {lower.name} ({lower.threshold})"
    }
  }
}

// One version of a section. What's inside it only counts while it's the one in force.
type Scope { section: read Parameter, version: Size }

pub fn check(parameters: [Parameter]) { check_within(parameters, []) }

fn check_within(parameters: [Parameter], scopes: [Scope]) {
  for parameter in parameters {
    for index, version in parameter.versions {
      :section(kind, members) = version.body else continue
      inner = scopes + [Scope { section: parameter, version: index }]
      if kind is :bands { check_table(members, inner) }
      check_within(members, inner)
    }
  }
}

fn check_table(members: [Parameter], scopes: [Scope]) {
  outer_dates = scopes.flat_map(scope => scope.section.versions.map(version => version.dates))
  for at in dates.representative_views(outer_dates + tree.all_dates(members)) {
    if scopes.all(scope => tree.in_force(scope.section.versions, at) == scope.version)
        and find_fault(view.resolve(members, at)) is some(fault) {
      fail BadTable { path: scopes.map(scope => scope.section.name).join("."), at, fault }
    }
  }
}

fn find_fault(rows: [Node]) -> Fault? {
  var previous: Band? = none
  for row in rows {
    if row.content is :repealed { continue }
    threshold = threshold_of(row) else return :no_threshold(row.name)
    band = Band { name: row.name, threshold }
    if previous is some(lower) and not values.is_below(lower.threshold, band.threshold) {
      return :not_above(band, lower)
    }

    previous = band
  }

  none
}

// Returns none unless the row has a threshold that's a number.
pub fn threshold_of(row: Node) -> Text? {
  :section(_, members) = row.content else return none
  :value(written) =
    (try members.first_where(member => member.name == "threshold")).content else return none
  if values.is_number(written) { written } else { none }
}
