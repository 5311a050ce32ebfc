// Points out where a valid file or amendment may not do what its author expects.
import ./dates { AsOf, Dates }
import ./tree { Parameter, Version }

pub type Warning = overridden | hides_later | unchecked_thresholds(path: Text)

pub Warning is Shown {
  fn text(self) -> Text {
    match self {
      :overridden => "another version overrides this one on its first day"
      :hides_later =>
        "this replaces the whole section, with amendments in it that start or were enacted later"
      :unchecked_thresholds(path) => "{path} isn't a band table, so its thresholds aren't checked"
    }
  }
}

// Warns of each plain section that looks like a band table, unless it already did in `earlier`.
pub fn unchecked_thresholds(parameters: [Parameter], earlier: [Parameter] = []) -> List<Warning> {
  likely_tables(parameters)
    .difference(likely_tables(earlier))
    .map(path => Warning.unchecked_thresholds(path))
}

fn likely_tables(parameters: [Parameter], prefix: Str = "") -> Set<Text> {
  var found = Set<Text>()
  for parameter in parameters {
    for version in parameter.versions {
      :section(kind, members) = version.body else continue
      path = prefix + parameter.name
      if kind is :plain and members.count(member => has_threshold(member)) >= 2 { found.add(path) }
      found.add_all(likely_tables(members, path + "."))
    }
  }

  found
}

fn has_threshold(parameter: Parameter) -> Bool {
  parameter.versions.any(
    version => version.body is :section(_, members)
      and members.any(member => member.name == "threshold")
  )
}

// `parameters` already has the amendment, which is at `path` and has the dates `added`.
pub fn find(parameters: [Parameter], path: [Text], added: Dates) -> List<Warning> {
  var found = List<Warning>()
  if is_overridden(parameters, path, added) { found.push(:overridden) }
  if hides_later(parameters, path, added) { found.push(:hides_later) }
  found
}

fn is_overridden(parameters: [Parameter], path: [Text], added: Dates) -> Bool {
  at = AsOf { day: added.effective, known: dates.last_day }
  found = parameters.first_where(parameter => parameter.name == path[0]) else return true
  winner = found.versions[tree.in_force(found.versions, at) else return true]
  if path.size == 1 { return winner.dates != added }
  :section(_, members) = winner.body else return true
  is_overridden(members, path[1..], added)
}

// A temporary amendment may be in several versions of its section, and replace several in each.
fn hides_later(parameters: [Parameter], path: [Text], added: Dates) -> Bool {
  found = parameters.first_where(parameter => parameter.name == path[0]) else return false
  versions = found.versions
  if path.size > 1 {
    return versions.any(
      version => version.body is :section(_, members) and hides_later(members, path[1..], added)
    )
  }

  own = versions.find_where(version => version.dates == added) else return false
  added.representative_days(versions.map(version => version.dates)).any(day => {
    at = AsOf { day, known: dates.last_day }
    tree.in_force(versions, at) == own
      and tree.in_force_among(versions, at, when => when != added) is some(replaced)
      and has_later_amendment(versions[replaced], added)
  })
}

fn has_later_amendment(replaced: Version, added: Dates) -> Bool {
  :section(_, members) = replaced.body else return false
  tree.all_dates(members).any(inner => {
    overlaps = added.covers(inner.effective) or inner.covers(added.effective)
    overlaps and (inner.effective > added.effective or inner.enacted > added.enacted)
  })
}
