// Points out where a valid file or amendment may not do what its author expects.
import ./bands { Scope }
import ./dates { AsOf, Dates, Day }
import ./effect
import ./later { address_of, version_of }
import ./render
import ./tree { Address, Parameter, Span, Version }

pub type Warning =
  | overridden
  | hides_later(Address)
  | cuts_short(Address)
  | unchecked_thresholds(path: Text)

pub Warning is Shown {
  fn text(self) -> Text {
    match self {
      :overridden => "another version overrides this one on its first day"
      :hides_later(address) =>
        "this replaces the whole section, with an amendment in it that starts "
          + "or was enacted later: {render.address(address)}"
      :cuts_short(address) => "this cuts short a temporary version: {render.address(address)}"
      :unchecked_thresholds(path) => "{path} isn't a band table, so its thresholds aren't checked"
    }
  }
}

// Warns of each plain section that looks like a band table, unless it already did in `earlier`.
pub fn unchecked_thresholds(parameters: [Parameter], earlier: [Parameter] = []) -> List<Warning> {
  likely_tables(parameters)
    .difference(likely_tables(earlier))
    .map(path => Warning.unchecked_thresholds(path))
}

fn likely_tables(parameters: [Parameter], prefix: Str = "") -> Set<Text> {
  var found = Set<Text>()
  for parameter in parameters {
    for version in parameter.versions {
      :section(kind, members) = version.body else continue
      path = prefix + parameter.name
      if kind is :plain and members.count(member => has_threshold(member)) >= 2 { found.add(path) }
      found.add_all(likely_tables(members, path + "."))
    }
  }

  found
}

fn has_threshold(parameter: Parameter) -> Bool {
  parameter.versions.any(
    version => version.body is :section(_, members)
      and members.any(member => member.name == "threshold")
  )
}

// `parameters` already has the amendment `added`, with the amendments that it has taken over.
pub fn find(parameters: [Parameter], added: Address, taken_over: Set<Address>) -> List<Warning> {
  var found = Set<Warning>()
  first_day = AsOf { day: added.dates.effective, known: dates.last_day }
  if shown_at(parameters, added.path, first_day)?.dates != added.dates { found.add(:overridden) }

  inside = later.origins(parameters, added.path, dates.first_day)
  if inside.is_empty() { return found.keys() }
  replaced = replaced_periods(parameters, added)
  for origin in inside {
    inner = address_of(origin)
    periods = replaced.get(version_of(origin[added.path.size - 1]).span) else continue
    if not periods.any(period => period.meets(inner.dates)) { continue }
    if any size in 1..=origin.size { taken_over.has(address_of(origin[..size])) } { continue }

    if inner.dates.effective > added.dates.effective or inner.dates.enacted > added.dates.enacted {
      found.add(:hides_later(inner))
    } else if inner.dates.is_temporary()
        and loses_a_day(parameters, origin, added.path.size, periods) {
      found.add(:cuts_short(inner))
    }
  }

  found.keys()
}

// The versions at `path`, inside the sections that are in force.
fn versions_at(parameters: [Parameter], path: [Text], at: AsOf) -> [Version] {
  found = parameters.first_where(parameter => parameter.name == path[0]) else return []
  if path.size == 1 { return found.versions }
  :section(_, members) =
    found.versions[tree.in_force(found.versions, at) else return []].body else return []
  versions_at(members, path[1..], at)
}

fn shown_at(parameters: [Parameter], path: [Text], at: AsOf) -> read Version? {
  versions = versions_at(parameters, path, at)
  versions[try tree.in_force(versions, at)]
}

// Some days in force, as known on one day.
type Period { first: Day, last: Day, known: Day }

fn Period.meets(self, when: Dates) -> Bool {
  day = max(@first, when.effective)
  day <= @last and when.applies(AsOf { day, known: @known })
}

// When `added` is in force in place of each other version, as known at its enactment and in the
// end.
fn replaced_periods(parameters: [Parameter], added: Address) -> Map<Span, List<Period>> {
  var days =
    added.dates.representative_days(effect.section_dates(parameters, added.path + ["any_member"]))
  days.dedup()

  var periods = Map<Span, List<Period>>()
  for index, day in days {
    last: Day = if days.get(index + 1) is some(next) {
      next - 1
    } else {
      added.dates.through else dates.last_day
    }

    for known in [added.dates.enacted, dates.last_day] {
      at = AsOf { day, known }
      versions = versions_at(parameters, added.path, at)
      if tree.in_force(versions, at) is some(own)
          and versions[own].dates == added.dates
          and tree.in_force_among(versions, at, when => when != added.dates) is some(other) {
        periods.get_or_insert(versions[other].span, []).push(Period { first: day, last, known })
      }
    }
  }

  periods
}

// Whether a version would have shown in one of `periods`, and doesn't. The first `depth` versions
// of its origin lead to the section that's replaced.
fn loses_a_day(parameters: [Parameter], origin: [Scope], depth: Size, periods: [Period]) -> Bool {
  (inner, version) = (address_of(origin), version_of(origin[origin.size - 1]))
  rivals = origin[depth..].flat_map(scope => scope.section.versions.map(rival => rival.dates))
  turns = inner.dates.representative_days(rivals)
  for period in periods {
    for day in turns.filter(turn => period.first < turn <= period.last) + [period.first] {
      at = AsOf { day, known: period.known }
      if not bands.are_in_force(origin[depth..], at) { continue }

      // The new version of the section may repeat it.
      shown = shown_at(parameters, inner.path, at) else return true
      if not later.is_same_amendment(shown, version) { return true }
    }
  }

  false
}
