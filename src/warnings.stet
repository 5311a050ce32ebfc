// Points out where a valid file or amendment may not do what its author expects.
import ./dates { AsOf, Dates, Day }
import ./effect
import ./later
import ./render
import ./tree { Address, Parameter, Scope, Span, Version, address_of, version_of }
import ./walk

pub type Warning =
  | overridden
  | hides_later(Address)
  | cuts_short(Address)
  | unchecked_thresholds(path: Text)

pub Warning is Shown {
  fn text(self) -> Text {
    match self {
      :overridden => "another version overrides this one on its first day"
      :hides_later(address) =>
        "this replaces the whole section, with an amendment in it that starts "
          + "or was enacted later: {render.address(address)}"
      :cuts_short(address) => "this cuts short a temporary version: {render.address(address)}"
      :unchecked_thresholds(path) => "{path} isn't a band table, so its thresholds aren't checked"
    }
  }
}

// Warns of each plain section that looks like a band table, unless it already did in `earlier`.
pub fn unchecked_thresholds(parameters: [Parameter], earlier: [Parameter] = []) -> List<Warning> {
  likely_tables(parameters)
    .difference(likely_tables(earlier))
    .map(path => Warning.unchecked_thresholds(path))
}

fn likely_tables(parameters: [Parameter]) -> Set<Text> {
  var found = Set<Text>()
  walk.each_section(parameters, "", (path, kind, members, _) => {
    if kind is :plain and members.count(member => has_threshold(member)) >= 2 { found.add(path) }
  })

  found
}

fn has_threshold(parameter: Parameter) -> Bool {
  parameter.versions.any(
    version => version.body is :section(_, members)
      and members.any(member => member.name == "threshold")
  )
}

// `parameters` already has the amendment `added`, with the amendments that it has taken over.
pub fn find(parameters: [Parameter], added: Address, taken_over: Set<Address>) -> List<Warning> {
  Changed(parameters, added.path, Set.of([added.dates])).warnings(added.dates, taken_over)
}

// The warnings for each provision of an Act, all of which are in `parameters`.
pub fn for_act(parameters: [Parameter], provisions: [Address]) -> Map<Address, List<Warning>> {
  var found = Map<Address, List<Warning>>()
  var act = Map<List<Text>, Set<Dates>>()
  for provision in provisions {
    act.get_or_insert(provision.path, Set()).add(provision.dates)
  }

  var held = Map<Address, Set<Address>>(), named = Set<Address>(), paths = List<Changed>()
  for path, group in act {
    changed = Changed(parameters, path, group)
    for added in group {
      provision = Address { path: copy path, dates: added }
      held[provision] = changed.held_by(added)
      found[provision] = changed.warnings(added, held[provision], act)
      for warning in found[provision] {
        if warning is :hides_later(inner) | :cuts_short(inner) { named.add(inner) }
      }
    }

    paths.push(changed)
  }

  // A provision only speaks of its own days, so versions that overlap may all pass over something.
  for changed in paths {
    for inner, provision in changed.cancelled(act, held, named) {
      named.add(inner)
      found[provision].push(:hides_later(inner))
    }
  }

  found
}

// A path that has been given new versions, all enacted together. `inside` has the origin of each
// dated version below it, by the version of the path that it's in. `replaced` has the periods of
// `spells`, by the new version and the one that it replaces.
type Changed {
  parameters: [Parameter],
  path: [Text],
  inside: Map<Span, List<List<Scope>>>,
  spells: List<Spell>,
  replaced: Map<(Dates, Span), List<Period>>,
}

fn Changed.new(parameters: [Parameter], path: [Text], added: Set<Dates>) -> Changed {
  inside = walk.origins(parameters, path, dates.first_day)
    .group_by(origin => origin[path.size - 1].version().span)
  spells = if inside.is_empty() { List<Spell>() } else { spells_of(parameters, path, added) }
  Changed { parameters, path, inside, replaced: replaced_periods(spells), spells }
}

// The amendments that have gone into a new version, whether now or when it was first recorded.
fn Changed.held_by(self, added: Dates) -> Set<Address> {
  var held = Set<Address>()

  // They only matter where something is replaced, and they're slow to list in a deep tree.
  if @replaced.is_empty() { return held }
  for _, origins in @inside {
    if origins[0][@path.size - 1].version().dates != added { continue }
    held.extend(
      origins.map(origin => address_of(origin)).filter(inner => effect.can_host(added, inner.dates))
    )
  }

  held
}

// `act` has the dates of an Act's provisions, by their paths.
fn Changed.warnings(
  self,
  added: Dates,
  taken_over: Set<Address>,
  act: Map<List<Text>, Set<Dates>> = Map(),
) -> List<Warning> {
  var found = Set<Warning>()
  first_day = AsOf { day: added.effective, known: dates.last_day }
  if shown_at(@parameters, @path, first_day)?.dates != added { found.add(:overridden) }

  for span, origins in @inside {
    periods = @replaced.get((added, span)) else continue
    for origin in origins {
      when = version_of(origin).dates
      if not is_later(when, added) and not when.is_temporary() { continue }
      if not periods.any(period => period.meets(when)) or is_among(origin, taken_over) { continue }

      if is_later(when, added) {
        found.add(:hides_later(address_of(origin)))
      } else if loses_a_day(@parameters, origin, @path.size, periods, act) {
        found.add(:cuts_short(address_of(origin)))
      }
    }
  }

  found.keys()
}

fn is_later(inner: Dates, section: Dates) -> Bool {
  inner.effective > section.effective or inner.enacted > section.enacted
}

// Whether a version is one of `addresses`, or is inside one.
fn is_among(origin: [Scope], addresses: Set<Address>) -> Bool {
  any size in 1..=origin.size { addresses.has(address_of(origin[..size])) }
}

// Each later amendment that the new versions hide and that isn't yet `named`, with the provision
// that answers for it. `held` has what has gone into each provision.
fn Changed.cancelled(
  self,
  act: Map<List<Text>, Set<Dates>>,
  held: Map<Address, Set<Address>>,
  named: Set<Address>,
) -> Map<Address, Address> {
  var found = Map<Address, Address>()
  for _, origins in @inside {
    hiding = @spells.filter(spell => spell.hides(origins[0][@path.size - 1]))
    for origin in origins {
      inner = address_of(origin)
      if named.has(inner) { continue }

      // Only the first day counts, since whatever starts before a version has started by then.
      spell = hiding.first_where(spell => spell.period.meets(inner.dates)) else continue
      provision =
        forestaller(origin, max(spell.period.first, inner.dates.effective), act) else continue

      // If it has gone into one of the new versions, it's the copy there that may be hidden.
      own = Address { path: copy @path, dates: spell.own }
      if is_among(origin, held[own]) or is_among(origin, held[provision]) { continue }
      _ = found.get_or_insert(inner, provision)
    }
  }

  found
}

// The provision that would by itself replace a section around a version on `day`, out of those that
// start or were enacted before that version.
fn forestaller(origin: [Scope], day: Day, act: Map<List<Text>, Set<Dates>>) -> Address? {
  inner = address_of(origin)
  for depth, scope in origin[..origin.size - 1] {
    path = inner.path[..depth + 1]
    provisions = act.get(path) else continue
    var best = scope.version().dates
    for when in provisions {
      if not is_later(inner.dates, when) or not when.covers(day) { continue }
      if when.rank() <= best.rank() { continue }
      if origin[..depth].all(outer => effect.can_host(outer.version().dates, when)) { best = when }
    }

    if best == scope.version().dates { continue }
    if has_ended(scope, AsOf { day, known: best.enacted }, provisions) { return none }
    return Address { path: copy path, dates: best }
  }

  none
}

// Whether a version has expired or been replaced for good, without the help of `provisions`.
fn has_ended(scope: Scope, at: AsOf, provisions: Set<Dates>) -> Bool {
  own = scope.version().dates
  if own.through is some(last) { return last < at.day }
  scope.parameter.versions.any(
    other => not other.dates.is_temporary()
      and other.dates.applies(at)
      and other.dates.rank() > own.rank()
      and not provisions.has(other.dates)
  )
}

fn shown_at(parameters: [Parameter], path: [Text], at: AsOf) -> read Version? {
  versions = walk.versions_in_view(parameters, path, at)
  versions[try tree.in_force(versions, at)]
}

// Some days in force, as known on one day. It's indirect if another of an Act's versions replaced
// the section first. A permanent version that had started by then is left to that one, or else to
// `cancelled`.
type Period { first: Day, last: Day, known: Day, is_indirect: Bool = false }

fn Period.meets(self, when: Dates) -> Bool {
  if @is_indirect and not when.is_temporary() and when.effective < @first { return false }
  day = max(@first, when.effective)
  day <= @last and when.applies(AsOf { day, known: @known })
}

// A period in which the new version `own` is in force among `versions`. Without it, the one at
// `other` would be, and without any of the new versions, the one at `beneath`.
type Spell { period: Period, versions: [Version], own: Dates, other: Size, beneath: Size? }

// Whether a version would be in force, but for the new versions that override it.
fn Spell.hides(self, scope: Scope) -> Bool {
  when = scope.version().dates
  scope.parameter.versions[0].span == @versions[0].span
    and when != @own
    and when.applies(AsOf { day: @period.first, known: @period.known })
    and not (@beneath is some(index) and when.rank() < @versions[index].dates.rank())
}

// When each of `added` is in force in place of another version, as known at its enactment and in
// the end.
fn spells_of(parameters: [Parameter], path: [Text], added: Set<Dates>) -> List<Spell> {
  from parameters, path

  var days =
    dates.undated.representative_days(effect.section_dates(parameters, path + ["any_member"]))
  days.dedup()

  var spells = List<Spell>()
  for index, day in days {
    enacted = added.keys().first_where(when => when.covers(day))?.enacted else continue
    last: Day = if days.get(index + 1) is some(next) { next - 1 } else { dates.last_day }
    for known in [enacted, dates.last_day] {
      at = AsOf { day, known }
      versions = walk.versions_in_view(parameters, path, at)
      own = versions[tree.in_force(versions, at) else continue].dates
      if not added.has(own) { continue }
      other = tree.in_force_among(versions, at, when => when != own) else continue
      beneath: Size? = if added.has(versions[other].dates) {
        tree.in_force_among(versions, at, when => not added.has(when))
      } else {
        other
      }

      spells.push(Spell {
        period: Period { first: day, last, known },
        versions,
        own,
        other,
        beneath,
      })
    }
  }

  spells
}

fn replaced_periods(spells: [Spell]) -> Map<(Dates, Span), List<Period>> {
  var periods = Map<(Dates, Span), List<Period>>()
  for spell in spells {
    periods.get_or_insert((spell.own, spell.versions[spell.other].span), []).push(spell.period)
    if spell.beneath is some(beneath) and beneath != spell.other {
      periods.get_or_insert((spell.own, spell.versions[beneath].span), [])
        .push(Period { ..spell.period, is_indirect: true })
    }
  }

  periods
}

// Whether a version would have shown in one of `periods`, and doesn't. The first `depth` versions
// of its origin lead to the section that's replaced.
fn loses_a_day(
  parameters: [Parameter],
  origin: [Scope],
  depth: Size,
  periods: [Period],
  act: Map<List<Text>, Set<Dates>>,
) -> Bool {
  (inner, version) = (address_of(origin), version_of(origin))
  rivals = origin[depth..].flat_map(scope => scope.parameter.versions.map(rival => rival.dates))
  turns = inner.dates.representative_days(rivals)
  for period in periods {
    for day in turns.filter(turn => period.first < turn <= period.last) + [period.first] {
      at = AsOf { day, known: period.known }
      if not (every index in depth..origin.size {
        would_show(origin, index, at, act.get(inner.path[..index + 1]))
      }) {
        continue
      }

      // The new version of the section may repeat it.
      shown = shown_at(parameters, inner.path, at) else return true
      if not later.is_same_amendment(shown, version) { return true }
    }
  }

  false
}

// Whether one version of an origin is in force. If it's a section on the way, an Act's `rivals` for
// it don't count, since they can't warn of a day on which the section around them is replaced too.
fn would_show(origin: [Scope], index: Size, at: AsOf, rivals: read Set<Dates>?) -> Bool {
  scope = origin[index]
  own = scope.version().dates
  is_last = index + 1 == origin.size
  tree.in_force_among(
    scope.parameter.versions,
    at,
    when => is_last or when == own or not (rivals is some(act) and act.has(when)),
  ) == scope.index
}
