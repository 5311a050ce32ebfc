// Finds the amendments that would have gone into a new version of a section, had it been recorded
// before them.
import ./dates { Dates, Day }
import ./effect
import ./history
import ./pending { Pending, Role }
import ./placement
import ./tree { Address, Parameter, Scope, Span, Version, address_of, version_of }
import ./walk

// Those of `candidates` that go into `added`, which is already in the tree, in order of enactment.
pub fn find(
  source: Str,
  parameters: [Parameter],
  added: Address,
  candidates: [List<Scope>],
) -> List<Pending> {
  homes = homes_of(parameters, added)
  var found = List<Pending>(), days_of = Map<Address, List<Day>>()
  for origin in candidates {
    address = address_of(origin)
    days =
      days_of.get_or_insert_by(address, () => days_into(homes, parameters, added.path, address))
    is_given = homes.has(origin[added.path.size - 1].version().span)
    later = Pending { source, origin, days, role: if is_given { :in_place } else { :taken } }
    if later.days.is_empty() { continue }
    if is_part_of_its_section(origin, outer => days_of.get(outer) is some([_, ..])) { continue }
    found.push(later)
  }

  in_turn(found)
}

// In order of enactment, and only once if it's written in several versions of its section.
pub fn in_turn(take amendments: List<Pending>) -> List<Pending> {
  var kept = List<Pending>(), firsts = Map<(Address, Role), Size>()
  for later in take amendments {
    first = firsts.get_or_insert((later.address(), later.role), kept.size)
    if first == kept.size or not is_same_amendment(kept[first].version(), later.version()) {
      kept.push(later)
    }
  }

  kept.sort_by(later => later.version().dates.enacted)
  kept
}

// The versions at `path` that an amendment with these dates has to choose from for `day`.
fn versions_met(parameters: [Parameter], path: [Text], when: Dates, day: Day) -> [Version] {
  walk.versions_at(parameters, path, versions => placement.amended_version(versions, when, day))
}

// Where `added` has been written, as a version of a section.
fn homes_of(parameters: [Parameter], added: Address) -> Set<Span> {
  Set.of(placement.days_to_place(parameters, added).filter_map(day => {
    versions = versions_met(parameters, added.path, added.dates, day)
    if versions.any(version => version.body is :value(_)) { return none }
    versions.first_where(version => version.dates == added.dates)?.span
  }))
}

// The days for which an amendment is placed in one of `homes`, which are at `path`.
fn days_into(homes: Set<Span>, parameters: [Parameter], path: [Text], later: Address) -> List<Day> {
  placement.days_to_place(parameters, later).filter(day => {
    versions = versions_met(parameters, path, later.dates, day)
    placement.amended_version(versions, later.dates, day) is some(index)
      and homes.has(versions[index].span)
  })
}

// Whether a dated version has to stay with a section that it can't have been placed in. Otherwise
// it would outlast a temporary section, or get ahead of one that's taken over.
pub fn is_part_of_its_section(origin: [Scope], is_taken_over: fn(Address) -> Bool) -> Bool {
  inner = version_of(origin).dates
  any size in 1..origin.size {
    outer = origin[size - 1].version().dates
    (outer.is_temporary() and not inner.is_temporary())
      or (not effect.can_host(outer, inner) and is_taken_over(address_of(origin[..size])))
  }
}

// Whether two versions are the same, apart from their layout and the amendments made inside them.
pub fn is_same_amendment(a: Version, b: Version) -> Bool {
  history.is_same_version(as_enacted(a, a.dates), as_enacted(b, b.dates))
}

// Whether `holder` is the same amendment as `given`, and has each amendment that's inside that too.
pub fn holds(holder: Version, given: Version) -> Bool {
  if not is_same_amendment(holder, given) { return false }
  :section(_, members) = given.body else return true
  :section(_, held) = holder.body else return false
  by_name = held.group_by(member => member.name)
  members.all(
    member => by_name.get(member.name) is some([found])
      and member.versions.all(
        inner => found.versions.any(other => other.dates == inner.dates and holds(other, inner))
      )
  )
}

fn as_enacted(version: Version, outer: Dates) -> Version {
  :section(kind, members) = version.body else return version
  kept = members.map(member => Parameter {
    name: member.name,
    versions: member.versions.filter_map(inner => if effect.can_host(outer, inner.dates) {
      none
    } else {
      as_enacted(inner, outer)
    }),
  })

  Version { dates: version.dates, citation: version.citation, body: :section(kind, kept) }
}
