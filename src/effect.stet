// Checks that an amendment was written where it takes effect.
import ./dates { AsOf, Dates, Day }
import ./history
import ./tree { Parameter, Version, is_candidate }
import ./view { seen_version }

part proofs/effect

// Whether a version of a section may hide an amendment to something inside that section.
pub spec fn may_hide(section: Dates, added: Dates) -> Bool {
  if section.enacted > added.enacted { return true }
  added.through is none and (section.through is not none or section.effective > added.effective)
}

// Whether the versions in force along `path` lead to `added`, or to one that may hide it.
pub spec fn takes_effect(parameters: [Parameter], path: [Text], added: Version, at: AsOf) -> Bool {
  path.size > 0 and any parameter in parameters {
    parameter.name == path[0] and takes_effect_in(parameter, path[1..], added, at)
  }
}

pub spec fn takes_effect_in(parameter: Parameter, inner: [Text], added: Version, at: AsOf) -> Bool {
  index = tree.winner(parameter.versions, at) else return false
  shown = parameter.versions[index]
  if inner.size == 0 {
    seen_version(parameter.name, shown, at) == seen_version(parameter.name, added, at)
      or tree.overrides(shown.dates, added.dates)
  } else {
    (shown.body is :section(_, members) and takes_effect(members, inner, added, at))
      or may_hide(shown.dates, added.dates)
  }
}

pub fn is_placed(parameters: [Parameter], path: [Text], added: Version) -> Bool {
  claim if result {
    every at: AsOf {
      if is_candidate(added.dates, at) { takes_effect(parameters, path, added, at) }
    }
  }

  hosts = section_dates(parameters, path).filter(section => can_host(section, added.dates))
  days = added.dates.representative_days(hosts)
  if not days.all(day => is_placed_on(parameters, path, added, day)) { return false }

  prove every at: AsOf {
    if is_candidate(added.dates, at) { takes_effect(parameters, path, added, at) }
  } by {
    if days.first_where(day => dates.cover_alike(hosts, day, at.day)) is some(checked) {
      // One of the days that were checked stands for this view's.
      prove have_same_hosts(parameters, path, added.dates, checked, at.day)
    }
  }

  true
}

pub fn can_host(section: Dates, added: Dates) -> Bool {
  claim result == not may_hide(section, added)

  section.enacted <= added.enacted
    and (added.is_temporary() or (not section.is_temporary() and section.covers(added.effective)))
}

fn is_placed_on(parameters: [Parameter], path: [Text], added: Version, day: Day) -> Bool {
  claim if result {
    every at: AsOf {
      if is_candidate(added.dates, at)
          and have_same_hosts(parameters, path, added.dates, day, at.day) {
        takes_effect(parameters, path, added, at)
      }
    }
  }

  [name, ..] = path else return false
  found = parameters.first_where(parameter => parameter.name == name) else return false
  if path.size == 1 { return has_version(found, added) }
  index = find_host(found.versions, added.dates, day) else return false
  found.versions[index].body is :section(_, members)
    and is_placed_on(members, path[1..], added, day)
}

fn has_version(parameter: Parameter, added: Version) -> Bool {
  claim if result {
    every at: AsOf {
      if is_candidate(added.dates, at) { takes_effect_in(parameter, [], added, at) }
    }
  }

  index = parameter.versions.find_where(version => version.dates == added.dates) else return false
  is_untied(parameter.versions, index) and history.is_same_version(parameter.versions[index], added)
}

// The version of a section that has to hold the amendment on `day`.
fn find_host(versions: [Version], added: Dates, day: Day) -> Size? {
  claim if result is some(host) {
    host < versions.size and every at: AsOf {
      if is_candidate(added, at)
          and every version in versions { hosts_alike(version.dates, added, day, at.day) } {
        tree.winner(versions, at) is some(shown)
          and (shown == host or may_hide(versions[shown].dates, added))
      }
    }
  }

  var best: Size? = none
  for index, version in versions {
    invariant if best is some(host) { host < index and hosts_on(versions[host].dates, added, day) }
    invariant every done in versions[..index] {
      if hosts_on(done.dates, added, day) {
        best is some(host) and not tree.overrides(done.dates, versions[host].dates)
      }
    }

    if not can_host(version.dates, added) or not version.dates.covers(day) { continue }
    if best is some(rival) and version.dates.rank() <= versions[rival].dates.rank() { continue }
    best = index
  }

  if is_untied(versions, try best) { best } else { none }
}

fn is_untied(versions: [Version], index: Size) -> Bool {
  every position, other in versions {
    position == index or other.dates.rank() != versions[index].dates.rank()
  }
}

// The dates of every version of the sections that lead to `path`.
pub fn section_dates(parameters: [Parameter], path: [Text]) -> List<Dates> {
  claim every when: Dates {
    if is_on_path(parameters, path, when) { result.has(when) }
  }

  var found = List<Dates>()
  [name, _, ..] = path else return found
  section = parameters.first_where(parameter => parameter.name == name) else return found
  for version in section.versions {
    found.push(version.dates)
    if version.body is :section(_, members) { found.append(section_dates(members, path[1..])) }
  }

  found
}
