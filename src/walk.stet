// The ways to go through a tree, with all of its versions.
import ./dates { AsOf, Day }
import ./tree { Kind, Parameter, Scope, Span, Version }

// Visits each version of each section or table, in the file's order, with its dotted path after
// `prefix`.
pub fn each_section<E>(
  parameters: [Parameter],
  prefix: Str,
  visit: fn(Str, Kind, [Parameter], Span) fails E,
) {
  for parameter in parameters {
    for version in parameter.versions {
      :section(kind, members) = version.body else continue
      path = prefix + parameter.name
      visit(path, kind, members, version.span)
      each_section(members, path + ".", visit)
    }
  }
}

// The versions at `path`, inside the version that `choose` picks of each section on the way.
pub fn versions_at(
  parameters: [Parameter],
  path: [Text],
  choose: fn([Version]) -> Size?,
) -> [Version] {
  from parameters

  found = parameters.first_where(parameter => parameter.name == path[0]) else return []
  if path.size == 1 { return found.versions }
  index = choose(found.versions) else return []
  :section(_, members) = found.versions[index].body else return []
  versions_at(members, path[1..], choose)
}

// The same, inside the sections that are in force.
pub fn versions_in_view(parameters: [Parameter], path: [Text], at: AsOf) -> [Version] {
  from parameters

  versions_at(parameters, path, versions => tree.in_force(versions, at))
}

// The version at `path` that's in force.
pub fn shown_at(parameters: [Parameter], path: [Text], at: AsOf) -> read Version? {
  versions = versions_in_view(parameters, path, at)
  versions[try tree.in_force(versions, at)]
}

// The origin of each dated version below `path` that wasn't enacted before `since`.
pub fn origins(
  parameters: [Parameter],
  path: [Text],
  since: Day,
  take scopes: List<Scope> = [],
) -> List<List<Scope>> {
  var found = List<List<Scope>>()
  is_below = scopes.size >= path.size
  for parameter in parameters {
    if not is_below and parameter.name != path[scopes.size] { continue }
    for index, version in parameter.versions {
      origin = scopes + [Scope { parameter, index }]
      if is_below and version.dates != dates.undated and version.dates.enacted >= since {
        found.push(origin)
      }

      :section(_, members) = version.body else continue
      found.append(origins(members, path, since, origin))
    }
  }

  found
}
