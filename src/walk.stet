// The ways to go through a tree, with all of its versions.
import ./dates { Day }
import ./tree { Parameter, Scope }

// The origin of each dated version below `path` that wasn't enacted before `since`.
pub fn origins(
  parameters: [Parameter],
  path: [Text],
  since: Day,
  take scopes: List<Scope> = [],
) -> List<List<Scope>> {
  var found = List<List<Scope>>()
  is_below = scopes.size >= path.size
  for parameter in parameters {
    if not is_below and parameter.name != path[scopes.size] { continue }
    for index, version in parameter.versions {
      origin = scopes + [Scope { parameter, index }]
      if is_below and version.dates != dates.undated and version.dates.enacted >= since {
        found.push(origin)
      }

      :section(_, members) = version.body else continue
      found.append(origins(members, path, since, origin))
    }
  }

  found
}
