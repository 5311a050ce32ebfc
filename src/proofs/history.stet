// Why undoing amendments changes nothing outside their dates and their paths.
part of history

// What `undo` returns.
spec fn undone(parameters: [Parameter], path: [Text], added: Set<Address>) -> [Parameter] {
  claim result.size <= parameters.size

  last = parameters.last() else return []
  earlier = undone(parameters[..parameters.size - 1], path, added)
  versions = undone_versions(last.versions, path + [last.name], added)
  if versions.any(version => has_content(version)) {
    earlier + [Parameter { name: last.name, versions }]
  } else {
    earlier
  }
}

spec fn undone_versions(versions: [Version], path: [Text], added: Set<Address>) -> [Version] {
  claim result.size <= versions.size

  last = versions.last() else return []
  earlier = undone_versions(versions[..versions.size - 1], path, added)
  if any address in added { address.path == path and address.dates == last.dates } {
    return earlier
  }

  earlier + [undone_version(last, path, added)]
}

spec fn undone_version(version: Version, path: [Text], added: Set<Address>) -> Version {
  body: Body = match version.body {
    :section(kind, members) => :section(kind, undone(members, path, added))
    else => version.body
  }

  Version { dates: version.dates, citation: version.citation, body }
}

spec fn undone_parameter(parameter: Parameter, path: [Text], added: Set<Address>) -> Parameter {
  Parameter { name: parameter.name, versions: undone_versions(parameter.versions, path, added) }
}

// Whether none of `added` that's at or below `path` applies.
spec fn is_idle(added: Set<Address>, path: [Text], at: AsOf) -> Bool {
  every address in added {
    not (is_candidate(address.dates, at) and leads_to(path, address.path))
  }
}

// Whether each of them that does is apart from `other`, which starts at `path`.
spec fn avoids(added: Set<Address>, path: [Text], at: AsOf, other: [Text]) -> Bool {
  every address in added {
    if is_candidate(address.dates, at) and leads_to(path, address.path) {
      are_apart(address.path[path.size..], other)
    }
  }
}

// Whether none of `added` that's at or above `path` applies.
spec fn spares(added: Set<Address>, path: [Text], at: AsOf) -> Bool {
  every address in added {
    not (is_candidate(address.dates, at) and leads_to(address.path, path))
  }
}

proof fn undoing_keeps_the_rest(parameters: [Parameter], added: Set<Address>) {
  claim keeps_the_rest(parameters, undone(parameters, [], added), added)

  rest = undone(parameters, [], added)

  prove every at: AsOf {
    every other: List<Text> {
      if avoids(added, [], at, other) {
        part_at(seen(rest, at), other) == part_at(seen(parameters, at), other)
      }
    }
  } by {
    keeps_part(parameters, [], added, at, other)
  }

  prove every at: AsOf {
    every other: List<Text> {
      if spares(added, other, at) {
        value_at(seen(rest, at), other) == value_at(seen(parameters, at), other)
      }
    }
  } by {
    keeps_value(parameters, [], added, at, other)
  }

  prove every known: Day {
    every other: List<Text> {
      if every address in added { known < address.dates.enacted } {
        is_known(rest, other, known) == is_known(parameters, other, known)
      }
    }
  } by {
    keeps_names(parameters, [], added, other, known)
  }
}

proof fn keeps_winner(versions: [Version], path: [Text], added: Set<Address>, at: AsOf) {
  require every address in added { address.path != path or not is_candidate(address.dates, at) }
  claim match winner(versions, at) {
    none => winner(undone_versions(versions, path, added), at) is none
    some(index) => winner(undone_versions(versions, path, added), at) is some(kept)
      and undone_versions(versions, path, added)[kept]
        == undone_version(versions[index], path, added)
  }

  if versions.size > 0 { keeps_winner(versions[..versions.size - 1], path, added, at) }
}

proof fn keeps_view(parameters: [Parameter], path: [Text], added: Set<Address>, at: AsOf) {
  require is_idle(added, path, at)
  claim seen(undone(parameters, path, added), at) == seen(parameters, at)

  last = parameters.last() else return
  keeps_view(parameters[..parameters.size - 1], path, added, at)
  keeps_node(last, path + [last.name], added, at)
}

proof fn keeps_node(parameter: Parameter, path: [Text], added: Set<Address>, at: AsOf) {
  require is_idle(added, path, at)
  claim seen_parameter(undone_parameter(parameter, path, added), at)
    == seen_parameter(parameter, at)

  keeps_winner(parameter.versions, path, added, at)
  if winner(parameter.versions, at) is some(index)
      and parameter.versions[index].body is :section(_, members) {
    keeps_view(members, path, added, at)
  }
}

spec fn seen_inside(parameter: Parameter, at: AsOf, inner: [Text]) -> view.Node? {
  part_inside(try seen_parameter(parameter, at), inner)
}

proof fn part_of_one_more(earlier: [Parameter], last: Parameter, at: AsOf, path: [Text]) {
  require path.size > 0
  claim part_at(seen(earlier + [last], at), path)
    == if last.name == path[0] and seen_inside(last, at, path[1..]) is some(node) {
      part_at(seen(earlier, at), path) + [node]
    } else {
      part_at(seen(earlier, at), path)
    }
}

proof fn keeps_part(
  parameters: [Parameter],
  path: [Text],
  added: Set<Address>,
  at: AsOf,
  other: [Text],
) {
  require avoids(added, path, at, other)
  claim part_at(seen(undone(parameters, path, added), at), other)
    == part_at(seen(parameters, at), other)

  if other.size == 0 {
    keeps_view(parameters, path, added, at)
    return
  }

  last = parameters.last() else return
  earlier = parameters[..parameters.size - 1]
  kept = undone_parameter(last, path + [last.name], added)
  keeps_part(earlier, path, added, at, other)
  part_of_one_more(earlier, last, at, other)
  part_of_one_more(undone(earlier, path, added), kept, at, other)
  if last.name == other[0] {
    keeps_part_inside(last, path + [last.name], added, at, other[1..])
  }
}

proof fn keeps_part_inside(
  parameter: Parameter,
  path: [Text],
  added: Set<Address>,
  at: AsOf,
  inner: [Text],
) {
  require avoids(added, path, at, inner)
  claim seen_inside(undone_parameter(parameter, path, added), at, inner)
    == seen_inside(parameter, at, inner)

  keeps_winner(parameter.versions, path, added, at)
  if winner(parameter.versions, at) is some(index)
      and parameter.versions[index].body is :section(_, members) {
    keeps_part(members, path, added, at, inner)
  }
}

spec fn seen_value(parameter: Parameter, at: AsOf, inner: [Text]) -> view.Node? {
  value_inside(try seen_parameter(parameter, at), inner)
}

proof fn keeps_value(
  parameters: [Parameter],
  path: [Text],
  added: Set<Address>,
  at: AsOf,
  other: [Text],
) {
  require spares(added, path + other, at)
  claim value_at(seen(undone(parameters, path, added), at), other)
    == value_at(seen(parameters, at), other)

  if other.size == 0 { return }
  last = parameters.last() else return
  earlier = parameters[..parameters.size - 1]
  keeps_value(earlier, path, added, at, other)
  if last.name == other[0] {
    keeps_value_inside(last, path + [last.name], added, at, other[1..])
  }
}

proof fn keeps_value_inside(
  parameter: Parameter,
  path: [Text],
  added: Set<Address>,
  at: AsOf,
  inner: [Text],
) {
  require spares(added, path + inner, at)
  claim seen_value(undone_parameter(parameter, path, added), at, inner)
    == seen_value(parameter, at, inner)

  keeps_winner(parameter.versions, path, added, at)
  if winner(parameter.versions, at) is some(index)
      and parameter.versions[index].body is :section(_, members) {
    keeps_value(members, path, added, at, inner)
  }
}

spec fn any_known(versions: [Version], inner: [Text], known: Day) -> Bool {
  any version in versions { is_known_inside(version, inner, known) }
}

proof fn keeps_names(
  parameters: [Parameter],
  path: [Text],
  added: Set<Address>,
  other: [Text],
  known: Day,
) {
  require every address in added { known < address.dates.enacted }
  claim is_known(undone(parameters, path, added), other, known)
    == is_known(parameters, other, known)

  last = parameters.last() else return
  keeps_names(parameters[..parameters.size - 1], path, added, other, known)
  keeps_names_inside(last.versions, path + [last.name], added, other[min(1, other.size)..], known)
}

proof fn keeps_names_inside(
  versions: [Version],
  path: [Text],
  added: Set<Address>,
  inner: [Text],
  known: Day,
) {
  require every address in added { known < address.dates.enacted }
  claim any_known(undone_versions(versions, path, added), inner, known)
    == any_known(versions, inner, known)

  last = versions.last() else return
  keeps_names_inside(versions[..versions.size - 1], path, added, inner, known)
  if last.body is :section(_, members) { keeps_names(members, path, added, inner, known) }
}
