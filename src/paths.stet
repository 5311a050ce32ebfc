// Picks out the part of a tree that a PATH names.
import ./dates { AsOf, Day }
import ./tree { Parameter, Version }
import ./view { Node, seen, seen_parameter }

part proofs/paths

// What a view has at `path`, with the sections that lead to it, or the repeal of one of them.
pub spec fn part_at(nodes: [Node], path: [Text]) -> [Node] {
  claim result.size <= nodes.size

  if path.size == 0 { return nodes }
  last = nodes.last() else return []
  earlier = part_at(nodes[..nodes.size - 1], path)
  if last.name == path[0] and part_inside(last, path[1..]) is some(node) {
    earlier + [node]
  } else {
    earlier
  }
}

pub spec fn part_inside(node: Node, path: [Text]) -> Node? {
  content: view.Content = match node.content {
    :section(kind, members) => :section(kind, part_at(members, path))
    :value(_) if path.size > 0 => :section(:plain, [])
    else => node.content
  }

  if content is :section(_, []) and tree.is_bare(node.dates, node.citation) { return none }
  Node { ..node, content }
}

// The value that a view has at just that path, with its dates and citation.
pub spec fn value_at(nodes: [Node], path: [Text]) -> Node? {
  if path.size == 0 { return none }
  last = try nodes.last()
  if last.name == path[0] and value_inside(last, path[1..]) is some(found) { return found }
  value_at(nodes[..nodes.size - 1], path)
}

pub spec fn value_inside(node: Node, path: [Text]) -> Node? {
  match node.content {
    :section(_, members) => value_at(members, path)
    :value(_) if path.size == 0 => node
    else => none
  }
}

// Whether every value in a view is at or below `path`.
spec fn stays_within(nodes: [Node], path: [Text]) -> Bool {
  path.size == 0 or every node in nodes {
    node.name == path[0] and match node.content {
      :value(_) => path.size == 1
      :section(_, members) => stays_within(members, path[1..])
      :repealed => true
    }
  }
}

// Whoever asks for one path is never given the value of another.
pub proof fn no_other_values(nodes: [Node], path: [Text]) {
  claim stays_within(part_at(nodes, path), path)

  if path.size == 0 { return }
  last = nodes.last() else return
  no_other_values(nodes[..nodes.size - 1], path)
  if last.content is :section(_, members) { no_other_values(members, path[1..]) }
}

// Keeps just what's at `path`, with every version of the sections that lead to it.
pub fn narrowed(parameters: [Parameter], path: [Text]) -> List<Parameter> {
  claim every at: AsOf { seen(result, at) == part_at(seen(parameters, at), path) }

  [name, ..] = path else return copy parameters
  var kept = List<Parameter>()
  for index, parameter in parameters {
    invariant every at: AsOf {
      seen(kept, at) == part_at(seen(parameters[..index], at), path)
    }

    if parameter.name == name { kept.push(narrowed_inside(parameter, path[1..])) }
  }

  kept
}

fn narrowed_inside(parameter: Parameter, path: [Text]) -> Parameter {
  claim every at: AsOf {
    seen_parameter(result, at)
      == if seen_parameter(parameter, at) is some(node) { part_inside(node, path) } else { none }
  }

  var versions = List<Version>()
  for index, version in parameter.versions {
    invariant versions.size == index
    invariant every done in 0..index { is_narrowed(versions[done], parameter.versions[done], path) }

    body: tree.Body = match version.body {
      :section(kind, members) => :section(kind, narrowed(members, path))
      // A value has nothing below it, but its version still overrides others, and can be cited.
      :value(_) if path.size > 0 => :section(:plain, [])
      else => version.body
    }

    versions.push(Version {
      dates: version.dates,
      citation: version.citation,
      body,
      span: version.span,
    })
  }

  prove every at: AsOf {
    tree.winner(versions, at) == tree.winner(parameter.versions, at)
  } by {
    only_dates_decide(versions, parameter.versions, at)
  }

  Parameter { name: parameter.name, versions }
}

// Whether a value or a repeal at or below `path` was enacted by `known`, with the sections around
// it. A section doesn't count by itself, since those that an amendment adds have no dates.
pub spec fn is_known(parameters: [Parameter], path: [Text], known: Day) -> Bool {
  any parameter in parameters {
    (path.size == 0 or parameter.name == path[0]) and any version in parameter.versions {
      is_known_inside(version, path[min(1, path.size)..], known)
    }
  }
}

pub spec fn is_known_inside(version: Version, path: [Text], known: Day) -> Bool {
  version.dates.enacted <= known and match version.body {
    :section(_, members) => is_known(members, path, known)
    else => path.size == 0
  }
}

pub fn has_path(parameters: [Parameter], path: [Text], known: Day) -> Bool {
  claim result == is_known(parameters, path, known)

  for parameter in parameters {
    if path is [name, ..] and parameter.name != name { continue }
    for version in parameter.versions {
      if version.dates.enacted > known { continue }
      is_found = match version.body {
        :section(_, members) => has_path(members, path[min(1, path.size)..], known)
        else => path.size <= 1
      }

      if is_found { return true }
    }
  }

  false
}
