// The tree that's in force on one day, as it was known on another.
import ./dates { AsOf, Dates }
import ./tree { Kind, Parameter, Version }

pub data Node { name: Text, dates: Dates, citation: Text?, content: Content }

pub type Content = value(Text) | section(Kind, List<Node>) | repealed

pub spec fn is_hollow(node: Node) -> Bool {
  node.content is :section(_, members) and every member in members { is_hollow(member) }
}

// Whether it's a section with no value and no repeal, at any depth.
pub fn Node.holds_nothing(self) -> Bool {
  claim result == is_hollow(self)

  @content is :section(_, members) and members.all(member => member.holds_nothing())
}

// What `resolve` returns, for the claims that compare views.
pub spec fn seen(parameters: [Parameter], at: AsOf) -> [Node] {
  claim result.size <= parameters.size

  last = parameters.last() else return []
  earlier = seen(parameters[..parameters.size - 1], at)
  if seen_parameter(last, at) is some(node) { earlier + [node] } else { earlier }
}

pub spec fn seen_parameter(parameter: Parameter, at: AsOf) -> Node? {
  seen_version(parameter.name, parameter.versions[try tree.winner(parameter.versions, at)], at)
}

pub spec fn seen_version(name: Text, version: Version, at: AsOf) -> Node? {
  content: Content = match version.body {
    :value(written) => :value(written)
    :repealed => :repealed
    :section(_, members)
      if seen(members, at).size == 0 and tree.is_bare(version.dates, version.citation) =>
        return none
    :section(kind, members) => :section(kind, seen(members, at))
  }

  Node { name, dates: version.dates, citation: version.citation, content }
}

pub fn resolve(parameters: [Parameter], at: AsOf) -> List<Node> {
  claim result == seen(parameters, at)

  parameters.filter_map(parameter => resolve_one(parameter, at))
}

pub fn resolve_one(parameter: Parameter, at: AsOf) -> Node? {
  claim result == seen_parameter(parameter, at)

  resolve_version(parameter, tree.in_force(parameter.versions, at), at)
}

// `chosen` is the position of the version that's in force, which is slow to find in a long history.
pub fn resolve_version(parameter: Parameter, chosen: Size?, at: AsOf) -> Node? {
  proved require chosen == tree.winner(parameter.versions, at)
  claim result == seen_parameter(parameter, at)

  version = parameter.versions[try chosen]
  content: Content = match version.body {
    :value(written) => :value(written)
    :repealed => :repealed
    :section(kind, members) => {
      nodes = resolve(members, at)

      // A section that an amendment adds is bare, and mustn't be seen before it's enacted. Any
      // other is kept though it's empty, so that it can be cited for what it dropped.
      if nodes.is_empty() and tree.is_bare(version.dates, version.citation) { return none }
      :section(kind, nodes)
    }
  }

  Node { name: parameter.name, dates: version.dates, citation: version.citation, content }
}

// Once a temporary version has expired, its parameter looks as if it had never been written.
pub proof fn expiry_restores(parameter: Parameter, index: Size, at: AsOf) {
  require index < parameter.versions.size
  require parameter.versions[index].dates.through is some(last) and last < at.day
  claim seen_parameter(parameter, at)
    == seen_parameter(Parameter { ..parameter, versions: parameter.versions.without(index) }, at)

  others_decide(parameter.versions, index, at)
}

proof fn others_decide(versions: [Version], index: Int, at: AsOf) {
  require 0 <= index < versions.size and not tree.is_candidate(versions[index].dates, at)
  claim match tree.winner(versions.without(index), at) {
    none => tree.winner(versions, at) is none
    some(other) => tree.winner(versions, at) == if other < index { other } else { other + 1 }
  }

  earlier = versions[..versions.size - 1]
  if index < earlier.size { others_decide(earlier, index, at) }
}

pub proof fn same_winner(versions: [Version], a: AsOf, b: AsOf) {
  require every version in versions { version.dates.applies(a) == version.dates.applies(b) }
  claim tree.winner(versions, a) == tree.winner(versions, b)

  if versions.size > 0 { same_winner(versions[..versions.size - 1], a, b) }
}

// Two views in which the same versions apply are the same.
pub proof fn same_view(parameters: [Parameter], a: AsOf, b: AsOf) {
  require every when: Dates {
    if tree.has_dates(parameters, when) { when.applies(a) == when.applies(b) }
  }

  claim seen(parameters, a) == seen(parameters, b)

  last = parameters.last() else return
  same_view(parameters[..parameters.size - 1], a, b)
  same_winner(last.versions, a, b)
  index = tree.winner(last.versions, a) else return
  if last.versions[index].body is :section(_, members) { same_view(members, a, b) }
}
