// The tree that's in force on one day, as it was known on another.
import ./dates { AsOf, Dates }
import ./tree { Kind, Parameter }

pub data Node { name: Text, dates: Dates, citation: Text?, content: Content }

pub type Content = value(Text) | section(Kind, List<Node>) | repealed

pub fn resolve(parameters: [Parameter], at: AsOf) -> List<Node> {
  parameters.filter_map(parameter => resolve_one(parameter, at))
}

fn resolve_one(parameter: Parameter, at: AsOf) -> Node? {
  version = parameter.versions[try tree.in_force(parameter.versions, at)]
  content: Content = match version.body {
    :value(written) => :value(written)
    :repealed => :repealed
    :section(kind, members) => {
      nodes = resolve(members, at)

      // Otherwise the name of a new section would show before anything in it was enacted.
      if nodes.is_empty() { return none }
      :section(kind, nodes)
    }
  }

  Node { name: parameter.name, dates: version.dates, citation: version.citation, content }
}
