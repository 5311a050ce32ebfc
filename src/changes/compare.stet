// Compares two views, and lists the values that differ.
import ../view { Node }
import ./line { Change, Context, is_cause, members_of, prefix_inside, value_of }
import ./specification { altered, differences, dropped, gone, named, staying }

// Adds the lines for one name, and for all that's inside it.
pub fn nodes(
  context: Context,
  name: Text,
  before: read Node?,
  after: read Node?,
  edit changes: List<Change>,
) {
  claim if after is some(node) and node.name == name {
    changes == old changes + altered(context, before, node)
  }

  claim if after is none and before is some(node) and node.name == name {
    changes == old changes + dropped(context, node)
  }

  cause = if after is some(node) and is_cause(before, node) { node.citation } else { context.cause }
  if value_of(before) != value_of(after) { changes.push(context.line(name, before, after, cause)) }

  inner = Context { day: context.day, prefix: prefix_inside(context.prefix, name), cause }
  sections(inner, members_of(before), members_of(after), edit changes)
}

fn sections(context: Context, before: [Node], after: [Node], edit changes: List<Change>) {
  claim changes == old changes + differences(context, before, after)

  if before == after { return }
  (were, are) = (positions(before), positions(after))
  for index, node in after {
    invariant changes == old changes + staying(context, before, after[..index])

    match were.get(node.name) {
      some(found) => if before[found] != node {
        nodes(context, node.name, before[found], node, edit changes)
      }
      none => nodes(context, node.name, none, node, edit changes)
    }
  }

  for index, node in before {
    invariant changes
      == old changes + staying(context, before, after) + gone(context, before[..index], after)

    if not are.has(node.name) { nodes(context, node.name, node, none, edit changes) }
  }
}

fn positions(nodes: [Node]) -> Map<Text, Size> {
  claim is_index(result, nodes)

  var found = Map<Text, Size>()
  for index, node in nodes { found[node.name] = index }

  found
}

spec fn is_index(positions: Map<Text, Size>, nodes: [Node]) -> Bool {
  every name: Text {
    match positions.get(name) {
      some(index) => index < nodes.size and named(nodes, name) == nodes[index]
      none => named(nodes, name) is none
    }
  }
}
