// The spec of both lists. None of it runs: the claims of the code say that it gives these lines.
import ../dates { Day }
import ../timelines { Timeline }
import ../tree { Parameter }
import ../view { Node, seen }
import ./line { Change, Context, is_cause, members_of, prefix_inside, value_of }

// Compares every day after `start` and up to `end` with the day before.
pub spec fn day_by_day(
  parameters: [Parameter],
  start: Day,
  end: Day,
  timeline: Timeline,
) -> [Change] {
  decreases end - start

  // No real list is that long, but one in a proof could be.
  if end <= start or parameters.size > Size.max_items() { return [] }
  earlier = day_by_day(parameters, start, end - 1, timeline)
  before = seen(parameters, timeline.view_on(end - 1))
  after = seen(parameters, timeline.view_on(end))
  earlier + differences(Context { day: end, prefix: "" }, before, after)
}

// The lines for two views of a section: those for the members that it has afterward, and then those
// for the members that have gone.
pub spec fn differences(context: Context, before: [Node], after: [Node]) -> [Change] {
  if before == after {
    []
  } else {
    staying(context, before, after) + gone(context, before, after)
  }
}

pub spec fn staying(context: Context, before: [Node], after: [Node]) -> [Change] {
  last = after.last() else return []
  staying(context, before, after[..after.size - 1])
    + altered(context, named(before, last.name), last)
}

pub spec fn gone(context: Context, before: [Node], after: [Node]) -> [Change] {
  last = before.last() else return []
  earlier = gone(context, before[..before.size - 1], after)
  if named(after, last.name) is none { earlier + dropped(context, last) } else { earlier }
}

pub spec fn named(nodes: [Node], name: Text) -> Node? {
  last = try nodes.last()
  if last.name == name { last } else { named(nodes[..nodes.size - 1], name) }
}

pub spec fn altered(context: Context, before: Node?, after: Node) -> [Change] {
  cause = if is_cause(before, after) { after.citation } else { context.cause }
  inner = Context { day: context.day, prefix: prefix_inside(context.prefix, after.name), cause }
  below = match after.content {
    :section(_, members) => differences(inner, members_of(before), members)
    else => gone(inner, members_of(before), [])
  }

  if value_of(before) == value_of(after) { return below }
  [context.line(after.name, before, after, cause)] + below
}

pub spec fn dropped(context: Context, before: Node) -> [Change] {
  match before.content {
    :section(_, members) =>
      gone(Context { ..context, prefix: prefix_inside(context.prefix, before.name) }, members, [])
    :value(_) => [context.line(before.name, before, none, context.cause)]
    :repealed => []
  }
}
