// Lists how values change between two dates, along either timeline.
import ./dates { AsOf, Dates, Day, day_text }
import ./diary
import ./tree { Parameter }
import ./view { Node, seen }

part proofs/changes

pub data Change { day: Day, path: Text, before: Text?, after: Text?, citation: Text? }

Change is Shown {
  fn text(self) -> Text {
    cited = if @citation is some(quoted) { " cite {quoted}" } else { "" }
    "{day_text(@day)} {@path}: {@before else "none"} -> {@after else "none"}{cited}"
  }
}

// One of a view's two days moves, and the other is fixed.
pub type Timeline = in_force(known: Day) | knowledge(day: Day)

pub fn Timeline.view_on(self, step: Day) -> AsOf {
  match self {
    :in_force(known) => AsOf { day: step, known }
    :knowledge(day) => AsOf { day, known: step }
  }
}

// Dates that cover just the steps on which a version applies, if there can be any.
pub fn Timeline.days_of(self, when: Dates) -> Dates? {
  match self {
    :in_force(known) if when.enacted <= known => when
    :knowledge(day) if when.covers(day) => Dates { ..when, effective: when.enacted, through: none }
    else => none
  }
}

// Compares every day after `start` and up to `end` with the day before.
pub spec fn day_by_day(
  parameters: [Parameter],
  start: Day,
  end: Day,
  timeline: Timeline,
) -> [Change] {
  decreases end - start

  // No real list is that long, but one in a proof could be.
  if end <= start or parameters.size > Size.max_items() { return [] }
  earlier = day_by_day(parameters, start, end - 1, timeline)
  before = seen(parameters, timeline.view_on(end - 1))
  after = seen(parameters, timeline.view_on(end))
  earlier + differences(Context { day: end, prefix: "" }, before, after)
}

// What changes in force after `start` and up to `end`, as it was known on one day.
pub fn in_force(parameters: [Parameter], start: Day, end: Day, known: Day) -> List<Change> {
  claim result == day_by_day(parameters, start, end, :in_force(known))

  along(parameters, start, end, :in_force(known))
}

// How the enactments after `start` and up to `end` revised the law for one day.
pub fn revisions(parameters: [Parameter], start: Day, end: Day, day: Day) -> List<Change> {
  claim result == day_by_day(parameters, start, end, :knowledge(day))

  along(parameters, start, end, :knowledge(day))
}

fn along(parameters: [Parameter], start: Day, end: Day, timeline: Timeline) -> List<Change> {
  claim result == day_by_day(parameters, start, end, timeline)

  pages = diary.of_section(parameters, "", diary.Period { start, end, timeline })
  days = pages.keys().sorted()
  var changes = List<Change>()
  spec var reached: Day = start
  for index, day in days {
    invariant reached == if index == 0 { start } else { days[index - 1] }
    invariant changes == day_by_day(parameters, start, reached, timeline)

    proof quiet_days_add_nothing(parameters, start, reached, day - 1, timeline)
    changes.extend(pages[day].staying)
    changes.extend(pages[day].gone)
    spec reached = day
  }

  proof quiet_days_add_nothing(parameters, start, reached, max(start, end), timeline)
  changes
}

// The days after `start` and up to `end` on which the view may change, in order.
pub fn Timeline.steps(self, parameters: [Parameter], start: Day, end: Day) -> List<Day> {
  claim every day in result { start < day <= end }
  claim every later in 0..result.size {
    every earlier in 0..later { result[earlier] < result[later] }
  }

  claim every day: Day {
    if start < day <= end and not result.has(day) { is_quiet(parameters, day, self) }
  }

  @turning_days(tree.all_dates(parameters), start, end)
}

// The same, for the days on which one of `history` may start or cease to apply.
pub fn Timeline.turning_days(self, history: [Dates], start: Day, end: Day) -> List<Day> {
  claim every day in result { start < day <= end }
  claim every later in 0..result.size {
    every earlier in 0..later { result[earlier] < result[later] }
  }

  claim every day: Day {
    every when in history {
      if start < day <= end and turns(when, day, self) { result.has(day) }
    }
  }

  var days = Set<Day>()
  for index, when in history {
    invariant every day: Day {
      every done in history[..index] {
        if start < day <= end and turns(done, day, self) { days.has(day) }
      }
    }

    steps = @days_of(when) else continue
    if start < steps.effective <= end { days.add(steps.effective) }
    if steps.through is some(last) and start <= last < end { days.add(last + 1) }
  }

  days.keys().sorted()
}

// `cause` is the citation of the innermost enclosing section whose version changed on `day`.
pub data Context { day: Day, prefix: Text, cause: Text? = none }

// The lines for two views of a section: those for the members that it has afterward, and then those
// for the members that have gone.
pub spec fn differences(context: Context, before: [Node], after: [Node]) -> [Change] {
  if before == after {
    []
  } else {
    staying(context, before, after) + gone(context, before, after)
  }
}

pub spec fn staying(context: Context, before: [Node], after: [Node]) -> [Change] {
  last = after.last() else return []
  staying(context, before, after[..after.size - 1])
    + altered(context, named(before, last.name), last)
}

pub spec fn gone(context: Context, before: [Node], after: [Node]) -> [Change] {
  last = before.last() else return []
  earlier = gone(context, before[..before.size - 1], after)
  if named(after, last.name) is none { earlier + dropped(context, last) } else { earlier }
}

pub spec fn named(nodes: [Node], name: Text) -> Node? {
  last = try nodes.last()
  if last.name == name { last } else { named(nodes[..nodes.size - 1], name) }
}

pub spec fn altered(context: Context, before: Node?, after: Node) -> [Change] {
  cause = if is_cause(before, after) { after.citation } else { context.cause }
  inner = Context { day: context.day, prefix: prefix_inside(context.prefix, after.name), cause }
  below = match after.content {
    :section(_, members) => differences(inner, members_of(before), members)
    else => gone(inner, members_of(before), [])
  }

  if value_of(before) == value_of(after) { return below }
  [context.line(after.name, before, after, cause)] + below
}

pub spec fn dropped(context: Context, before: Node) -> [Change] {
  match before.content {
    :section(_, members) =>
      gone(Context { ..context, prefix: prefix_inside(context.prefix, before.name) }, members, [])
    :value(_) => [context.line(before.name, before, none, context.cause)]
    :repealed => []
  }
}

fn Context.compare(self, before: [Node], after: [Node], edit changes: List<Change>) {
  claim changes == old changes + differences(self, before, after)

  if before == after { return }
  (were, are) = (positions(before), positions(after))
  for index, node in after {
    invariant changes == old changes + staying(self, before, after[..index])

    match were.get(node.name) {
      some(found) => if before[found] != node {
        @compare_one(node.name, before[found], node, edit changes)
      }
      none => @compare_one(node.name, none, node, edit changes)
    }
  }

  for index, node in before {
    invariant changes
      == old changes + staying(self, before, after) + gone(self, before[..index], after)

    if not are.has(node.name) { @compare_one(node.name, node, none, edit changes) }
  }
}

fn positions(nodes: [Node]) -> Map<Text, Size> {
  claim is_index(result, nodes)

  var found = Map<Text, Size>()
  for index, node in nodes { found[node.name] = index }

  found
}

pub fn Context.compare_one(
  self,
  name: Text,
  before: read Node?,
  after: read Node?,
  edit changes: List<Change>,
) {
  claim if after is some(node) and node.name == name {
    changes == old changes + altered(self, before, node)
  }

  claim if after is none and before is some(node) and node.name == name {
    changes == old changes + dropped(self, node)
  }

  cause = if after is some(node) and is_cause(before, node) { node.citation } else { @cause }
  if value_of(before) != value_of(after) { changes.push(@line(name, before, after, cause)) }

  inner = Context { day: @day, prefix: prefix_inside(@prefix, name), cause }
  inner.compare(members_of(before), members_of(after), edit changes)
}

fn Context.line(self, name: Str, before: read Node?, after: read Node?, cause: Text?) -> Change {
  Change {
    day: @day,
    path: @prefix + name,
    before: value_of(before),
    after: value_of(after),
    citation: after?.citation else cause,
  }
}

pub fn prefix_inside(prefix: Str, name: Str) -> Text { "{prefix}{name}." }

// A version with no dates and no citation came in with its section, which stays the cause.
fn is_cause(before: read Node?, after: Node) -> Bool {
  is_new = before?.dates != after.dates or before?.citation != after.citation
  is_new and not tree.is_bare(after.dates, after.citation)
}

fn value_of(node: read Node?) -> Text? {
  if node?.content is some(:value(written)) { written } else { none }
}

fn members_of(node: read Node?) -> [Node] {
  if node is some(found) and found.content is :section(_, members) { members } else { [] }
}
