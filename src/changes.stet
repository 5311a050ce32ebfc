// Lists how values change between two dates, along either timeline.
import ./dates { AsOf, Day, day_text }
import ./tree { Parameter }
import ./view { Node }

pub data Change { day: Day, path: Text, before: Text?, after: Text?, citation: Text? }

Change is Shown {
  fn text(self) -> Text {
    cited = if @citation is some(quoted) { " cite {quoted}" } else { "" }
    "{day_text(@day)} {@path}: {@before else "none"} -> {@after else "none"}{cited}"
  }
}

// What changes in force after `start` and up to `end`, as it was known on one day.
pub fn in_force(parameters: [Parameter], start: Day, end: Day, known: Day) -> List<Change> {
  enacted = tree.all_dates(parameters).filter(when => when.enacted <= known)
  along(parameters, start, end, enacted.flat_map(when => when.turning_days()), day => AsOf {
    day,
    known,
  })
}

// How the enactments after `start` and up to `end` revised the law for one day.
pub fn revisions(parameters: [Parameter], start: Day, end: Day, day: Day) -> List<Change> {
  covering = tree.all_dates(parameters).filter(when => when.covers(day))
  along(parameters, start, end, covering.map(when => when.enacted), known => AsOf { day, known })
}

// Compares the view at each of `steps` with the one before it.
fn along(
  parameters: [Parameter],
  start: Day,
  end: Day,
  steps: [Day],
  view_at: fn(Day) -> AsOf,
) -> List<Change> {
  var changes = List<Change>(), before = view.resolve(parameters, view_at(start))
  for day in Set.of(steps).keys().filter(step => start < step <= end).sorted() {
    after = view.resolve(parameters, view_at(day))
    Context { day, prefix: "", cause: none }.compare(before, after, edit changes)
    before = after
  }

  changes
}

// `cause` is the citation of the innermost enclosing section whose version changed on `day`.
data Context { day: Day, prefix: Text, cause: Text? }

fn Context.compare(self, before: [Node], after: [Node], edit changes: List<Change>) {
  var unmatched = Map<Text, Size>()
  for index, node in before { unmatched[node.name] = index }
  for node in after {
    match unmatched.swap_remove(node.name) {
      some(index) => if before[index] != node {
        @compare_one(node.name, before[index], node, edit changes)
      }
      none => @compare_one(node.name, none, node, edit changes)
    }
  }

  for node in before {
    if unmatched.has(node.name) { @compare_one(node.name, node, none, edit changes) }
  }
}

fn Context.compare_one(
  self,
  name: Str,
  before: read Node?,
  after: read Node?,
  edit changes: List<Change>,
) {
  path = @prefix + name
  cause = if after is some(node) and is_cause(before, node) { node.citation } else { @cause }
  if value_of(before) != value_of(after) {
    citation = after?.citation else cause
    changes.push(Change {
      day: @day,
      path,
      before: value_of(before),
      after: value_of(after),
      citation,
    })
  }

  inner = Context { day: @day, prefix: path + ".", cause }
  inner.compare(members_of(before), members_of(after), edit changes)
}

// A version with no dates and no citation came in with its section, which stays the cause.
fn is_cause(before: read Node?, after: Node) -> Bool {
  is_new = before?.dates != after.dates or before?.citation != after.citation
  is_new and not tree.is_bare(after.dates, after.citation)
}

fn value_of(node: read Node?) -> Text? {
  if node?.content is some(:value(written)) { written } else { none }
}

fn members_of(node: read Node?) -> [Node] {
  if node is some(found) and found.content is :section(_, members) { members } else { [] }
}
