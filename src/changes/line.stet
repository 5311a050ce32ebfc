// What one line in a list of changes says: its path, its two values and its citation.
import ../dates { Day, day_text }
import ../tree
import ../view { Node }

pub data Change { day: Day, path: Text, before: Text?, after: Text?, citation: Text? }

pub Change is Shown {
  fn text(self) -> Text {
    cited = if @citation is some(quoted) { " cite {quoted}" } else { "" }
    "{day_text(@day)} {@path}: {@before else "none"} -> {@after else "none"}{cited}"
  }
}

// `cause` is the citation of the innermost enclosing section whose version changed on `day`.
pub data Context { day: Day, prefix: Text, cause: Text? = none }

pub fn Context.line(
  self,
  name: Str,
  before: read Node?,
  after: read Node?,
  cause: Text?,
) -> Change {
  Change {
    day: @day,
    path: @prefix + name,
    before: value_of(before),
    after: value_of(after),
    citation: after?.citation else cause,
  }
}

pub fn prefix_inside(prefix: Str, name: Str) -> Text { "{prefix}{name}." }

// A version with no dates and no citation came in with its section, which stays the cause.
pub fn is_cause(before: read Node?, after: Node) -> Bool {
  is_new = before?.dates != after.dates or before?.citation != after.citation
  is_new and not tree.is_bare(after.dates, after.citation)
}

pub fn value_of(node: read Node?) -> Text? {
  if node?.content is some(:value(written)) { written } else { none }
}

pub fn members_of(node: read Node?) -> [Node] {
  if node is some(found) and found.content is :section(_, members) { members } else { [] }
}
