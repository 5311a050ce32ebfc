// What show, changes and revisions print.
import ./changes { Change }
import ./dates { AsOf, Day, day_text }
import ./paths
import ./render
import ./tree { Parameter }
import ./view

pub type Query =
  | show(AsOf)
  | changes(start: Day, end: Day, known: Day)
  | revisions(start: Day, end: Day, day: Day)

// The latest day of knowledge that's asked about.
pub fn Query.known(self) -> Day {
  match self {
    :show(at) => at.known
    :changes(_, _, known) | :revisions(_, known, _) => known
  }
}

// An empty path asks about the whole tree. Returns none if nothing was known at `path`.
pub fn Query.answer(self, parameters: [Parameter], path: [Text]) -> Text? {
  if path.is_empty() { return @text(parameters) }
  if not paths.has_path(parameters, path, @known()) { return none }
  @text(paths.narrowed(parameters, path))
}

fn Query.text(self, parameters: [Parameter]) -> Text {
  match self {
    :show(at) => heading(at) + render.nodes(view.resolve(parameters, at))
    :changes(start, end, known) => lines(changes.in_force(parameters, start, end, known))
    :revisions(start, end, day) => lines(changes.revisions(parameters, start, end, day))
  }
}

fn heading(at: AsOf) -> Text {
  "# In force on {day_text(at.day)}, as known on {day_text(at.known)}\n"
}

fn lines(listed: [Change]) -> Text { listed.map(change => "{change}\n").join("") }
