// What show, changes and revisions print.
import ./act { Act }
import ./amend { Amendment }
import ./bands
import ./changes
import ./changes/line { Change }
import ./changes/specification { day_by_day }
import ./dates { AsOf, Day, day_text }
import ./enact
import ./history
import ./paths
import ./render
import ./syntax
import ./timelines { Timeline }
import ./tree { Parameter }
import ./view

part proofs/query

pub type Query =
  | show(AsOf)
  | changes(start: Day, end: Day, known: Day)
  | revisions(start: Day, end: Day, day: Day)

// The latest day of knowledge that's asked about.
pub fn Query.known(self) -> Day {
  match self {
    :show(at) => at.known
    :changes(_, _, known) | :revisions(_, known, _) => known
  }
}

// An empty path asks about the whole tree. Returns none if nothing was known at `path`.
pub fn Query.answer(self, parameters: [Parameter], path: [Text]) -> Text? {
  claim (result is none) == (path.size > 0 and not paths.is_known(parameters, path, @known()))
  claim if result is some(printed) {
    if path.size == 0 {
      printed == @text(parameters)
    } else {
      printed == @text(paths.narrowed(parameters, path))
    }
  }

  if path.is_empty() { return @text(parameters) }
  if not paths.has_path(parameters, path, @known()) { return none }
  @text(paths.narrowed(parameters, path))
}

fn Query.text(self, parameters: [Parameter]) -> Text {
  match self {
    :show(at) => heading(at) + render.nodes(view.resolve(parameters, at))
    :changes(start, end, known) => lines(changes.in_force(parameters, start, end, known))
    :revisions(start, end, day) => lines(changes.revisions(parameters, start, end, day))
  }
}

fn heading(at: AsOf) -> Text {
  "# In force on {day_text(at.day)}, as known on {day_text(at.known)}\n"
}

fn lines(listed: [Change]) -> Text { listed.map(change => "{change}\n").join("") }

// An amendment changes no answer for an earlier day of knowledge, and no refusal either: both texts
// can be read and pass the check, and the same paths are unknown.
pub proof fn earlier_answers_stay(
  source: Str,
  amendment: Amendment,
  query: Query,
  path: List<Text>,
) {
  require query.known() < amendment.dates.enacted
  claim if amend.amend(source, amendment) returns amended {
    syntax.parse(source) returns before
      and syntax.parse(amended.text) returns after
      and bands.check(before) returns _
      and bands.check(after) returns _
      and if query.answer(before, path) returns first and query.answer(after, path) returns second {
        first == second
      }
  }

  if amend.amend(source, amendment) returns amended
      and syntax.parse(source) returns before
      and syntax.parse(amended.text) returns after {
    same_answer(before, after, query, path)
  }
}

// Nor does an Act.
pub proof fn earlier_answers_outlast_an_act(
  source: Str,
  given: Act,
  query: Query,
  path: List<Text>,
) {
  require query.known() < given.enacted
  claim if enact.record(source, given) returns amended {
    syntax.parse(source) returns before
      and syntax.parse(amended.text) returns after
      and bands.check(before) returns _
      and bands.check(after) returns _
      and if query.answer(before, path) returns first and query.answer(after, path) returns second {
        first == second
      }
  }

  if enact.record(source, given) returns amended
      and syntax.parse(source) returns before
      and syntax.parse(amended.text) returns after {
    same_answer(before, after, query, path)
  }
}
