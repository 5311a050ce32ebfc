// What get finds at one path: its value, or the reason why there's none.
import ./act { Act }
import ./amend { Amendment }
import ./dates { AsOf, Dates, Day }
import ./enact
import ./paths
import ./reigns
import ./syntax
import ./timelines { Timeline }
import ./tree { Parameter }
import ./view { Node, seen }

part proofs/lookup

pub type Found =
  | value(Text)  // As it's written.
  | unknown      // show refuses the path.
  | section
  | next_on(Day)
  | never_again

// The view that show prints for `path`.
spec fn shown(parameters: [Parameter], path: [Text], at: AsOf) -> [Node] {
  paths.part_at(seen(parameters, at), path)
}

spec fn shown_value(parameters: [Parameter], path: [Text], at: AsOf) -> Text? {
  written_at(shown(parameters, path, at), path)
}

spec fn written_at(nodes: [Node], path: [Text]) -> Text? {
  if (try paths.value_at(nodes, path)).content is :value(written) { written } else { none }
}

// Whether a view has a section or a table at `path`, and show doesn't leave it out.
spec fn is_section_at(nodes: [Node], path: [Text]) -> Bool {
  path.size > 0 and any node in nodes {
    node.name == path[0]
      and node.content is :section(_, members)
      and if path.size == 1 { not view.is_hollow(node) } else { is_section_at(members, path[1..]) }
  }
}

// Whether there's no value after the day of `at` and up to `end`, with no later knowledge.
spec fn has_none_up_to(parameters: [Parameter], path: [Text], at: AsOf, end: Int) -> Bool {
  every day: Day {
    if at.day < day <= end {
      shown_value(parameters, path, AsOf { day, known: at.known }) is none
    }
  }
}

// All that get promises, in terms of what show prints.
spec fn is_answer(found: Found, parameters: [Parameter], path: [Text], at: AsOf) -> Bool {
  if not paths.is_known(parameters, path, at.known) { return found is :unknown }
  if shown_value(parameters, path, at) is some(written) {
    return found is :value(given) and given == written
  }

  if is_section_at(shown(parameters, path, at), path) { return found is :section }
  match found {
    :next_on(day) => day > at.day
      and shown_value(parameters, path, AsOf { day, known: at.known }) is not none
      and has_none_up_to(parameters, path, at, day - 1)
    :never_again => has_none_up_to(parameters, path, at, dates.last_day)
    else => false
  }
}

pub fn find(parameters: [Parameter], path: [Text], at: AsOf) -> Found {
  claim is_answer(result, parameters, path, at)

  if not paths.has_path(parameters, path, at.known) { return :unknown }
  kept = paths.narrowed(parameters, path)
  nodes = view.resolve(kept, at)
  if value_in(nodes, path) is some(written) { return :value(written) }
  if has_section(nodes, path) { return :section }

  days = days_ahead(kept, at)
  spec tried = days
  next = first_with_value(kept, path, days, at.known)
  prove every day: Day {
    if at.day < day and (next is not some(first) or day < first) {
      not has_value(kept, path, AsOf { day, known: at.known })
    }
  } by {
    none_appears_unseen(kept, path, at, tried, day)
  }

  if next is some(day) { :next_on(day) } else { :never_again }
}

// The later days on which the view may change, in order. Only what was known counts, or an
// amendment could change an earlier answer.
fn days_ahead(parameters: [Parameter], at: AsOf) -> List<Day> {
  claim every day in result { at.day < day }
  claim reigns.are_in_order(result)
  claim every day: Day {
    if at.day < day and not result.has(day) { is_quiet(parameters, day, :in_force(at.known)) }
  }

  Timeline.in_force(at.known).turning_days(tree.all_dates(parameters), at.day, dates.last_day)
}

// The first of `days` on which `path` has a value. `parameters` has been narrowed to that path.
fn first_with_value(
  parameters: [Parameter],
  path: [Text],
  take days: List<Day>,
  known: Day,
) -> Day? {
  require path.is_empty() or parameters.size <= 1  // A file can't have a name twice in one section.
  proved require reigns.are_in_order(days)
  claim if result is some(day) {
    (old days).has(day) and has_value(parameters, path, AsOf { day, known })
  }

  claim every day in old days {
    if has_value(parameters, path, AsOf { day, known }) { result is some(first) and first <= day }
  }

  [name, ..] = path else return none
  parameter = try parameters.first_where(parameter => parameter.name == name)
  prove every day: Day {
    has_value(parameters, path, AsOf { day, known })
      == (tree.winner(parameter.versions, AsOf { day, known }) is some(won)
        and gives_value(parameter.versions[won], path[1..], AsOf { day, known }))
  }

  var found = List<Day>()
  shares = reigns.share_out(parameter.versions, days, known)
  for index, share in take shares {
    invariant every day in found {
      (old days).has(day) and has_value(parameters, path, AsOf { day, known })
    }

    invariant every day in old days {
      if has_value(parameters, path, AsOf { day, known })
          and tree.winner(parameter.versions, AsOf { day, known }) is some(won)
          and won < index {
        any first in found { first <= day }
      }
    }

    first: Day? = match parameter.versions[index].body {
      :value(_) if path.size == 1 => share.first()
      :section(_, members) => first_with_value(members, path[1..], share, known)
      else => none
    }

    if first is some(day) { found.push(day) }
  }

  found.min()
}

// This and `has_section` take a view that has been narrowed to `path`.
fn value_in(nodes: [Node], path: [Text]) -> Text? {
  require path.is_empty() or nodes.size <= 1
  claim result == written_at(nodes, path)

  [name, ..] = path else return none
  match (try nodes.first_where(node => node.name == name)).content {
    :value(written) if path.size == 1 => written
    :section(_, members) => value_in(members, path[1..])
    else => none
  }
}

fn has_section(nodes: [Node], path: [Text]) -> Bool {
  require path.is_empty() or nodes.size <= 1
  claim result == is_section_at(nodes, path)

  [name, ..] = path else return false
  node = nodes.first_where(node => node.name == name) else return false
  node.content is :section(_, members)
    and if path.size == 1 { not node.holds_nothing() } else { has_section(members, path[1..]) }
}

// An amendment changes nothing that get finds for an earlier day of knowledge, not even the day
// that it looks ahead to.
pub proof fn earlier_finds_stay(source: Str, amendment: Amendment, path: List<Text>, at: AsOf) {
  require at.known < amendment.dates.enacted
  claim if amend.amend(source, amendment) returns amended {
    syntax.parse(source) returns before
      and syntax.parse(amended.text) returns after
      and if find(before, path, at) returns first and find(after, path, at) returns second {
        first == second
      }
  }

  if amend.amend(source, amendment) returns amended
      and syntax.parse(source) returns before
      and syntax.parse(amended.text) returns after {
    same_find(before, after, path, at)
  }
}

// Nor does an Act.
pub proof fn earlier_finds_outlast_an_act(source: Str, given: Act, path: List<Text>, at: AsOf) {
  require at.known < given.enacted
  claim if enact.record(source, given) returns amended {
    syntax.parse(source) returns before
      and syntax.parse(amended.text) returns after
      and if find(before, path, at) returns first and find(after, path, at) returns second {
        first == second
      }
  }

  if enact.record(source, given) returns amended
      and syntax.parse(source) returns before
      and syntax.parse(amended.text) returns after {
    same_find(before, after, path, at)
  }
}
