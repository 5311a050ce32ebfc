// What get finds at one path: its bare value, or the reason why there's none.
import ./dates { AsOf, Day }
import ./changes { Timeline }
import ./paths
import ./reigns
import ./tree { Parameter }
import ./view { Node }

pub type Found =
  | value(Text)  // As it's written.
  | unknown      // show refuses the path.
  | section
  | next_on(Day)
  | never_again

pub fn find(parameters: [Parameter], path: [Text], at: AsOf) -> Found {
  if not paths.has_path(parameters, path, at.known) { return :unknown }
  kept = paths.narrowed(parameters, path)
  shown = view.resolve(kept, at)
  if value_in(shown, path) is some(written) { return :value(written) }
  if has_section(shown, path) { return :section }

  // Only what was known counts, or an amendment could change an earlier answer.
  days = Timeline.in_force(at.known).steps(kept, at.day, dates.last_day)
  if first_with_value(kept, path, days, at.known) is some(day) {
    :next_on(day)
  } else {
    :never_again
  }
}

// The first of `days`, which are in order, on which `path` has a value.
fn first_with_value(
  parameters: [Parameter],
  path: [Text],
  take days: List<Day>,
  known: Day,
) -> Day? {
  [name, ..] = path else return none
  parameter = try parameters.first_where(parameter => parameter.name == name)
  var found = List<Day>()
  shares = reigns.share_out(parameter.versions, days, known)
  for index, share in take shares {
    first: Day? = match parameter.versions[index].body {
      :value(_) if path.size == 1 => share.first()
      :section(_, members) => first_with_value(members, path[1..], share, known)
      else => none
    }

    if first is some(day) { found.push(day) }
  }

  found.min()
}

fn value_in(nodes: [Node], path: [Text]) -> Text? {
  [name, ..] = path else return none
  match (try nodes.first_where(node => node.name == name)).content {
    :value(written) if path.size == 1 => written
    :section(_, members) => value_in(members, path[1..])
    else => none
  }
}

// Whether show would print a section or a table at `path`.
fn has_section(nodes: [Node], path: [Text]) -> Bool {
  [name, ..] = path else return false
  node = nodes.first_where(node => node.name == name) else return false
  node.content is :section(_, members)
    and if path.size == 1 { not node.holds_nothing() } else { has_section(members, path[1..]) }
}
