// What get finds at one path: its bare value, or the reason why there's none.
import ./dates { AsOf, Day }
import ./changes { Timeline }
import ./paths
import ./tree { Parameter }
import ./view { Node }

pub type Found =
  | value(Text)  // As it's written.
  | unknown      // show refuses the path.
  | section
  | next_on(Day)
  | never_again

pub fn find(parameters: [Parameter], path: [Text], at: AsOf) -> Found {
  if not paths.has_path(parameters, path, at.known) { return :unknown }
  kept = paths.narrowed(parameters, path)
  shown = view.resolve(kept, at)
  if value_in(shown, path) is some(written) { return :value(written) }
  if has_section(shown, path) { return :section }

  // Only what was known counts, or an amendment could change an earlier answer.
  days = Timeline.in_force(at.known).steps(kept, at.day, dates.last_day)
  next = days.first_where(day => value_in(view.resolve(kept, AsOf { ..at, day }), path) is not none)
  if next is some(day) { :next_on(day) } else { :never_again }
}

fn value_in(nodes: [Node], path: [Text]) -> Text? {
  [name, ..] = path else return none
  match (try nodes.first_where(node => node.name == name)).content {
    :value(written) if path.size == 1 => written
    :section(_, members) => value_in(members, path[1..])
    else => none
  }
}

// Whether show would print a section or a table at `path`.
fn has_section(nodes: [Node], path: [Text]) -> Bool {
  [name, ..] = path else return false
  node = nodes.first_where(node => node.name == name) else return false
  node.content is :section(_, members)
    and if path.size == 1 { not node.holds_nothing() } else { has_section(members, path[1..]) }
}
