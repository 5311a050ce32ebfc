// Writes the text that the names in a section gain, and finds the spot for each piece of it.
import ./dates { AsOf, Dates }
import ./fitting
import ./placement { Section }
import ./render
import ./splice { Insertion, Spot }
import ./syntax
import ./tree { Parameter, Version }

// What one name gains: the text of new versions, and insertions into those that it has. `since` is
// the view in which the first of its amendments starts, and `turn` is the provision that adds it.
pub type Gain {
  since: AsOf,
  turn: Size?,
  entries: List<(Dates, Text)> = [],
  insertions: List<Insertion> = [],
}

pub fn Gain.new(first: Dates, turn: Size?) -> Gain {
  Gain { since: AsOf { day: first.effective, known: first.enacted }, turn }
}

pub fn Gain.is_empty(self) -> Bool { @entries.is_empty() and @insertions.is_empty() }

pub fn Gain.add_insertions(edit self, take inside: List<Insertion>) { @insertions.append(inside) }

// Adds a version as it's written in `source`, with some insertions inside it.
pub fn Gain.add_copy(edit self, source: Str, version: Version, inside: [Insertion]) {
  @entries.push((version.dates, splice.excerpt(source, version.span, inside)))
}

pub fn Gain.add_bare_section(edit self, name: Str, members: Map<Text, Gain>) {
  lines = members.values().flat_map(gain => gain.texts()).join("\n")
  @entries.push((dates.undated, render.bare_section(name, lines)))
}

fn Gain.texts(self) -> List<Text> { @entries.map(((_, text)) => text) }

// Puts the names that provisions add before those from later law, and each one's new versions in
// date order.
pub fn in_turn(take found: List<(Text, Gain)>) -> Map<Text, Gain> {
  for edit each in found {
    each.1.entries.sort_by(((when, _)) => (when.effective, when.enacted))
  }

  found.sort_by(((_, gain)) => gain.turn else Size.max_items())
  Map.of_pairs(found)
}

// The insertions that give one version of a section its gains. It's written in `source`.
pub fn lay_out(source: Str, section: Section, gains: Map<Text, Gain>) -> List<Insertion> {
  old_names = section.members.map(member => member.name)
  new_names = Set.of(gains.keys()).difference(Set.of(old_names)).keys()
  if section.kind is :plain or new_names.is_empty() {
    return lay_out_as(old_names + new_names, source, section, gains)
  }

  // A new band has to fit among the others as they are with all of their amendments.
  span = section.span else panic("the file itself isn't a table")
  amended = read_copy(splice.excerpt(source, span, lay_out_as(old_names, source, section, gains)))
  :section(_, members) = amended.versions[0].body else panic("a table stays a table")
  added = new_names.map(name => read_copy(gains[name].texts().join("\n")))
  names = fitting.order(members + added, new_names.map(name => gains[name].since), section.scopes)
  lay_out_as(names, source, section, gains)
}

fn read_copy(entry: Str) -> Parameter {
  (syntax.parse(entry) catch _ { panic("a copy that would clash is left out") })[0]
}

// `names` has the section's members, with any new ones where they're to go.
fn lay_out_as(
  names: [Text],
  source: Str,
  section: Section,
  gains: Map<Text, Gain>,
) -> List<Insertion> {
  var insertions = List<Insertion>(), spots = Map<Spot, List<Text>>(), next: Size = 0
  for name in names {
    is_old = section.members.get(next)?.name == name
    if gains.get(name) is some(gain) {
      insertions.extend(gain.insertions)
      for (when, text) in gain.entries {
        spot = if is_old {
          placement.spot_by_date(section.members[next].versions, when)
        } else {
          section.spot_before(next)
        }

        spots.get_or_insert(spot, []).push(text)
      }
    }

    if is_old { next += 1 }
  }

  insertions + spots.map((spot, entries) => splice.lay_out_all(source, spot, entries))
}
