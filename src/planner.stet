// Plans the insertions for many amendments in one pass down the tree, since recording each in turn
// would read the whole file again every time. At each name on the way, member.stet decides what
// goes in and what's refused. On the way back, gains.stet lays out the new text.
import ./gains { Gain }
import ./member { Member }
import ./pending { Outcome, Pending }
import ./placement { Section }
import ./splice { Insertion }
import ./tree { Parameter, Scope }

// The insertions are only of use if the outcome has no obstacles.
pub data Plan { insertions: List<Insertion> = [], outcome: Outcome = Outcome {} }

// Any provisions come first among `amendments`, in the Act's order. `tables` has the path of each
// table in the file or in the Act.
pub fn plan(
  source: Str,
  parameters: [Parameter],
  amendments: [Pending],
  tables: Set<Text> = Set(),
) -> Plan {
  var planner = Planner { tables }
  insertions = planner.plan_section(source, placement.whole_file(parameters), amendments)
  Plan { insertions, outcome: planner.outcome }
}

type Planner { tables: Set<Text>, outcome: Outcome = Outcome {} }

// The insertions that put `amendments` in one version of a section, which is written in `source`.
fn Planner.plan_section(
  edit self,
  source: Str,
  section: Section,
  amendments: [Pending],
) -> List<Insertion> {
  gains.lay_out(source, section, @plan_members(source, section, amendments))
}

fn Planner.plan_members(
  edit self,
  source: Str,
  section: Section,
  amendments: [Pending],
) -> Map<Text, Gain> {
  var found = List<(Text, Gain)>()
  for name, group in amendments.group_by(each => each.origin[section.scopes.size].parameter.name) {
    if not group.any(each => each.is_due()) { continue }
    settled = member.settle(section, name, group, @tables, edit @outcome)
    var gain = Gain(group[0].version().dates, settled.turn)
    @plan_versions(source, section, settled, edit gain)
    if not gain.is_empty() { found.push((name, gain)) }
  }

  gains.in_turn(found)
}

// Goes down into each version that has a share of the amendments, and adds the result to `gain`.
fn Planner.plan_versions(
  edit self,
  source: Str,
  section: Section,
  settled: Member,
  edit gain: Gain,
) {
  for index, version in settled.parameter.versions {
    cause = settled.cause_of(index)
    written_in = cause?.source else source
    var inside = List<Insertion>()
    if settled.shares.get(index) is some(share)
        and section.enter(Scope { parameter: settled.parameter, index }) is some(inner) {
      if settled.bare_section == index {
        gain.add_bare_section(settled.parameter.name, @plan_members(written_in, inner, share))
        continue
      }

      inside = @plan_section(written_in, inner, share)
    }

    if cause is none {
      gain.add_insertions(inside)
    } else {
      gain.add_copy(written_in, version, inside)
    }
  }
}
