// Adds all the provisions of an Act to the source of a parameter file, or none of them.
import ./act { Act }
import ./amend { Amended, Amendment }
import ./bands
import ./clashes
import ./dates { AsOf, Dates, Day }
import ./effect
import ./history
import ./later
import ./paths
import ./pending { Pending, Role }
import ./placement
import ./planner { Plan }
import ./splice
import ./syntax
import ./tree { Address, Kind, Parameter, Scope, address_of }
import ./view
import ./walk

// Each provision that has no place or clashes, in the Act's order.
pub data Unplaced { faults: List<Fault> }

pub data Fault { line: Size, path: List<Text>, reason: Text }

// The amended source is read back and checked, so no Act can spoil a file.
pub fn record(source: Str, given: Act) -> Amended {
  claim if succeeds { splice.only_adds(source, result.text) }

  // Whoever asks what was known before the enactment gets the same tree from either text.
  claim if succeeds {
    syntax.parse(source) returns original
      and syntax.parse(result.text) returns updated
      and every at: AsOf {
        if at.known < given.enacted { view.seen(updated, at) == view.seen(original, at) }
      }
  }

  // Both texts pass the check, and the same paths were known then.
  claim if succeeds {
    syntax.parse(source) returns original
      and syntax.parse(result.text) returns updated
      and bands.check(original) returns _
      and bands.check(updated) returns _
      and every known: Day {
        every path: List<Text> {
          if known < given.enacted {
            paths.is_known(updated, path, known) == paths.is_known(original, path, known)
          }
        }
      }
  }

  // No view changes, except at the paths of the provisions that its dates cover.
  claim if succeeds {
    syntax.parse(source) returns original
      and syntax.parse(result.text) returns updated
      and history.keeps_the_rest(original, updated, Set.of(given.addresses()))
  }

  claim if succeeds {
    syntax.parse(result.text) returns updated
      and every at: AsOf { bands.all_tables_rise(view.seen(updated, at)) }
  }

  claim if succeeds {
    syntax.parse(result.text) returns updated
      and every provision in given.provisions { shows_as_given(updated, provision.amendment) }
  }

  // Nothing is left to write afterward, and where nothing is, the text stays as it was.
  claim if succeeds { has_all_of(result.text, given) }
  claim if succeeds and has_all_of(source, given) { result.text == source }

  before = syntax.parse(source)
  bands.check(before)

  planned = plan(source, before, given)
  text = splice.apply(source, planned.insertions)
  own = Set.of(given.addresses())
  amended = Amended {
    text,
    before,
    after: amend.read_back(text),
    taken_over: planned.outcome.taken.difference(own),
    already_recorded: own.difference(planned.outcome.written),
  }

  bands.check(amended.after) catch e { fail amended.refusal_for(e) }
  if not history.only_differ_at(amended.before, amended.after, own) {
    panic("an Act only adds versions that have the paths and dates of its provisions")
  }

  for provision in given.provisions { check_placement(amended.after, provision.amendment) }

  again = plan(amended.text, amended.after, given) catch _ { panic("an Act fits its own result") }
  if not again.insertions.is_empty() { panic("all of an Act is written at once") }
  amended
}

spec fn has_all_of(source: Str, given: Act) -> Bool {
  syntax.parse(source) returns parameters
    and plan(source, parameters, given) returns planned
    and planned.insertions.size == 0
}

// A value or a repeal shows in every view that its dates cover, unless something may hide it. This
// leaves out a section, which other provisions and later law may amend from inside.
spec fn shows_as_given(parameters: [Parameter], amendment: Amendment) -> Bool {
  amendment.version() returns added
    and (added.body is :section(_, _) or every at: AsOf {
      if tree.is_candidate(amendment.dates, at) {
        effect.takes_effect(parameters, amendment.path, added, at)
      }
    })
}

fn check_placement(parameters: [Parameter], amendment: Amendment) {
  claim if succeeds { shows_as_given(parameters, amendment) }

  added = amendment.version()
  if added.body is not :section(_, _) and not effect.is_placed(parameters, amendment.path, added) {
    panic("a provision is written where it takes effect")
  }
}

pub proof fn recording_again_changes_nothing(source: Str, given: Act) {
  claim if record(source, given) returns first and record(first.text, given) returns second {
    second.text == first.text
  }
}

// One provision, written as a file of its own inside bare sections.
type Draft { provision: Size, amendment: read Amendment, source: Text, tree: List<Parameter> }

fn Draft.new(provision: Size, amendment: Amendment) -> Draft {
  sections = amendment.path[..amendment.path.size - 1]
  source = sections.map(name => "{name} \{ ").join("")
    + amendment.version_text()
    + " }".repeat(sections.size)
  Draft { provision, amendment, tree: amend.read_back(source), source }
}

fn Draft.origin(self) -> List<Scope> { first_versions(@tree, @amendment.path.size) }

fn first_versions(parameters: [Parameter], count: Size) -> List<Scope> {
  var scopes: List<Scope> = [Scope { parameter: parameters[0], index: 0 }]
  if count > 1 and parameters[0].versions[0].body is :section(_, members) {
    scopes.append(first_versions(members, count - 1))
  }

  scopes
}

// The sections and tables that it writes, by their paths.
fn Draft.kinds(self) -> Set<(Text, Kind)> {
  origin = @origin()
  outer = @amendment.path[..origin.size - 1].map(name => "{name}.").join("")
  kinds_in([origin[origin.size - 1].parameter], outer)
}

fn kinds_in(parameters: [Parameter], prefix: Str = "") -> Set<(Text, Kind)> {
  var found = Set<(Text, Kind)>()
  walk.each_section(parameters, prefix, (path, kind, _, _) => found.add((Text(path), kind)))
  found
}

fn plan(source: Str, parameters: [Parameter], given: Act) -> Plan {
  var reasons = List.filled(given.provisions.size, List<Text>()), drafts = List<Draft>()
  for index, provision in given.provisions {
    drafts.push(Draft(index, provision.amendment) catch amend.Refusal(e) {
      reasons[index].push(e.reason)
      continue
    })
  }

  for _, rivals in drafts.group_by(draft => (draft.amendment.path, draft.amendment.dates.rank())) {
    if rivals.size == 1 { continue }
    for draft in rivals {
      reasons[draft.provision].push(
        clashes.tie(draft.amendment.path[draft.amendment.path.size - 1])
      )
    }
  }

  var kinds = kinds_in(parameters)
  for draft in drafts { kinds.add_all(draft.kinds()) }
  tables = Set.of(kinds.keys().filter(((_, kind)) => kind is :bands).map(((path, _)) => path))
  drafts.retain(draft => {
    (path, _) = draft.kinds()
        .keys()
        .first_where(((path, _)) => tables.has(path) and kinds.has((path, :plain)))
      else return true
    reasons[draft.provision].push(clashes.table_as_section(path))
    false
  })

  planned = place(source, parameters, given.enacted, drafts, tables)
  for obstacle, reason in planned.outcome.obstacles {
    reasons[obstacle.provision].push_unique(reason)
  }

  var faults = List<Fault>()
  for index, provision in given.provisions {
    for reason in reasons[index] {
      faults.push(Fault { line: provision.line, path: provision.amendment.path, reason })
    }
  }

  if not faults.is_empty() { fail Unplaced { faults } }
  planned
}

fn place(
  source: Str,
  parameters: [Parameter],
  enacted: Day,
  drafts: [Draft],
  tables: Set<Text>,
) -> Plan {
  origins = drafts.map(draft => draft.origin())
  var provisions = List<Pending>(), sections = Set<List<Text>>()
  for index, draft in drafts {
    role: Role = :provision(draft.amendment.may_add_names)
    provisions.push(Pending {
      source: draft.source,
      origin: origins[index],
      role,
      provision: draft.provision,
    })

    if provisions[index].version().body is not :value(_) { sections.add(draft.amendment.path) }
  }

  in_file = walk.origins(parameters, [], enacted)
  var law = List<Pending>()
  for origin in in_file { law.push(Pending { source, origin, role: :in_place }) }

  // These are sorted so that the Act's order can't decide which of two copies is taken over.
  sorted = drafts.sorted_by(draft => (draft.amendment.path, draft.amendment.dates.rank()))
  in_values = sorted.map(draft => walk.origins(draft.tree, draft.amendment.path, enacted))
  for index, draft in sorted {
    role: Role = :in_value(draft.provision, draft.amendment.path.size)
    for origin in in_values[index] { law.push(Pending { source: draft.source, origin, role }) }
  }

  // Later law stays where it is, unless its placement leads into a section that the Act writes.
  law.retain(each => is_below_any(each.address().path, sections))
  placer = Placer { source, parameters, tables, coming: dates_by_path(drafts) }
  trial = placer.plan(provisions, law)

  // Only now is it known which sections are taken over, and so what just goes along inside them.
  separate = law.filter(
    each => not later.is_part_of_its_section(each.origin, outer => trial.outcome.reached.has(outer))
  )
  if separate.size == law.size { trial } else { placer.plan(provisions, separate) }
}

fn is_below_any(path: [Text], sections: Set<List<Text>>) -> Bool {
  any size in 1..path.size { sections.has(path[..size]) }
}

fn dates_by_path(drafts: [Draft]) -> Map<List<Text>, List<Dates>> {
  var found = Map<List<Text>, List<Dates>>()
  for origin in drafts.flat_map(draft => walk.origins(draft.tree, [], dates.first_day)) {
    address = address_of(origin)
    found.get_or_insert(address.path, []).push(address.dates)
  }

  found
}

// `coming` has the dates of all that the Act writes.
type Placer {
  source: Str,
  parameters: [Parameter],
  tables: Set<Text>,
  coming: Map<List<Text>, List<Dates>>,
}

fn Placer.plan(self, provisions: [Pending], law: [Pending]) -> Plan {
  var pending = provisions + later.in_turn(copy law)
  for edit each in pending {
    each.days = placement.days_to_place(@parameters, each.address(), @coming)
  }

  planner.plan(@source, @parameters, pending, @tables)
}
