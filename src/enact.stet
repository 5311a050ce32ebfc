// Adds all the provisions of an Act to the source of a parameter file, or none of them.
import ./act { Act }
import ./amend { Amended, Amendment }
import ./bands { Scope }
import ./dates { Dates }
import ./later { Pending }
import ./placement
import ./splice
import ./syntax
import ./takeover { Takeover }
import ./tree { Address, Kind, Parameter }

// Each provision that has no place or clashes, in the Act's order.
pub data Unplaced { faults: List<Fault> }

pub data Fault { line: Size, path: List<Text>, reason: Text }

pub fn record(source: Str, given: Act) -> Amended {
  before = syntax.parse(source)
  bands.check(before)

  planned = plan(source, before, given)
  text = splice.apply(source, planned.insertions)
  own = Set.of(given.provisions.map(provision => provision.amendment.address()))
  amended = Amended {
    text,
    before,
    after: amend.read_back(text),
    already_recorded: own.difference(planned.written),
  }

  bands.check(amended.after) catch e { fail amended.refusal_for(e) }
  amended
}

// One provision, written as a file of its own inside bare sections.
type Draft { provision: Size, amendment: read Amendment, source: Text, tree: List<Parameter> }

fn Draft.new(provision: Size, amendment: Amendment) -> Draft {
  sections = amendment.path[..amendment.path.size - 1]
  source = sections.map(name => "{name} \{ ").join("")
    + amendment.version_text()
    + " }".repeat(sections.size)
  Draft { provision, amendment, tree: amend.read_back(source), source }
}

fn Draft.origin(self) -> List<Scope> { first_versions(@tree, @amendment.path.size) }

fn first_versions(parameters: [Parameter], count: Size) -> List<Scope> {
  var scopes: List<Scope> = [Scope { section: parameters[0], version: 0 }]
  if count > 1 and parameters[0].versions[0].body is :section(_, members) {
    scopes.append(first_versions(members, count - 1))
  }

  scopes
}

// The sections and tables that it writes, by their paths.
fn Draft.kinds(self) -> Set<(Text, Kind)> {
  origin = @origin()
  outer = @amendment.path[..origin.size - 1].map(name => "{name}.").join("")
  kinds_in([origin[origin.size - 1].section], outer)
}

fn kinds_in(parameters: [Parameter], prefix: Str = "") -> Set<(Text, Kind)> {
  var found = Set<(Text, Kind)>()
  for parameter in parameters {
    for version in parameter.versions {
      :section(kind, members) = version.body else continue
      found.add((prefix + parameter.name, kind))
      found.add_all(kinds_in(members, "{prefix}{parameter.name}."))
    }
  }

  found
}

fn plan(source: Str, parameters: [Parameter], given: Act) -> Takeover {
  var reasons = List.filled(given.provisions.size, List<Text>()), drafts = List<Draft>()
  for index, provision in given.provisions {
    drafts.push(Draft(index, provision.amendment) catch amend.Refusal(e) {
      reasons[index].push(e.reason)
      continue
    })
  }

  for _, rivals in drafts.group_by(draft => (draft.amendment.path, draft.amendment.dates.rank())) {
    if rivals.size == 1 { continue }
    for draft in rivals {
      reasons[draft.provision].push(
        takeover.tie(draft.amendment.path[draft.amendment.path.size - 1])
      )
    }
  }

  var kinds = kinds_in(parameters)
  for draft in drafts { kinds.add_all(draft.kinds()) }
  tables = Set.of(kinds.keys().filter(((_, kind)) => kind is :bands).map(((path, _)) => path))
  drafts.retain(draft => {
    (path, _) = draft.kinds()
        .keys()
        .first_where(((path, _)) => tables.has(path) and kinds.has((path, :plain)))
      else return true
    reasons[draft.provision].push("{path} can't be both a band table and a section")
    false
  })

  planned = place(source, parameters, drafts, tables)
  for obstacle, reason in planned.obstacles { reasons[obstacle.provision].push_unique(reason) }

  var faults = List<Fault>()
  for index, provision in given.provisions {
    for reason in reasons[index] {
      faults.push(Fault { line: provision.line, path: provision.amendment.path, reason })
    }
  }

  if not faults.is_empty() { fail Unplaced { faults } }
  planned
}

fn place(source: Str, parameters: [Parameter], drafts: [Draft], tables: Set<Text>) -> Takeover {
  var coming = Map<List<Text>, List<Dates>>()
  for origin in drafts.flat_map(draft => later.origins(draft.tree, [], dates.first_day)) {
    address = later.address_of(origin)
    coming.get_or_insert(address.path, []).push(address.dates)
  }

  origins = drafts.map(draft => draft.origin())
  var pending = List<Pending>()
  for index, draft in drafts {
    pending.push(Pending {
      source: draft.source,
      origin: origins[index],
      days: placement.days_to_place(parameters, draft.amendment.address(), coming),
      role: :provision(draft.amendment.may_add_names),
      provision: draft.provision,
    })
  }

  takeover.plan_all(source, parameters, pending, tables)
}
