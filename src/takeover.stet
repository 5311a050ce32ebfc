// Writes an Act's provisions, and copies later amendments into a version of a section that's
// recorded late. It writes them all in one pass, since recording each in turn would read the whole
// file again every time.
import ./clashes
import ./dates { AsOf, Dates, Day }
import ./fitting
import ./later { Pending }
import ./placement { Section }
import ./render
import ./splice { Insertion, Spot }
import ./syntax
import ./tree { Address, Parameter, Scope, Version }
import ./walk

// An amendment that can't be written, with the provision that answers for it.
pub data Obstacle { provision: Size, amendment: Address }

// `obstacles` gives the reason for each.
pub data Takeover {
  insertions: List<Insertion> = [],
  taken: Set<Address> = Set(),
  // The later law that goes in an Act's sections, or is there already.
  reached: Set<Address> = Set(),
  written: Set<Address> = Set(),  // The provisions that aren't already wherever they go.
  obstacles: Map<Obstacle, Text> = Map(),
}

// `parameters` is read from `source`, which already has the new version `added`.
pub fn plan(source: Str, parameters: [Parameter], added: Address) -> Takeover {
  candidates = walk.origins(parameters, added.path, added.dates.enacted)
  if candidates.is_empty() { return Takeover {} }

  plan_all(source, parameters, later.find(source, parameters, added, candidates))
}

// Any provisions come first among `amendments`, in the Act's order. `tables` has the path of each
// table in the file or in the Act.
pub fn plan_all(
  source: Str,
  parameters: [Parameter],
  amendments: [Pending],
  tables: Set<Text> = Set(),
) -> Takeover {
  root = Section { kind: :plain, members: parameters, span: none, scopes: [] }
  var copier = Copier { tables }
  insertions = copier.fill(source, root, amendments)
  Takeover {
    insertions,
    taken: copier.taken,
    reached: copier.reached,
    written: copier.written,
    obstacles: copier.obstacles,
  }
}

type Copier {
  tables: Set<Text>,
  taken: Set<Address> = Set(),
  reached: Set<Address> = Set(),
  written: Set<Address> = Set(),
  obstacles: Map<Obstacle, Text> = Map(),
}

// What one name gains: new versions, in date order, and insertions into those that it has. `since`
// is the first day and the enactment of the first of its amendments, and `turn` is the first
// provision that gives it a version.
type Gain { entries: List<(Dates, Text)>, insertions: List<Insertion>, since: AsOf, turn: Size? }

fn Gain.texts(self) -> List<Text> { @entries.map(((_, text)) => text) }

// The insertions that put `amendments` in one version of a section, which is written in `source`.
fn Copier.fill(edit self, source: Str, section: Section, amendments: [Pending]) -> List<Insertion> {
  gains = @gains(source, section, amendments)
  old_names = section.members.map(member => member.name)
  new_names = Set.of(gains.keys()).difference(Set.of(old_names)).keys()
  if section.kind is :plain or new_names.is_empty() {
    return lay_out(source, section, old_names + new_names, gains)
  }

  // A new band has to fit among the others as they are with all of their amendments.
  span = section.span else panic("the file itself isn't a table")
  amended = read_copy(splice.excerpt(source, span, lay_out(source, section, old_names, gains)))
  :section(_, members) = amended.versions[0].body else panic("a table stays a table")
  added = new_names.map(name => read_copy(gains[name].texts().join("\n")))
  names = fitting.order(members + added, new_names.map(name => gains[name].since), section.scopes)
  lay_out(source, section, names, gains)
}

fn read_copy(entry: Str) -> Parameter {
  (syntax.parse(entry) catch _ { panic("a copy that would clash is left out") })[0]
}

// `names` has the section's members, with any new ones where they're to go.
fn lay_out(
  source: Str,
  section: Section,
  names: [Text],
  gains: Map<Text, Gain>,
) -> List<Insertion> {
  var insertions = List<Insertion>(), spots = Map<Spot, List<Text>>(), next: Size = 0
  for name in names {
    is_old = section.members.get(next)?.name == name
    if gains.get(name) is some(gain) {
      insertions.extend(gain.insertions)
      for (when, text) in gain.entries {
        spot = if is_old {
          placement.spot_by_date(section.members[next].versions, when)
        } else {
          section.spot_before(next)
        }

        spots.get_or_insert(spot, []).push(text)
      }
    }

    if is_old { next += 1 }
  }

  insertions + spots.map((spot, entries) => splice.lay_out_all(source, spot, entries))
}

fn Copier.gains(
  edit self,
  source: Str,
  section: Section,
  amendments: [Pending],
) -> Map<Text, Gain> {
  var gains = List<(Text, Gain)>()
  for name, group in amendments.group_by(each => each.origin[section.scopes.size].parameter.name) {
    if not group.any(each => each.is_due()) { continue }
    gain = @gain(source, section, name, group)
    if gain.entries.size + gain.insertions.size > 0 { gains.push((name, gain)) }
  }

  Map.of_pairs(gains.sorted_by(((_, gain)) => (gain.turn is none, gain.turn else 0)))
}

// One name in a section, with the versions that it had and then those that are being added. Each of
// those has a cause, which is the amendment itself, or else one that needs a bare section.
type Member { parameter: Parameter, depth: Size, old_count: Size, causes: List<Pending> = [] }

fn Member.cause_of(self, index: Size) -> read Pending? { @causes.get(index - @old_count) }

// A bare section is added last, but it's what brings the name in.
fn Member.first_provision(self) -> Size? {
  @causes.filter(cause => cause.is_provision()).min_by(cause => not @encloses(cause))?.provision
}

// All the versions of a name but its repeals have the same shape.
fn Member.has_value(self) -> Bool {
  @parameter.versions.first_where(version => version.body is not :repealed)?.body is some(:value(_))
}

fn Member.encloses(self, amendment: Pending) -> Bool { amendment.origin.size > @depth + 1 }

// Whether the version that's added for `cause` has to have an amendment that's placed in it.
fn Member.draws_in(self, cause: Pending, amendment: Pending) -> Bool {
  if cause.is_provision() and (@encloses(cause) or @has_value()) { return false }
  match amendment.role {
    :provision(_) => false
    :taken | :in_place => true
    // A provision counts as recorded after the sections around it.
    :in_value(_, depth) => depth <= @depth + 1
  }
}

// Each of `amendments` is to the section's member `name`, or to something inside it.
fn Copier.gain(edit self, source: Str, section: Section, name: Str, amendments: [Pending]) -> Gain {
  found = section.members.first_where(each => each.name == name)
    else Parameter { name, versions: [] }
  var member = Member {
    parameter: found,
    depth: section.scopes.size,
    old_count: found.versions.size,
  }

  own = amendments.filter(each => each.is_due() and not member.encloses(each))
  deeper = amendments.filter(each => member.encloses(each))
  is_added_first = member.old_count == 0 and is_added_on_the_way(deeper, own)
  if found.versions.all(version => version.body is :repealed) { @block_mixed_shapes(name, own) }
  is_named = member.old_count > 0 or is_added_first or amendments.any(each => each.role is :taken)
  for amendment in own {
    if amendment.role is :taken { @taken.add(amendment.address()) }
    if is_named or amendment.may_add_names() {
      @add_version(edit member, amendment.version(), amendment)
    } else {
      @block(amendment, no_name(amendment.address().path, amendment.days[0]))
    }
  }

  if is_added_first or (member.old_count == 0 and member.first_provision() is none) {
    @add_bare_section(edit member, deeper)
  }

  shares = @share_out(member, deeper)

  var entries = List<(Dates, Text)>(), insertions = List<Insertion>()
  for index, version in member.parameter.versions {
    cause = member.cause_of(index)
    written_in = cause?.source else source
    var inside = List<Insertion>()
    if version.body is :section(kind, members) and shares.get(index) is some(share) {
      scopes = section.scopes + [Scope { parameter: member.parameter, index }]
      inner = Section { kind, members, span: version.span, scopes }
      if cause is some(amendment) and member.encloses(amendment) {
        lines = @gains(written_in, inner, share).values().flat_map(gain => gain.texts()).join("\n")
        entries.push((version.dates, render.bare_section(name, lines)))
        continue
      }

      inside = @fill(written_in, inner, share)
    }

    if cause is none {
      insertions.append(inside)
    } else {
      entries.push((version.dates, splice.excerpt(written_in, version.span, inside)))
    }
  }

  entries.sort_by(((when, _)) => (when.effective, when.enacted))
  first = amendments[0].version().dates
  Gain {
    entries,
    insertions,
    since: AsOf { day: first.effective, known: first.enacted },
    turn: member.first_provision(),
  }
}

// Whether `new` adds a section on the way to one of `deeper`, before the first day on which a
// provision among `own` repeals or replaces it.
fn is_added_on_the_way(deeper: [Pending], own: [Pending]) -> Bool {
  provisions = own.filter(each => each.is_provision())
  if provisions.any(each => each.version().body is :value(_) | :section(:bands, _)) { return false }
  first_day = provisions.map(each => each.version().dates.effective).min() else return false
  deeper.any(each => each.role is :provision(true) and each.version().dates.effective < first_day)
}

// If provisions differ in the shape that they give a name, none of them has the better right to it.
fn Copier.block_mixed_shapes(edit self, name: Str, amendments: [Pending]) {
  shaped = amendments.filter(each => each.is_provision() and each.version().body is not :repealed)
  [first, second, ..] =
    Set.of(shaped.filter_map(each => each.version().body.shape())).keys() else return
  for provision in shaped { @block(provision, clashes.mixed_shapes(name, first, second)) }
}

// Adds a version for the sake of `cause`, unless it's there already or would clash with another.
fn Copier.add_version(edit self, edit member: Member, version: Version, cause: Pending) {
  from cause

  (name, versions) = (member.parameter.name, member.parameter.versions[..])
  if versions.find_where(other => other.dates.rank() == version.dates.rank()) is some(tied) {
    // What's inside a later amendment is taken over by itself, but a provision has to go in whole.
    is_there = if cause.is_provision() {
      later.holds(versions[tied], version)
    } else {
      later.is_same_amendment(versions[tied], version)
    }

    if not is_there { @clash(cause, member.cause_of(tied), clashes.tie(name)) }
  } else if version.body.shape() is some(shape)
      and versions.find_where(other => other.body is not :repealed) is some(other)
      and versions[other].body.shape() is some(other_shape)
      and other_shape != shape {
    @clash(cause, member.cause_of(other), clashes.mixed_shapes(name, other_shape, shape))
  } else {
    member.parameter.versions.push(version)
    member.causes.push(copy cause)
    if cause.is_provision() { @written.add(cause.address()) }
  }
}

// Where later law clashes with a version that's being added, that version's provision is at fault.
fn Copier.clash(edit self, amendment: Pending, rival: read Pending?, reason: Str) {
  if amendment.role is :taken and rival is some(cause) {
    @block(Pending { ..amendment, provision: cause.provision }, reason)
  } else {
    @block(amendment, reason)
  }
}

// Adds a name that the section lacks as --new would, if one of `deeper` has nowhere else to go.
fn Copier.add_bare_section(edit self, edit member: Member, deeper: [Pending]) {
  from deeper

  cause = deeper.first_where(
    each => each.may_add_names()
      and each.days.any(
        day => placement.amended_version(member.parameter.versions, each.version().dates, day)
          is none
      )
  ) else return
  path = cause.address().path[..member.depth + 1].join(".")
  if @tables.has(path) or cause.origin[member.depth].version().body is :section(:bands, _) {
    @block(cause, clashes.table_as_section(member.parameter.name))
  } else {
    bare = Version { dates: dates.undated, citation: none, body: :section(:plain, []) }
    @add_version(edit member, bare, cause)
  }
}

// The amendments that go in each version of `member`, by its position.
fn Copier.share_out(edit self, member: Member, deeper: [Pending]) -> Map<Size, List<Pending>> {
  var shares = Map<Size, List<Pending>>()
  versions = member.parameter.versions[..]
  for amendment in deeper {
    when = amendment.version().dates
    for host, days in amendment.days.group_by(
      day => placement.amended_version(versions, when, day)
    ) {
      var share = Pending { ..amendment, days }
      if host is some(index)
          and member.cause_of(index) is some(cause)
          and member.draws_in(cause, amendment) {
        if not amendment.is_due() { @reached.add(amendment.address()) }
        if not amendment.is_in_value_of(cause) {
          share.role = :taken
          share.provision = cause.provision
        }
      }

      if host is some(index) and versions[index].body is :section(_, _) {
        shares.get_or_insert(index, []).push(share)
      } else if share.is_due() {
        path = share.address().path[..member.depth + 1]
        is_unknown = versions.is_empty() and not share.may_add_names()
        @block(
          share,
          if is_unknown {
            no_name(path, days[0])
          } else {
            placement.no_section(path, when, days[0])
          },
        )
      }
    }
  }

  shares
}

fn no_name(path: [Text], day: Day) -> Text {
  "nothing is named {path.join(".")} on {dates.day_text(day)}; `new` would add it"
}

fn Copier.block(edit self, amendment: Pending, reason: Str) {
  address = amendment.address()
  subject = if amendment.is_provision() {
    ""
  } else {
    "{render.address(address)} can't be taken over: "
  }

  _ = @obstacles.get_or_insert(
    Obstacle { provision: amendment.provision, amendment: address },
    subject + reason,
  )
}
