// Copies later amendments into a version of a section that's recorded late. It writes them all in
// one pass, since recording each in turn would read the whole file again every time.
import ./bands { Scope }
import ./dates { AsOf, Dates, Day }
import ./later { Later }
import ./placement { Section }
import ./render
import ./splice { Insertion, Spot }
import ./syntax
import ./tree { Address, Parameter, Version }

// `obstacles` says why each amendment that can't be taken over can't be.
pub data Takeover {
  insertions: List<Insertion> = [],
  taken: Set<Address> = Set(),
  obstacles: Map<Address, Text> = Map(),
}

// `parameters` is read from `source`, which already has the new version `added`.
pub fn plan(source: Str, parameters: [Parameter], added: Address) -> Takeover {
  candidates = later.origins(parameters, added.path, added.dates.enacted)
  if candidates.is_empty() { return Takeover {} }

  root = Section { kind: :plain, members: parameters, span: none, scopes: [] }
  var copier = Copier { source }
  insertions = copier.fill(root, later.find(parameters, added, candidates))
  Takeover { insertions, taken: copier.taken, obstacles: copier.obstacles }
}

type Copier { source: Str, taken: Set<Address> = Set(), obstacles: Map<Address, Text> = Map() }

// What one name gains: new versions, in date order, and insertions into those that it has. `since`
// is the first day and the enactment of the first of its amendments.
type Gain { entries: List<(Dates, Text)>, insertions: List<Insertion>, since: AsOf }

fn Gain.texts(self) -> List<Text> { @entries.map(((_, text)) => text) }

// The insertions that put `amendments` in one version of a section.
fn Copier.fill(edit self, section: Section, amendments: [Later]) -> List<Insertion> {
  gains = @gains(section, amendments)
  old_names = section.members.map(member => member.name)
  new_names = Set.of(gains.keys()).difference(Set.of(old_names)).keys()
  if section.kind is :plain or new_names.is_empty() {
    return @lay_out(section, old_names + new_names, gains)
  }

  // A new band has to fit among the others as they are with all of their amendments.
  span = section.span else panic("the file itself isn't a table")
  amended = read_copy(splice.excerpt(@source, span, @lay_out(section, old_names, gains)))
  :section(_, members) = amended.versions[0].body else panic("a table stays a table")
  var rows = copy members
  for name in new_names {
    band = read_copy(gains[name].texts().join("\n"))
    table = Section { kind: :bands, members: rows, span, scopes: copy section.scopes }
    index = table.place_for_band([band], gains[name].since)
    rows.insert(index, band)
  }

  @lay_out(section, rows.map(row => row.name), gains)
}

fn read_copy(entry: Str) -> Parameter {
  (syntax.parse(entry) catch _ { panic("a copy that would clash is left out") })[0]
}

// `names` has the section's members, with any new ones where they're to go.
fn Copier.lay_out(
  self,
  section: Section,
  names: [Text],
  gains: Map<Text, Gain>,
) -> List<Insertion> {
  var insertions = List<Insertion>(), spots = Map<Spot, List<Text>>(), next: Size = 0
  for name in names {
    is_old = section.members.get(next)?.name == name
    if gains.get(name) is some(gain) {
      insertions.extend(gain.insertions)
      for (when, text) in gain.entries {
        spot = if is_old {
          placement.spot_by_date(section.members[next].versions, when)
        } else {
          section.spot_before(next)
        }

        spots.get_or_insert(spot, []).push(text)
      }
    }

    if is_old { next += 1 }
  }

  insertions + spots.map((spot, entries) => splice.lay_out_all(@source, spot, entries))
}

fn Copier.gains(edit self, section: Section, amendments: [Later]) -> Map<Text, Gain> {
  var gains = Map<Text, Gain>()
  for name, group in amendments.group_by(each => each.origin[section.scopes.size].section.name) {
    if group.all(each => each.is_given) { continue }
    gain = @gain(section, name, group)
    if gain.entries.size + gain.insertions.size > 0 { gains[name] = gain }
  }

  gains
}

// Each of `amendments` is to the section's member `name`, or to something inside it.
fn Copier.gain(edit self, section: Section, name: Str, amendments: [Later]) -> Gain {
  depth = section.scopes.size
  var member = section.members.first_where(each => each.name == name)
    else Parameter { name, versions: [] }
  old_count = member.versions.size
  for amendment in amendments {
    if amendment.origin.size > depth + 1 or amendment.is_given { continue }
    @taken.add(amendment.address())
    @add_version(edit member, amendment.version(), amendment)
  }

  deeper = amendments.filter(each => each.origin.size > depth + 1)
  if old_count == 0 { @add_bare_section(edit member, depth, deeper) }
  shares = @share_out(member, old_count, depth, deeper)

  var entries = List<(Dates, Text)>(), insertions = List<Insertion>()
  for index, version in member.versions {
    var inside = List<Insertion>()
    if version.body is :section(kind, members) and shares.get(index) is some(share) {
      scopes = section.scopes + [Scope { section: member, version: index }]
      inner = Section { kind, members, span: version.span, scopes }
      if index >= old_count and version.dates == dates.undated {
        lines = @gains(inner, share).values().flat_map(gain => gain.texts()).join("\n")
        entries.push((version.dates, render.bare_section(name, lines)))
        continue
      }

      inside = @fill(inner, share)
    }

    if index < old_count {
      insertions.append(inside)
    } else {
      entries.push((version.dates, splice.excerpt(@source, version.span, inside)))
    }
  }

  entries.sort_by(((when, _)) => (when.effective, when.enacted))
  first = amendments[0].version().dates
  Gain { entries, insertions, since: AsOf { day: first.effective, known: first.enacted } }
}

// Adds a version for the sake of `cause`, unless it's there already or would clash with another.
fn Copier.add_version(edit self, edit member: Parameter, version: Version, cause: Later) {
  if member.versions.first_where(other => other.dates.rank() == version.dates.rank())
      is some(tied) {
    if not later.is_same_amendment(tied, version) {
      @block(cause, "{member.name} has two versions with the same start and enactment")
    }
  } else if syntax.shape_of(version.body) is some(shape)
      and member.versions.first_where(other => other.body is not :repealed) is some(other)
      and syntax.shape_of(other.body) is some(other_shape)
      and other_shape != shape {
    @block(cause, "{member.name} can't be both {other_shape} and {shape}")
  } else {
    member.versions.push(version)
  }
}

// Adds a name that the section lacks as --new would, if one of `deeper` has nowhere else to go.
fn Copier.add_bare_section(edit self, edit member: Parameter, depth: Size, deeper: [Later]) {
  cause = deeper.first_where(
    each => not each.is_given
      and each.days.any(
        day => placement.amended_version(member.versions, each.version().dates, day) is none
      )
  ) else return
  if later.version_of(cause.origin[depth]).body is :section(:bands, _) {
    @block(cause, "{member.name} can't be both a band table and a section")
  } else {
    bare = Version { dates: dates.undated, citation: none, body: :section(:plain, []) }
    @add_version(edit member, bare, cause)
  }
}

// The amendments that go in each version of `member`, by its position. One that was given with the
// new version is already in place, so it only goes in those from `old_count` on, which are copies.
fn Copier.share_out(
  edit self,
  member: Parameter,
  old_count: Size,
  depth: Size,
  deeper: [Later],
) -> Map<Size, List<Later>> {
  var shares = Map<Size, List<Later>>()
  for amendment in deeper {
    when = amendment.version().dates
    for host, days in amendment.days.group_by(
      day => placement.amended_version(member.versions, when, day)
    ) {
      is_given = amendment.is_given and not (host is some(index) and index >= old_count)
      if host is some(index) and member.versions[index].body is :section(_, _) {
        shares.get_or_insert(index, []).push(Later { origin: amendment.origin, days, is_given })
      } else if not is_given {
        @block(
          amendment,
          placement.no_section(amendment.address().path[..depth + 1], when, days[0]),
        )
      }
    }
  }

  shares
}

fn Copier.block(edit self, amendment: Later, reason: Str) {
  _ = @obstacles.get_or_insert(amendment.address(), reason)
}
