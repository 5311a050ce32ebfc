// Decides what some amendments do to one name in one version of a section: which versions it gains,
// which amendments go on down into each version, and which are refused. It writes no text.
import ./clashes
import ./dates { Day }
import ./later
import ./pending { Outcome, Pending }
import ./placement { Section }
import ./tree { Parameter, Version }

pub type Member {
  // It has the `old_count` versions that it had, and then those that are being added.
  pub readonly parameter: Parameter,
  old_count: Size,
  depth: Size,  // The number of sections around it.
  // The cause of each added version: the amendment itself, or else one that needs a bare section.
  causes: List<Pending> = [],
  // The position of a version with no dates that's added to hold what goes inside it.
  pub readonly bare_section: Size? = none,
  // The provision that adds the name, which decides its place among the new ones.
  pub readonly turn: Size? = none,
  // The amendments that go inside each version, by its position.
  pub readonly shares: Map<Size, List<Pending>> = Map(),
}

// Each of `amendments` is to the section's member `name`, or to something inside it. `tables` has
// the paths that can't be given a bare section.
pub fn settle(
  section: Section,
  name: Str,
  amendments: [Pending],
  tables: Set<Text>,
  edit outcome: Outcome,
) -> Member {
  from amendments

  found = section.members.first_where(each => each.name == name)
    else Parameter { name, versions: [] }
  var member = Member {
    old_count: found.versions.size,
    parameter: found,
    depth: section.scopes.size,
  }

  own = amendments.filter(each => each.is_due() and not member.encloses(each))
  deeper = amendments.filter(each => member.encloses(each))
  standing = member.standing(own, deeper)
  member.refuse_mixed_shapes(own, edit outcome)
  member.add_own_versions(own, standing, edit outcome)

  // Only now is it known whether something has nowhere to go.
  if member.may_add_bare_section(standing)
      and deeper.find_where(each => member.needs_bare_section(each)) is some(first) {
    member.add_bare_section(deeper[first], tables, edit outcome)
  }

  for amendment in take deeper { member.pass_down(amendment, edit outcome) }
  member
}

// Returns none for a version that it already had.
pub fn Member.cause_of(self, index: Size) -> read Pending? { @causes.get(index - @old_count) }

fn Member.encloses(self, amendment: Pending) -> Bool { amendment.origin.size > @depth + 1 }

// Whether a name exists for the provisions with its own path, and why.
type Standing =
  | in_file
  // `new` adds it on the way to a longer path before they start, as when an Act brings in a levy
  // and also ends it.
  | added_on_the_way
  | taken_over
  | missing

// `own` are the amendments to the name itself, and `deeper` are those to something inside it.
fn Member.standing(self, own: [Pending], deeper: [Pending]) -> Standing {
  if @old_count > 0 { return :in_file }
  if is_added_on_the_way(own, deeper) { return :added_on_the_way }
  is_taken = own.any(each => each.role is :taken) or deeper.any(each => each.role is :taken)
  if is_taken { :taken_over } else { :missing }
}

fn is_added_on_the_way(own: [Pending], deeper: [Pending]) -> Bool {
  provisions = own.filter(each => each.is_provision())
  if provisions.any(each => each.version().body is :value(_) | :section(:bands, _)) { return false }
  first_day = provisions.map(each => each.version().dates.effective).min() else return false
  deeper.any(each => each.role is :provision(true) and each.version().dates.effective < first_day)
}

// If provisions differ in the first shape that they give a name, none has the better right to it.
fn Member.refuse_mixed_shapes(self, own: [Pending], edit outcome: Outcome) {
  if @parameter.versions.any(version => version.body is not :repealed) { return }
  shaped = own.filter(each => each.is_provision() and each.version().body is not :repealed)
  [first, second, ..] =
    Set.of(shaped.filter_map(each => each.version().body.shape())).keys() else return
  for provision in shaped {
    outcome.refuse(provision, clashes.mixed_shapes(@parameter.name, first, second))
  }
}

fn Member.add_own_versions(
  edit self,
  take own: List<Pending>,
  standing: Standing,
  edit outcome: Outcome,
) {
  for amendment in take own {
    if amendment.role is :taken { outcome.taken.add(amendment.address()) }
    if standing is :missing and not amendment.may_add_names() {
      outcome.refuse(amendment, no_name(amendment.address().path, amendment.days[0]))
      continue
    }

    is_added = @add_version(amendment.version(), amendment, edit outcome)
    if is_added and amendment.is_provision() and @turn is none { @turn = amendment.provision }
  }
}

// A section that a provision adds outright counts as recorded first, like one that's in the file.
fn Member.may_add_bare_section(self, standing: Standing) -> Bool {
  match standing {
    :in_file => false
    :added_on_the_way => true
    :taken_over | :missing => @turn is none
  }
}

fn Member.needs_bare_section(self, amendment: Pending) -> Bool {
  when = amendment.version().dates
  amendment.may_add_names()
    and amendment.days.any(day => placement.amended_version(@parameter.versions, when, day) is none)
}

// Adds the name as --new would, on the way to `cause`.
fn Member.add_bare_section(
  edit self,
  take cause: Pending,
  tables: Set<Text>,
  edit outcome: Outcome,
) {
  path = cause.address().path[..@depth + 1].join(".")
  if tables.has(path) or cause.origin[@depth].version().body is :section(:bands, _) {
    outcome.refuse(cause, clashes.table_as_section(@parameter.name))
    return
  }

  bare = Version { dates: dates.undated, citation: none, body: :section(:plain, []) }
  position = @parameter.versions.size
  if not @add_version(bare, cause, edit outcome) { return }
  @bare_section = position

  // This is what brings the name in, and any other versions only replace it.
  if cause.is_provision() { @turn = cause.provision }
}

// Adds a version for the sake of `cause`. Returns false if it's there already or would clash.
fn Member.add_version(
  edit self,
  version: Version,
  take cause: Pending,
  edit outcome: Outcome,
) -> Bool {
  (name, versions) = (@parameter.name, @parameter.versions[..])
  if versions.find_where(other => other.dates.rank() == version.dates.rank()) is some(tied) {
    // What's inside a later amendment is taken over by itself, but a provision has to go in whole.
    is_there = if cause.is_provision() {
      later.holds(versions[tied], version)
    } else {
      later.is_same_amendment(versions[tied], version)
    }

    if not is_there { @refuse_clash(cause, tied, clashes.tie(name), edit outcome) }
    return false
  }

  if version.body.shape() is some(shape)
      and versions.find_where(other => other.body is not :repealed) is some(other)
      and versions[other].body.shape() is some(other_shape)
      and other_shape != shape {
    @refuse_clash(cause, other, clashes.mixed_shapes(name, other_shape, shape), edit outcome)
    return false
  }

  @parameter.versions.push(version)
  if cause.is_provision() { outcome.written.add(cause.address()) }
  @causes.push(cause)
  true
}

// Where later law clashes with a version that's being added, that version's provision is at fault.
fn Member.refuse_clash(self, amendment: Pending, rival: Size, reason: Str, edit outcome: Outcome) {
  if amendment.role is :taken and @cause_of(rival) is some(cause) {
    outcome.refuse(Pending { ..amendment, provision: cause.provision }, reason)
  } else {
    outcome.refuse(amendment, reason)
  }
}

// Gives an amendment to each version that it's placed in on one of its days.
fn Member.pass_down(edit self, take amendment: Pending, edit outcome: Outcome) {
  (versions, when) = (@parameter.versions[..], amendment.version().dates)
  for host, days in amendment.days.group_by(day => placement.amended_version(versions, when, day)) {
    var share = Pending { ..amendment, days }
    if host is some(index) and @cause_of(index) is some(cause) and @draws_in(cause, amendment) {
      if not amendment.is_due() { outcome.reached.add(amendment.address()) }
      if not amendment.is_in_value_of(cause) {
        share.role = :taken
        share.provision = cause.provision
      }
    }

    if host is some(index) and versions[index].body is :section(_, _) {
      @shares.get_or_insert(index, []).push(share)
    } else if share.is_due() {
      path = share.address().path[..@depth + 1]
      is_unknown = versions.is_empty() and not share.may_add_names()
      outcome.refuse(
        share,
        if is_unknown { no_name(path, days[0]) } else { placement.no_section(path, when, days[0]) },
      )
    }
  }
}

// Whether the version that's added for `cause` has to have an amendment that's placed in it.
fn Member.draws_in(self, cause: Pending, amendment: Pending) -> Bool {
  if cause.is_provision() and (@encloses(cause) or @has_value()) { return false }
  match amendment.role {
    :provision(_) => false
    :taken | :in_place => true
    // A provision counts as recorded after the sections around it.
    :in_value(_, depth) => depth <= @depth + 1
  }
}

// All the versions of a name but its repeals have the same shape.
fn Member.has_value(self) -> Bool {
  @parameter.versions.first_where(version => version.body is not :repealed)?.body is some(:value(_))
}

fn no_name(path: [Text], day: Day) -> Text {
  "nothing is named {path.join(".")} on {dates.day_text(day)}; `new` would add it"
}
