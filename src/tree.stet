// The parameters with all of their versions, and the choice of the version that's in force.
import ./dates { AsOf, Dates }

pub data Parameter { name: Text, versions: List<Version> }

pub data Version { dates: Dates, citation: Text?, body: Body, span: Span = Span {} }

// Names an amendment, which may be written in several versions of its section.
pub data Address { path: List<Text>, dates: Dates }

pub fn Address.is_inside(self, section: [Text]) -> Bool {
  @path.size > section.size and @path[..section.size] == section
}

// One version of a parameter, among the others. What's inside it only counts while it's in force.
//
// A version's *origin* says where it's written. It's a list of scopes: those of the sections around
// it, from the outermost, and then its own.
pub data Scope { parameter: read Parameter, index: Size }

pub fn Scope.version(self) -> read Version { @parameter.versions[@index] }

pub fn version_of(origin: [Scope]) -> read Version { origin[origin.size - 1].version() }

pub fn address_of(origin: [Scope]) -> Address {
  Address { path: origin.map(scope => scope.parameter.name), dates: version_of(origin).dates }
}

// Where a version is in its source, in bytes: its name, its value or opening bracket, and its end.
pub data Span { start: Size = 0, body: Size = 0, end: Size = 0 }

// A value is the text that its author wrote. It's never converted, so it can't lose a digit.
pub type Body = value(Text) | section(Kind, List<Parameter>) | repealed

pub table Kind | open: Str | close: Str {
  plain        | "\{"      | "}"
  bands        | "["       | "]"
}

// All the versions of a name but its repeals have the same shape.
pub table Shape | words: Str {
  value         | "a value"
  section       | "a section"
  band_table    | "a band table"
}

pub fn Body.shape(self) -> Shape? {
  match self {
    :value(_) => :value
    :section(:plain, _) => :section
    :section(:bands, _) => :band_table
    :repealed => none
  }
}

// Whether a version is written with no dates and no citation.
pub fn is_bare(when: Dates, citation: Text?) -> Bool { when == dates.undated and citation is none }

// The rules of precedence, as README.md gives them.
pub spec fn overrides(winner: Dates, loser: Dates) -> Bool {
  starts_later = winner.effective > loser.effective
  enacted_later = winner.enacted > loser.enacted
  match (winner.through, loser.through) {
    (some(_), none) => true
    (none, some(_)) => false
    (none, none) => starts_later or (winner.effective == loser.effective and enacted_later)
    (some(_), some(_)) => enacted_later or (winner.enacted == loser.enacted and starts_later)
  }
}

pub spec fn is_candidate(dates: Dates, at: AsOf) -> Bool {
  has_expired = dates.through is some(last) and last < at.day
  dates.enacted <= at.known and dates.effective <= at.day and not has_expired
}

// The position of the first candidate that no other overrides.
pub spec fn winner(versions: [Version], at: AsOf) -> Int? {
  claim if result is some(index) { 0 <= index < versions.size }

  last = try versions.last()
  rival = winner(versions[..versions.size - 1], at)
  is_best = if rival is some(index) { overrides(last.dates, versions[index].dates) } else { true }
  if is_candidate(last.dates, at) and is_best { versions.size - 1 } else { rival }
}

// Returns the position of the version that's in force.
pub fn in_force(versions: [Version], at: AsOf) -> Size? {
  // It's enacted, has begun and hasn't expired, and no other such version overrides it.
  claim if result is some(chosen) {
    chosen < versions.size and is_candidate(versions[chosen].dates, at)
  }

  claim every other in versions {
    if is_candidate(other.dates, at) {
      result is some(chosen) and not overrides(other.dates, versions[chosen].dates)
    }
  }

  claim result == winner(versions, at)

  var best: Size? = none
  for index, version in versions {
    invariant best == winner(versions[..index], at)

    if not version.dates.applies(at) { continue }
    if best is some(rival) and version.dates.rank() <= versions[rival].dates.rank() { continue }
    best = index
  }

  best
}

// Returns the position of the version that would be in force, if only some of them counted.
pub fn in_force_among(versions: [Version], at: AsOf, counts: fn(Dates) -> Bool) -> Size? {
  var best: Size? = none
  for index, version in versions {
    if not counts(version.dates) or not version.dates.applies(at) { continue }
    if best is some(rival) and version.dates.rank() <= versions[rival].dates.rank() { continue }
    best = index
  }

  best
}

pub fn are_in_force(scopes: [Scope], at: AsOf) -> Bool {
  scopes.all(scope => in_force(scope.parameter.versions, at) == scope.index)
}

pub spec fn has_dates(parameters: [Parameter], when: Dates) -> Bool {
  any parameter in parameters {
    any version in parameter.versions { version.has_dates(when) }
  }
}

pub spec fn Version.has_dates(self, when: Dates) -> Bool {
  @dates == when or (@body is :section(_, members) and has_dates(members, when))
}

// The dates of every version, at any depth.
pub fn all_dates(parameters: [Parameter]) -> List<Dates> {
  claim every when: Dates {
    if has_dates(parameters, when) { result.has(when) }
  }

  var found = List<Dates>()
  for parameter in parameters { parameter.add_dates_to(edit found) }

  found
}

pub fn Parameter.add_dates_to(self, edit found: List<Dates>) {
  claim every when: Dates {
    if (old found).has(when) or any version in @versions { version.has_dates(when) } {
      found.has(when)
    }
  }

  for version in @versions {
    found.push(version.dates)
    :section(_, members) = version.body else continue
    for member in members { member.add_dates_to(edit found) }
  }
}
