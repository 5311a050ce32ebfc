// The rules for which version of a section an amendment goes in, and where.
import ./dates { AsOf, Dates, Day, day_text }
import ./effect
import ./fitting
import ./splice { Spot }
import ./tree { Address, Kind, Parameter, Scope, Span, Version }

// One version of a section, with the versions that lead to it. The file itself has no span.
pub data Section { kind: Kind, members: [Parameter], span: Span?, scopes: List<Scope> }

pub fn whole_file(parameters: [Parameter]) -> Section {
  Section { kind: :plain, members: parameters, span: none, scopes: [] }
}

// One version of a member, if that's a section too.
pub fn Section.enter(self, scope: Scope) -> Section? {
  version = scope.version()
  :section(kind, members) = version.body else return none
  Section { kind, members, span: version.span, scopes: @scopes + [scope] }
}

// A permanent amendment belongs to the section in force on its first day. A temporary one has to
// last for its whole period, during which the section may be replaced. `coming` has the dates of
// sections that aren't in the tree yet, by their paths.
pub fn days_to_place(
  parameters: [Parameter],
  added: Address,
  coming: Map<List<Text>, List<Dates>> = Map(),
) -> List<Day> {
  if not added.dates.is_temporary() { return [added.dates.effective] }
  var history = effect.section_dates(parameters, added.path)
  for size in 1..added.path.size {
    if coming.get(added.path[..size]) is some(more) { history.extend(more) }
  }

  added.dates.representative_days(history)
}

// The version of a section that the lawmakers knew of for `day`. A permanent amendment goes beneath
// any temporary version, so that it doesn't expire with it.
pub fn amended_version(versions: [Version], added: Dates, day: Day) -> Size? {
  at = AsOf { day, known: added.enacted }
  tree.in_force_among(versions, at, when => added.is_temporary() or not when.is_temporary())
}

// Why an amendment is refused, if it has no version of the section at `path` to go in.
pub fn no_section(path: [Text], added: Dates, day: Day) -> Text {
  wanted = if added.is_temporary() { "section" } else { "permanent section" }
  "{path.join(".")} isn't a {wanted} on {day_text(day)}, as known on {day_text(added.enacted)}"
}

// Versions are kept in order of their first days, and then of their enactment.
pub fn spot_by_date(versions: [Version], added: Dates) -> Spot {
  earlier = versions.last_where(
    version => (version.dates.effective, version.dates.enacted) <= (added.effective, added.enacted)
  )
  if earlier is some(version) { :after(version.span) } else { :before(versions[0].span) }
}

// A new band goes in the order of thresholds, and anything else goes last.
pub fn Section.spot_for_new(self, added: Parameter, at: AsOf) -> Spot {
  if @kind is :plain { return @spot_before(@members.size) }
  @spot_before(fitting.place_one(@members, added, at, @scopes))
}

// The spot before the member at `index`, or else after them all.
pub fn Section.spot_before(self, index: Size) -> Spot {
  if @members.get(index) is some(next) { return :before(next.versions[0].span) }
  last = @members.last()
    else return if @span is some(span) { :empty_section(span) } else { :empty_file }
  :after(last.versions[last.versions.size - 1].span)
}
