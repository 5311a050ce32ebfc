// Finds the days on which the new versions of one path are in force in place of others.
import ./dates { AsOf, Dates, Day }
import ./effect
import ./tree { Parameter, Scope, Span, Version }
import ./walk

// From `first` through `last`, as known on one day, the new version `own` is in force among
// `versions`. Without it, the one at `other` would be, and without any of the new versions, the one
// at `beneath`.
pub data Spell {
  first: Day,
  last: Day,
  known: Day,
  versions: [Version],
  own: Dates,
  other: Size,
  beneath: Size?,
}

// Whether a version with these dates applies on one of its days.
pub fn Spell.meets(self, when: Dates) -> Bool {
  day = max(@first, when.effective)
  day <= @last and when.applies(AsOf { day, known: @known })
}

// Whether a version would be in force, but for the new versions that override it.
fn Spell.hides(self, scope: Scope) -> Bool {
  when = scope.version().dates
  scope.parameter.versions[0].span == @versions[0].span
    and when != @own
    and when.applies(AsOf { day: @first, known: @known })
    and not (@beneath is some(index) and when.rank() < @versions[index].dates.rank())
}

// Of the versions that it hides, it only replaces these two. Any new ones between them are replaced
// by the next one up.
pub fn Spell.replaces(self, hidden: Scope) -> Bool {
  hidden.index == @other or hidden.index == @beneath
}

// The spells of the versions `added`, in order. `over` finds them by the version that's beneath.
pub type Spells { added: Set<Dates>, all: List<Spell> = [], over: Map<Span, List<Size>> = Map() }

pub fn Spells.empty() -> Spells { Spells { added: Set() } }

// `added` are enacted together, and are looked at as known then and with all that's in the file.
pub fn find(parameters: [Parameter], path: [Text], added: Set<Dates>) -> Spells {
  from parameters

  var days =
    dates.undated.representative_days(effect.section_dates(parameters, path + ["any_member"]))
  days.dedup()

  var found = Spells { added }
  periods = added.keys()
  for index, day in days {
    enacted = periods.first_where(when => when.covers(day))?.enacted else continue
    last: Day = if days.get(index + 1) is some(next) { next - 1 } else { dates.last_day }
    for known in [enacted, dates.last_day] {
      at = AsOf { day, known }
      versions = walk.versions_in_view(parameters, path, at)
      own = versions[tree.in_force(versions, at) else continue].dates
      if not added.has(own) { continue }
      other = tree.in_force_among(versions, at, when => when != own) else continue
      beneath: Size? = if added.has(versions[other].dates) {
        tree.in_force_among(versions, at, when => not added.has(when))
      } else {
        other
      }

      if beneath is some(old_one) {
        found.over.get_or_insert(versions[old_one].span, []).push(found.all.size)
      }

      found.all.push(Spell { first: day, last, known, versions, own, other, beneath })
    }
  }

  found
}

pub fn Spells.is_empty(self) -> Bool { @all.is_empty() }

// Those that hide one version of the path, in order.
pub fn Spells.hiding(self, scope: Scope) -> List<Spell> {
  if @added.has(scope.version().dates) { return @all.filter(spell => spell.hides(scope)) }

  // An old version is only hidden where it's the one beneath, so a long history needs no search.
  positions = @over.get(scope.version().span) else return []
  positions.map(position => @all[position])
}
