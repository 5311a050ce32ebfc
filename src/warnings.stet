// Points out where a valid amendment may not do what its author expects.
import ./dates { AsOf, Dates }
import ./tree { Parameter, Version }

pub table Warning | message: Str {
  overridden      | "another version overrides this one on its first day"
  hides_later     | "this replaces the whole section, with amendments in it that start or were enacted later"
}

// `parameters` already has the amendment, which is at `path` and has the dates `added`.
pub fn find(parameters: [Parameter], path: [Text], added: Dates) -> Warning? {
  at = AsOf { day: added.effective, known: dates.last_day }
  found = parameters.first_where(parameter => parameter.name == path[0]) else return :overridden
  winner = found.versions[tree.in_force(found.versions, at) else return :overridden]
  if path.size > 1 {
    :section(_, members) = winner.body else return :overridden
    return find(members, path[1..], added)
  }

  if winner.dates != added { return :overridden }
  others = found.versions.filter(version => version.dates != added)
  replaced = others[try tree.in_force(others, at)]
  if has_later_amendment(replaced, added) { :hides_later } else { none }
}

fn has_later_amendment(replaced: Version, added: Dates) -> Bool {
  :section(_, members) = replaced.body else return false
  tree.all_dates(members).any(inner => {
    overlaps = added.covers(inner.effective) or inner.covers(added.effective)
    overlaps and (inner.effective > added.effective or inner.enacted > added.enacted)
  })
}
