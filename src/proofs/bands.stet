// Why a table that passes in the representative views passes in all of them.
part of bands

spec fn is_open(scopes: [Scope], at: AsOf) -> Bool {
  every scope in scopes { tree.winner(scope.parameter.versions, at) == scope.index }
}

spec fn is_sound(version: Version, at: AsOf) -> Bool {
  :section(kind, members) = version.body else return true
  (kind is :plain or rises(view.seen(members, at))) and all_tables_rise(view.seen(members, at))
}

spec fn winner_is_sound(parameter: Parameter, at: AsOf) -> Bool {
  index = tree.winner(parameter.versions, at) else return true
  is_sound(parameter.versions[index], at)
}

proof fn one_view_stands_in(
  members: [Parameter],
  scopes: [Scope],
  history: [Dates],
  rivals: [Dates],
  a: AsOf,
  b: AsOf,
) {
  require covers_table(history, rivals, members, scopes), dates.stands_for(history, rivals, b, a)
  require is_open(scopes, a)
  claim is_open(scopes, b)
  claim view.seen(members, a) == view.seen(members, b)

  view.same_view(members, a, b)
  prove every scope in scopes { tree.winner(scope.parameter.versions, b) == scope.index } by {
    still_wins(scope.parameter.versions, scope.index, a, b)
  }
}

// A version that wins still does so with fewer rivals.
proof fn still_wins(versions: [Version], index: Size, a: AsOf, b: AsOf) {
  require tree.winner(versions, a) == index, versions[index].dates.applies(b)
  require every version in versions {
    if version.dates.applies(b) { version.dates.applies(a) }
  }

  claim tree.winner(versions, b) == index

  winner_is_first_best(versions, a)
  winner_is_first_best(versions, b)
}

proof fn winner_is_first_best(versions: [Version], at: AsOf) {
  claim if tree.winner(versions, at) is some(won) { versions[won].dates.applies(at) }
  claim every index in 0..versions.size {
    if versions[index].dates.applies(at) {
      tree.winner(versions, at) is some(won)
        and not tree.overrides(versions[index].dates, versions[won].dates)
        and (won <= index or tree.overrides(versions[won].dates, versions[index].dates))
    }
  }

  if versions.size > 0 { winner_is_first_best(versions[..versions.size - 1], at) }
}

// Whether these have the dates of all that's in the table, and of the sections around it.
spec fn covers_table(
  history: [Dates],
  rivals: [Dates],
  members: [Parameter],
  scopes: [Scope],
) -> Bool {
  (every when: Dates {
    if tree.has_dates(members, when) { history.has(when) }
  })
    and every scope in scopes {
      scope.index < scope.parameter.versions.size
        and history.has(scope.parameter.versions[scope.index].dates)
        and every version in scope.parameter.versions { rivals.has(version.dates) }
    }
}
