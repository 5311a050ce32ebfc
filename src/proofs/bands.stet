// Why a table that passes in the representative views passes in all of them.
part of bands

spec fn is_open(scopes: [Scope], at: AsOf) -> Bool {
  every scope in scopes { tree.winner(scope.section.versions, at) == scope.version }
}

spec fn is_sound(version: Version, at: AsOf) -> Bool {
  :section(kind, members) = version.body else return true
  (kind is :plain or rises(view.seen(members, at))) and all_tables_rise(view.seen(members, at))
}

spec fn winner_is_sound(parameter: Parameter, at: AsOf) -> Bool {
  index = tree.winner(parameter.versions, at) else return true
  is_sound(parameter.versions[index], at)
}

proof fn one_view_stands_in(
  members: [Parameter],
  scopes: [Scope],
  history: [Dates],
  a: AsOf,
  b: AsOf,
) {
  require covers_table(history, members, scopes), dates.alike(history, a, b)
  claim is_open(scopes, a) == is_open(scopes, b)
  claim view.seen(members, a) == view.seen(members, b)

  view.same_view(members, a, b)
  prove every scope in scopes {
    tree.winner(scope.section.versions, a) == tree.winner(scope.section.versions, b)
  }
}

// Whether `history` has the dates of all that's in the table, and of the sections around it.
spec fn covers_table(history: [Dates], members: [Parameter], scopes: [Scope]) -> Bool {
  (every when: Dates {
    if tree.has_dates(members, when) { history.has(when) }
  })
    and every scope in scopes {
      every version in scope.section.versions { history.has(version.dates) }
    }
}
