// Why looking ahead misses no day, and only depends on what was known.
part of lookup

spec fn has_value(parameters: [Parameter], path: [Text], at: AsOf) -> Bool {
  written_at(seen(parameters, at), path) is not none
}

// Whether a version would give a value to the path `inner` below it, if it were in force.
spec fn gives_value(version: tree.Version, inner: [Text], at: AsOf) -> Bool {
  match version.body {
    :value(_) => inner.size == 0
    :section(_, members) => has_value(members, inner, at)
    :repealed => false
  }
}

spec fn is_quiet(parameters: [Parameter], day: Day, timeline: Timeline) -> Bool {
  every when: Dates {
    if tree.has_dates(parameters, when) { not timelines.turns(when, day, timeline) }
  }
}

// A value can only appear on one of `days`, since the view is the day before's on any other.
proof fn none_appears_unseen(
  parameters: [Parameter],
  path: [Text],
  at: AsOf,
  days: [Day],
  end: Day,
) {
  require at.day <= end, not has_value(parameters, path, at)
  require every day: Day {
    if at.day < day <= end {
      if days.has(day) {
        not has_value(parameters, path, AsOf { day, known: at.known })
      } else {
        is_quiet(parameters, day, :in_force(at.known))
      }
    }
  }

  decreases end - at.day
  claim not has_value(parameters, path, AsOf { day: end, known: at.known })

  if end == at.day or days.has(end) { return }
  none_appears_unseen(parameters, path, at, days, end - 1)
  view.same_view(
    parameters,
    AsOf { day: end - 1, known: at.known },
    AsOf { day: end, known: at.known },
  )
}

proof fn same_find(a: [Parameter], b: [Parameter], path: [Text], at: AsOf) {
  require every day: Day {
    seen(a, AsOf { day, known: at.known }) == seen(b, AsOf { day, known: at.known })
  }

  require paths.is_known(a, path, at.known) == paths.is_known(b, path, at.known)
  claim if find(a, path, at) returns first and find(b, path, at) returns second { first == second }
}
