// Why the days that `along` skips have no changes, and how `compare` finds a name.
part of changes

// Whether a version applies on just one of `day` and the day before.
pub spec fn turns(when: Dates, day: Day, timeline: Timeline) -> Bool {
  day > dates.first_day
    and when.applies(timeline.view_on(day - 1)) != when.applies(timeline.view_on(day))
}

pub spec fn is_quiet(parameters: [Parameter], day: Day, timeline: Timeline) -> Bool {
  every when: Dates {
    if tree.has_dates(parameters, when) { not turns(when, day, timeline) }
  }
}

proof fn quiet_days_add_nothing(
  parameters: [Parameter],
  start: Day,
  reached: Day,
  end: Day,
  timeline: Timeline,
) {
  require start <= reached <= end
  require every day: Day {
    if reached < day <= end {
      differences(
        Context { day, prefix: "" },
        seen(parameters, timeline.view_on(day - 1)),
        seen(parameters, timeline.view_on(day)),
      ).size == 0
    }
  }

  decreases end - reached
  claim day_by_day(parameters, start, end, timeline)
    == day_by_day(parameters, start, reached, timeline)

  if end == reached { return }
  quiet_days_add_nothing(parameters, start, reached, end - 1, timeline)
}

spec fn is_index(positions: Map<Text, Size>, nodes: [Node]) -> Bool {
  every name: Text {
    match positions.get(name) {
      some(index) => index < nodes.size and named(nodes, name) == nodes[index]
      none => named(nodes, name) is none
    }
  }
}
