// Why the days that `along` skips have no changes.
part of changes

proof fn quiet_days_add_nothing(
  parameters: [Parameter],
  start: Day,
  reached: Day,
  end: Day,
  timeline: Timeline,
) {
  require start <= reached <= end
  require every day: Day {
    if reached < day <= end {
      specification.differences(
        Context { day, prefix: "" },
        seen(parameters, timeline.view_on(day - 1)),
        seen(parameters, timeline.view_on(day)),
      ).size == 0
    }
  }

  decreases end - reached
  claim day_by_day(parameters, start, end, timeline)
    == day_by_day(parameters, start, reached, timeline)

  if end == reached { return }
  quiet_days_add_nothing(parameters, start, reached, end - 1, timeline)
}
