// Why following each parameter by itself gives the lines that comparing whole views would.
part of diary

spec fn are_distinct(members: [Parameter]) -> Bool {
  every later in 0..members.size {
    every earlier in 0..later { members[earlier].name != members[later].name }
  }
}

// What one member adds to one side of a day's page.
spec fn lines_of(
  member: Parameter,
  prefix: Text,
  timeline: Timeline,
  day: Day,
  side: Side,
) -> [Change] {
  if day == dates.first_day { return [] }
  before = seen_parameter(member, timeline.view_on(day - 1))
  match (before, seen_parameter(member, timeline.view_on(day))) {
    (_, some(node)) if side is :staying =>
      specification.altered(Context { day, prefix }, before, node)
    (some(node), none) if side is :gone => specification.dropped(Context { day, prefix }, node)
    else => []
  }
}

spec fn lines_of_all(
  members: [Parameter],
  prefix: Text,
  timeline: Timeline,
  day: Day,
  side: Side,
) -> [Change] {
  last = members.last() else return []
  lines_of_all(members[..members.size - 1], prefix, timeline, day, side)
    + lines_of(last, prefix, timeline, day, side)
}

// Whether `pages` is `had` with the lines of `member` for each day of the window.
spec fn has_gained(
  had: Map<Day, Page>,
  pages: Map<Day, Page>,
  member: Parameter,
  prefix: Text,
  window: Window,
) -> Bool {
  (every day, _ in pages { had.has(day) or window.has(day) }) and every day: Day {
    every side: Side {
      lines_on(pages, day, side)
        == lines_on(had, day, side)
          + if window.has(day) { lines_of(member, prefix, window.timeline, day, side) } else { [] }
    }
  }
}

// Whether `shown` is the winner on each day of the window, and on the day before it.
spec fn stays_in_force(versions: [tree.Version], shown: Size?, window: Window) -> Bool {
  every day: Day {
    if window.after <= day <= window.through {
      winner(versions, window.timeline.view_on(day)) == shown
    }
  }
}

proof fn quiet_days_keep_the_winner(
  versions: [tree.Version],
  shown: Size?,
  start: Day,
  reached: Day,
  end: Day,
  timeline: Timeline,
) {
  require start <= reached <= end
  require stays_in_force(versions, shown, Window { after: start, through: reached, timeline })
  require every day: Day {
    every version in versions {
      if reached < day <= end { not timelines.turns(version.dates, day, timeline) }
    }
  }

  decreases end - reached
  claim stays_in_force(versions, shown, Window { after: start, through: end, timeline })

  if end == reached { return }
  quiet_days_keep_the_winner(versions, shown, start, reached, end - 1, timeline)

  // The same versions apply on both days, so the same one wins.
  view.same_winner(versions, timeline.view_on(end - 1), timeline.view_on(end))
}

spec fn is_whole_day(members: [Parameter], prefix: Text, timeline: Timeline, day: Day) -> Bool {
  if day == dates.first_day { return true }
  before = seen(members, timeline.view_on(day - 1))
  after = seen(members, timeline.view_on(day))
  lines_of_all(members, prefix, timeline, day, :staying)
      + lines_of_all(members, prefix, timeline, day, :gone)
    == specification.differences(Context { day, prefix }, before, after)
}

proof fn members_add_up(members: [Parameter], prefix: Text, timeline: Timeline, day: Day) {
  require are_distinct(members), day > dates.first_day
  claim is_whole_day(members, prefix, timeline, day)

  first_members_add_up(members, members.size, prefix, timeline, day)
}

proof fn first_members_add_up(
  members: [Parameter],
  count: Int,
  prefix: Text,
  timeline: Timeline,
  day: Day,
) {
  require are_distinct(members), day > dates.first_day, 0 <= count <= members.size
  decreases count
  claim lines_of_all(members[..count], prefix, timeline, day, :staying) == specification.staying(
    Context { day, prefix },
    seen(members, timeline.view_on(day - 1)),
    seen(members[..count], timeline.view_on(day)),
  )
  claim lines_of_all(members[..count], prefix, timeline, day, :gone) == specification.gone(
    Context { day, prefix },
    seen(members[..count], timeline.view_on(day - 1)),
    seen(members, timeline.view_on(day)),
  )
  claim if seen(members, timeline.view_on(day - 1)) == seen(members, timeline.view_on(day)) {
    lines_of_all(members[..count], prefix, timeline, day, :staying).size == 0
      and lines_of_all(members[..count], prefix, timeline, day, :gone).size == 0
  }

  if count == 0 { return }
  first_members_add_up(members, count - 1, prefix, timeline, day)
  name_finds_its_member(members, count - 1, timeline.view_on(day - 1))
  name_finds_its_member(members, count - 1, timeline.view_on(day))
}

proof fn name_finds_its_member(members: [Parameter], index: Int, at: dates.AsOf) {
  require are_distinct(members), 0 <= index < members.size
  claim specification.named(seen(members, at), members[index].name)
    == seen_parameter(members[index], at)

  earlier = members[..members.size - 1]
  if index < earlier.size {
    name_finds_its_member(earlier, index, at)
  } else {
    other_name_finds_nothing(earlier, members[index].name, at)
  }
}

proof fn other_name_finds_nothing(members: [Parameter], name: Text, at: dates.AsOf) {
  require every member in members { member.name != name }
  claim specification.named(seen(members, at), name) is none

  if members.size > 0 {
    other_name_finds_nothing(members[..members.size - 1], name, at)
  }
}

// Whether none of `versions` applies, unless it's a bare section with nothing in it.
spec fn show_nothing(versions: [tree.Version], at: dates.AsOf) -> Bool {
  every version in versions {
    if version.body is :section(_, members) and tree.is_bare(version.dates, version.citation) {
      seen(members, at).size == 0
    } else {
      not tree.is_candidate(version.dates, at)
    }
  }
}

// Every other version overrides a bare section, so it doesn't matter which of them wins.
proof fn any_version_shows(member: Parameter, at: dates.AsOf) {
  require member.versions.count(version => version.dates == dates.undated) <= 1
  claim show_nothing(member.versions, at) == (seen_parameter(member, at) is none)

  reigns.winner_beats_the_rest(member.versions, at)
}

// A section that keeps its version has just the lines of its members.
proof fn same_version_passes_lines_on(
  member: Parameter,
  index: Size,
  prefix: Text,
  timeline: Timeline,
  day: Day,
  side: Side,
) {
  require day > dates.first_day
  require winner(member.versions, timeline.view_on(day - 1)) == index
  require winner(member.versions, timeline.view_on(day)) == index
  claim if member.versions[index].body is :section(_, members)
      and prefix_inside(prefix, member.name) returns inside {
    version = member.versions[index]
    after = seen(members, timeline.view_on(day))
    lines_of(member, prefix, timeline, day, side)
      == if side == side_for(tree.is_bare(version.dates, version.citation) and after.size == 0) {
        specification.differences(
          Context { day, prefix: inside },
          seen(members, timeline.view_on(day - 1)),
          after,
        )
      } else {
        []
      }
  }
}
