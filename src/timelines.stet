// The two ways to move a view through time, and the days on which that can change it.
import ./dates { AsOf, Dates, Day }

// One of a view's two days moves, and the other is fixed.
pub type Timeline = in_force(known: Day) | knowledge(day: Day)

pub fn Timeline.view_on(self, step: Day) -> AsOf {
  match self {
    :in_force(known) => AsOf { day: step, known }
    :knowledge(day) => AsOf { day, known: step }
  }
}

// Dates that cover just the steps on which a version applies, if there can be any.
pub fn Timeline.days_of(self, when: Dates) -> Dates? {
  match self {
    :in_force(known) if when.enacted <= known => when
    :knowledge(day) if when.covers(day) => Dates { ..when, effective: when.enacted, through: none }
    else => none
  }
}

// Whether a version applies on just one of `day` and the day before.
pub spec fn turns(when: Dates, day: Day, timeline: Timeline) -> Bool {
  day > dates.first_day
    and when.applies(timeline.view_on(day - 1)) != when.applies(timeline.view_on(day))
}

// The days after `start` and up to `end` on which one of `history` may start or cease to apply, in
// order.
pub fn Timeline.turning_days(self, history: [Dates], start: Day, end: Day) -> List<Day> {
  claim every day in result { start < day <= end }
  claim every later in 0..result.size {
    every earlier in 0..later { result[earlier] < result[later] }
  }

  claim every day: Day {
    every when in history {
      if start < day <= end and turns(when, day, self) { result.has(day) }
    }
  }

  var days = Set<Day>()
  for index, when in history {
    invariant every day: Day {
      every done in history[..index] {
        if start < day <= end and turns(done, day, self) { days.has(day) }
      }
    }

    steps = @days_of(when) else continue
    if start < steps.effective <= end { days.add(steps.effective) }
    if steps.through is some(last) and start <= last < end { days.add(last + 1) }
  }

  days.keys().sorted()
}
