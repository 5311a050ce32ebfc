// Why `representative_views` and `representative_days` miss nothing.
part of dates

spec fn turns_on(when: Dates, day: Int) -> Bool {
  when.effective == day or (when.through is some(last) and last + 1 == day)
}

// The last to be enacted of those that apply.
spec fn latest_applying(history: [Dates], at: AsOf) -> Dates {
  claim result == undated or history.has(result)
  claim result.applies(at)
  claim every when in history {
    if when.applies(at) { when.enacted <= result.enacted }
  }

  last = history.last() else return undated
  rival = latest_applying(history[..history.size - 1], at)
  if last.applies(at) and last.enacted > rival.enacted { last } else { rival }
}

// The last turning day that's known in a view and isn't after its day.
spec fn latest_turn(history: [Dates], at: AsOf) -> Day {
  claim result <= at.day
  claim result == first_day
    or any when in history { when.enacted <= at.known and turns_on(when, result) }
  claim every when in history {
    if when.enacted <= at.known { own_turn(when, at.day) <= result }
  }

  last = history.last() else return first_day
  rival = latest_turn(history[..history.size - 1], at)
  if last.enacted <= at.known { max(rival, own_turn(last, at.day)) } else { rival }
}

spec fn own_turn(when: Dates, day: Day) -> Day {
  if day < when.effective { return first_day }
  if when.through is some(last) and last < day {
    max(when.effective, last + 1)
  } else {
    when.effective
  }
}

spec fn representative(history: [Dates], others: [Dates], at: AsOf) -> AsOf {
  claim alike(others, AsOf { day: at.day, known: result.known }, result)

  known = latest_applying(history, at).enacted
  AsOf { day: latest_turn(others, AsOf { day: at.day, known }), known }
}

// Whether `views` has those that the pair `latest` and `other` calls for.
spec fn has_pair(views: Set<AsOf>, latest: Dates, other: Dates) -> Bool {
  every day: Day {
    if other.enacted <= latest.enacted and turns_on(other, day) and latest.covers(day) {
      views.has(AsOf { day, known: latest.enacted })
    }
  }
}

proof fn has_representative(
  history: [Dates],
  rivals: [Dates],
  distinct: Set<Dates>,
  others: [Dates],
  views: Set<AsOf>,
  at: AsOf,
) {
  require distinct.has(undated), every when in history { distinct.has(when) }
  require every when in distinct { others.has(when) }
  require every when in rivals { others.has(when) }
  require every latest in distinct {
    every other in others { has_pair(views, latest, other) }
  }

  claim views.has(representative(history, others, at))
  claim stands_for(history, rivals, representative(history, others, at), at)

  latest = latest_applying(history, at)
  day = representative(history, others, at).day
  other =
    others.first_where(when => when.enacted <= latest.enacted and turns_on(when, day)) else undated
  prove has_pair(views, latest, other)
}

spec fn has_turns(days: [Day], when: Dates, period: Dates) -> Bool {
  every day: Day {
    if turns_on(when, day) and period.covers(day) { days.has(day) }
  }
}

proof fn has_representative_day(history: [Dates], days: [Day], period: Dates, day: Day) {
  require days.has(period.effective), every when in history { has_turns(days, when, period) }
  require period.covers(day)
  claim any other in days { cover_alike(history, other, day) }

  turn: Day = max(latest_turn(history, AsOf { day, known: last_day }), period.effective)
  prove days.has(turn)
  prove cover_alike(history, turn, day)
}
