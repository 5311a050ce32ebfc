// The two timelines: when a version is in force, and when it became known.
import time

part proofs/dates

pub type Day = time.DayNumber

pub const first_day: Day = -719_528  // 0000-01-01
pub const last_day: Day = 2_932_896  // 9999-12-31

pub fn parse_day(text: Str) -> Day? { time.Date.parse(text)?.day_number() }

pub fn day_text(day: Day) -> Text { "{time.Date.from_day_number(day)}" }

// What a reader asks for: the law in force on `day`, as it was known on `known`.
pub data AsOf { day: Day, known: Day }

// The dates of one version. It's temporary if it has `through`, which is its last day in force.
pub data Dates { effective: Day, through: Day?, enacted: Day }

// A version that's written without dates has always been in force, and has always been known.
pub const undated = Dates { effective: first_day, through: none, enacted: first_day }

pub fn Dates.is_temporary(self) -> Bool { @through is not none }

pub fn Dates.covers(self, day: Day) -> Bool {
  if @through is some(last) { @effective <= day <= last } else { @effective <= day }
}

pub fn Dates.applies(self, at: AsOf) -> Bool { @enacted <= at.known and @covers(at.day) }

// Where several versions apply, the one with the highest rank is in force.
pub fn Dates.rank(self) -> (Bool, Day, Day) {
  if @is_temporary() { (true, @enacted, @effective) } else { (false, @effective, @enacted) }
}

// The days on which a version comes into force, or is first out of force.
pub fn Dates.turning_days(self) -> List<Day> {
  if @through is some(last) and Day.of(last + 1) is some(next) {
    [@effective, next]
  } else {
    [@effective]
  }
}

pub spec fn cover_alike(history: [Dates], a: Day, b: Day) -> Bool {
  every when in history { when.covers(a) == when.covers(b) }
}

// Returns a few days, in order, that stand for this whole period: whichever of `history` cover some
// day of it, just the same ones cover one of these.
pub fn Dates.representative_days(self, history: [Dates]) -> List<Day> {
  claim every day: Day {
    if @covers(day) {
      any other in result { cover_alike(history, other, day) }
    }
  }

  var days: List<Day> = [@effective]
  for when in history { days.append(when.turning_days().filter(day => @covers(day))) }

  ordered = days.sorted()
  prove every day: Day {
    if @covers(day) {
      any other in ordered { cover_alike(history, other, day) }
    }
  } by {
    has_representative_day(history, ordered, self, day)
  }

  ordered
}

pub spec fn alike(history: [Dates], a: AsOf, b: AsOf) -> Bool {
  every when in history { when.applies(a) == when.applies(b) }
}

// Whether the same of `history` apply in both views, and `other` brings in no more of `rivals`.
pub spec fn stands_for(history: [Dates], rivals: [Dates], other: AsOf, at: AsOf) -> Bool {
  alike(history, at, other) and every when in rivals {
    if when.applies(other) { when.applies(at) }
  }
}

// Returns a few views that stand for all: whichever of `history` apply in some view, just the same
// ones apply in one of these. `rivals` are versions that only matter by overriding them.
//
// Nothing in `history` changes if a view's knowledge goes back to its latest enactment that
// applies, and its day then goes back to the latest turning day that's known. That can only lose
// rivals.
pub fn representative_views(history: [Dates], rivals: [Dates] = []) -> List<AsOf> {
  claim every at: AsOf {
    any other in result { stands_for(history, rivals, other, at) }
  }

  var distinct = Set.of(history), views = Set<AsOf>()
  distinct.add(undated)
  others = distinct.keys() + rivals
  for latest in distinct { add_views_of(latest, others, edit views) }

  ordered = views.keys().sorted_by(at => (at.known, at.day))
  prove every at: AsOf {
    any other in ordered { stands_for(history, rivals, other, at) }
  } by {
    has_representative(history, rivals, distinct, others, views, at)
  }

  ordered
}

// Adds the turning days in the period of `latest`, as known when it was enacted.
fn add_views_of(latest: Dates, history: [Dates], edit views: Set<AsOf>) {
  claim every at: AsOf {
    if (old views).has(at) { views.has(at) }
  }

  claim every other in history { has_pair(views, latest, other) }

  for other in history {
    if other.enacted > latest.enacted { continue }
    for day in other.turning_days() {
      if latest.covers(day) { views.add(AsOf { day, known: latest.enacted }) }
    }
  }
}
