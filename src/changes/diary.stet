// Finds the changes on many days at once, by following each parameter through its own versions.
// Working out the whole tree for each day would take time in the product of its size and the days.
import ../dates { Day }
import ../reigns
import ../timelines { Timeline }
import ../tree { Parameter, winner }
import ../view { seen, seen_parameter }
import ./compare
import ./line { Change, Context, prefix_inside }
import ./specification

part proofs/diary

// One day's changes in a section: those of the members that it has afterward, and of the rest.
pub data Page { staying: List<Change> = [], gone: List<Change> = [] }

// The days after `start` and up to `end`.
pub data Period { start: Day, end: Day, timeline: Timeline }

pub spec fn lines_on(pages: Map<Day, Page>, day: Day, is_gone: Bool) -> [Change] {
  page = pages.get(day) else return []
  if is_gone { page.gone } else { page.staying }
}

pub spec fn Period.has(self, day: Day) -> Bool { @start < day <= @end }

// The changes in one version of a section, whose members' paths begin with `prefix`.
pub fn of_section(members: [Parameter], prefix: Text, period: Period) -> Map<Day, Page> {
  require has_no_name_twice(members)  // A file can't.
  claim every day, _ in result { period.has(day) }
  claim every day: Day {
    if period.has(day) {
      lines_on(result, day, false) + lines_on(result, day, true) == specification.differences(
        Context { day, prefix },
        seen(members, period.timeline.view_on(day - 1)),
        seen(members, period.timeline.view_on(day)),
      )
    }
  }

  var pages = Map<Day, Page>()
  for index, member in members {
    invariant every day: Day {
      every is_gone: Bool {
        if period.has(day) {
          lines_on(pages, day, is_gone)
            == lines_of_all(members[..index], prefix, period.timeline, day, is_gone)
        }
      }
    }

    add_parameter(edit pages, member, prefix, period)
  }

  prove every day: Day {
    if period.has(day) { is_whole_day(members, prefix, period.timeline, day) }
  } by {
    members_add_up(members, prefix, period.timeline, day)
  }

  pages
}

fn has_no_name_twice(members: [Parameter]) -> Bool {
  claim if result { are_distinct(members) }

  var names = Set<Text>()
  for member in members {
    if names.has(member.name) { return false }
    names.add(member.name)
  }

  true
}

// Two views only have to be compared on a day when another version takes over.
fn add_parameter(edit pages: Map<Day, Page>, parameter: Parameter, prefix: Text, period: Period) {
  claim has_gained(old pages, pages, parameter, prefix, period)

  if period.end <= period.start { return }
  (versions, timeline) = (parameter.versions[..], period.timeline)
  days = timeline.turning_days(versions.map(version => version.dates), period.start, period.end)
  var since = period.start, shown = tree.in_force(versions, timeline.view_on(since))
  spec var reached: Day = period.start
  for index, day in days {
    invariant reached == if index == 0 { period.start } else { days[index - 1] }
    invariant period.start <= since <= reached
    invariant stays_in_force(versions, shown, Period { ..period, start: since, end: reached })
    invariant has_gained(old pages, pages, parameter, prefix, Period { ..period, end: since })

    proof quiet_days_keep_the_winner(versions, shown, since, reached, day - 1, timeline)
    spec reached = day
    next = tree.in_force(versions, timeline.view_on(day))
    if next == shown { continue }
    add_inside(edit pages, parameter, shown, prefix, Period {
      start: since,
      end: day - 1,
      timeline,
    })

    before = view.resolve_version(parameter, shown, timeline.view_on(day - 1))
    after = view.resolve_version(parameter, next, timeline.view_on(day))
    var lines = List<Change>()
    compare.nodes(Context { day, prefix }, parameter.name, before, after, edit lines)
    add_lines(edit pages, day, lines, after is none)
    since = day
    shown = next
  }

  proof quiet_days_keep_the_winner(versions, shown, since, reached, period.end, timeline)
  add_inside(edit pages, parameter, shown, prefix, Period { ..period, start: since })
}

// Adds what changes inside the version at `shown`, which is in force throughout.
fn add_inside(
  edit pages: Map<Day, Page>,
  parameter: Parameter,
  shown: Size?,
  prefix: Text,
  period: Period,
) {
  proved require stays_in_force(parameter.versions, shown, period)
  claim has_gained(old pages, pages, parameter, prefix, period)

  if period.end <= period.start { return }
  index = shown else return
  version = parameter.versions[index]
  :section(_, members) = version.body else return
  var inner = of_section(members, prefix_inside(prefix, parameter.name), period)
  days = inner.keys().sorted()

  // A bare section goes when its last member does.
  var vacant = List<Day>()
  if tree.is_bare(version.dates, version.citation) {
    vacant = copy days
    keep_vacant(edit vacant, members, period.timeline)
  }

  gone_on = Set.of(vacant)
  spec found = inner
  prove every day: Day {
    every is_gone: Bool {
      if period.has(day) {
        lines_of(parameter, prefix, period.timeline, day, is_gone)
          == if is_gone == gone_on.has(day) {
            lines_on(found, day, false) + lines_on(found, day, true)
          } else {
            []
          }
      }
    }
  } by {
    same_version_passes_lines_on(parameter, index, prefix, period.timeline, day, is_gone)
  }

  for turn, day in days {
    invariant every other in days[turn..] { inner.get(other) == found.get(other) }
    invariant every other, _ in pages { (old pages).has(other) or period.has(other) }
    invariant every other: Day {
      every is_gone: Bool {
        lines_on(pages, other, is_gone)
          == lines_on(old pages, other, is_gone)
            + if days[..turn].has(other) {
              lines_of(parameter, prefix, period.timeline, other, is_gone)
            } else {
              []
            }
      }
    }

    page = inner.swap_remove(day) else panic("each day is listed once")
    add_lines(edit pages, day, take page.staying + take page.gone, gone_on.has(day))
  }
}

// Keeps just the days on which a view of `members` has nothing.
fn keep_vacant(edit days: List<Day>, members: [Parameter], timeline: Timeline) {
  proved require reigns.are_in_order(days)
  claim reigns.are_in_order(days)
  claim every day: Day {
    days.has(day) == ((old days).has(day) and seen(members, timeline.view_on(day)).size == 0)
  }

  for member in members { keep_absent(edit days, member, timeline) }
}

fn keep_absent(edit days: List<Day>, member: Parameter, timeline: Timeline) {
  require member.versions.count(version => version.dates == dates.undated) <= 1  // They'd be tied.
  proved require reigns.are_in_order(days)
  claim reigns.are_in_order(days)
  claim every day: Day {
    days.has(day) == ((old days).has(day) and seen_parameter(member, timeline.view_on(day)) is none)
  }

  for index, version in member.versions {
    invariant every day: Day {
      days.has(day)
        == ((old days).has(day) and show_nothing(member.versions[..index], timeline.view_on(day)))
    }

    if days.is_empty() { return }
    if version.body is :section(_, members) and tree.is_bare(version.dates, version.citation) {
      keep_vacant(edit days, members, timeline)
    } else if timeline.days_of(version.dates) is some(when) {
      _ = reigns.take_covered(edit days, when)
    }
  }

  prove every day: Day {
    show_nothing(member.versions, timeline.view_on(day))
      == (seen_parameter(member, timeline.view_on(day)) is none)
  } by {
    any_version_shows(member, timeline.view_on(day))
  }
}

fn add_lines(edit pages: Map<Day, Page>, day: Day, take lines: List<Change>, is_gone: Bool) {
  claim every other, _ in pages { other == day or (old pages).has(other) }
  claim every other: Day {
    every side: Bool {
      lines_on(pages, other, side)
        == lines_on(old pages, other, side)
          + if other == day and side == is_gone { old lines } else { [] }
    }
  }

  edit page = pages.get_or_insert(day, Page {})
  if is_gone { page.gone.append(lines) } else { page.staying.append(lines) }
}
