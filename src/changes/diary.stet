// Finds the changes on many days at once, by following each parameter through its own versions.
// Working out the whole tree for each day would take time in the product of its size and the days.
import ../dates { Day }
import ../reigns
import ../timelines { Timeline }
import ../tree { Parameter, winner }
import ../view { seen, seen_parameter }
import ./compare
import ./line { Change, Context, prefix_inside }
import ./specification

part proofs/diary

// One day's changes in a section: those of the members that it has afterward, and of the rest.
pub data Page { staying: List<Change> = [], gone: List<Change> = [] }

pub type Side = staying | gone

fn side_for(has_gone: Bool) -> Side {
  if has_gone { :gone } else { :staying }
}

// The days that are listed. Each is compared with the day before, so `after` isn't one of them.
pub data Window { after: Day, through: Day, timeline: Timeline }

pub spec fn lines_on(pages: Map<Day, Page>, day: Day, side: Side) -> [Change] {
  page = pages.get(day) else return []
  match side {
    :staying => page.staying
    :gone => page.gone
  }
}

pub spec fn Window.has(self, day: Day) -> Bool { @after < day <= @through }

// The changes in one version of a section, whose members' paths begin with `prefix`.
pub fn of_section(members: [Parameter], prefix: Text, window: Window) -> Map<Day, Page> {
  require has_no_name_twice(members)  // A file can't.
  claim every day, _ in result { window.has(day) }
  claim every day: Day {
    if window.has(day) {
      lines_on(result, day, :staying) + lines_on(result, day, :gone) == specification.differences(
        Context { day, prefix },
        seen(members, window.timeline.view_on(day - 1)),
        seen(members, window.timeline.view_on(day)),
      )
    }
  }

  var pages = Map<Day, Page>()
  for index, member in members {
    invariant every day: Day {
      every side: Side {
        if window.has(day) {
          lines_on(pages, day, side)
            == lines_of_all(members[..index], prefix, window.timeline, day, side)
        }
      }
    }

    add_parameter(edit pages, member, prefix, window)
  }

  prove every day: Day {
    if window.has(day) { is_whole_day(members, prefix, window.timeline, day) }
  } by {
    members_add_up(members, prefix, window.timeline, day)
  }

  pages
}

fn has_no_name_twice(members: [Parameter]) -> Bool {
  claim if result { are_distinct(members) }

  var names = Set<Text>()
  for member in members {
    if names.has(member.name) { return false }
    names.add(member.name)
  }

  true
}

// Two views only have to be compared on a day when another version takes over.
fn add_parameter(edit pages: Map<Day, Page>, parameter: Parameter, prefix: Text, window: Window) {
  claim has_gained(old pages, pages, parameter, prefix, window)

  if window.through <= window.after { return }
  (versions, timeline) = (parameter.versions[..], window.timeline)
  days = timeline.turning_days(versions.map(version => version.dates), window.after, window.through)
  var since = window.after, shown = tree.in_force(versions, timeline.view_on(since))
  spec var reached: Day = window.after
  for index, day in days {
    invariant reached == if index == 0 { window.after } else { days[index - 1] }
    invariant window.after <= since <= reached
    invariant stays_in_force(versions, shown, Window { ..window, after: since, through: reached })
    invariant has_gained(old pages, pages, parameter, prefix, Window { ..window, through: since })

    proof quiet_days_keep_the_winner(versions, shown, since, reached, day - 1, timeline)
    spec reached = day
    next = tree.in_force(versions, timeline.view_on(day))
    if next == shown { continue }
    add_inside(edit pages, parameter, shown, prefix, Window {
      after: since,
      through: day - 1,
      timeline,
    })

    before = view.resolve_version(parameter, shown, timeline.view_on(day - 1))
    after = view.resolve_version(parameter, next, timeline.view_on(day))
    var lines = List<Change>()
    compare.nodes(Context { day, prefix }, parameter.name, before, after, edit lines)
    add_lines(edit pages, day, lines, side_for(has_gone: after is none))
    since = day
    shown = next
  }

  proof quiet_days_keep_the_winner(versions, shown, since, reached, window.through, timeline)
  add_inside(edit pages, parameter, shown, prefix, Window { ..window, after: since })
}

// Adds what changes inside the version at `shown`, which is in force throughout.
fn add_inside(
  edit pages: Map<Day, Page>,
  parameter: Parameter,
  shown: Size?,
  prefix: Text,
  window: Window,
) {
  proved require stays_in_force(parameter.versions, shown, window)
  claim has_gained(old pages, pages, parameter, prefix, window)

  if window.through <= window.after { return }
  index = shown else return
  version = parameter.versions[index]
  :section(_, members) = version.body else return
  var inner = of_section(members, prefix_inside(prefix, parameter.name), window)
  days = inner.keys().sorted()

  // A bare section goes when its last member does.
  var vacant = List<Day>()
  if tree.is_bare(version.dates, version.citation) {
    vacant = copy days
    keep_vacant(edit vacant, members, window.timeline)
  }

  gone_on = Set.of(vacant)
  spec found = inner
  prove every day: Day {
    every side: Side {
      if window.has(day) {
        lines_of(parameter, prefix, window.timeline, day, side)
          == if side == side_for(has_gone: gone_on.has(day)) {
            lines_on(found, day, :staying) + lines_on(found, day, :gone)
          } else {
            []
          }
      }
    }
  } by {
    same_version_passes_lines_on(parameter, index, prefix, window.timeline, day, side)
  }

  for turn, day in days {
    invariant every other in days[turn..] { inner.get(other) == found.get(other) }
    invariant every other, _ in pages { (old pages).has(other) or window.has(other) }
    invariant every other: Day {
      every side: Side {
        lines_on(pages, other, side)
          == lines_on(old pages, other, side)
            + if days[..turn].has(other) {
              lines_of(parameter, prefix, window.timeline, other, side)
            } else {
              []
            }
      }
    }

    page = inner.swap_remove(day) else panic("each day is listed once")
    add_lines(
      edit pages,
      day,
      take page.staying + take page.gone,
      side_for(has_gone: gone_on.has(day)),
    )
  }
}

// Keeps just the days on which a view of `members` has nothing.
fn keep_vacant(edit days: List<Day>, members: [Parameter], timeline: Timeline) {
  proved require reigns.are_in_order(days)
  claim reigns.are_in_order(days)
  claim every day: Day {
    days.has(day) == ((old days).has(day) and seen(members, timeline.view_on(day)).size == 0)
  }

  for member in members { keep_absent(edit days, member, timeline) }
}

fn keep_absent(edit days: List<Day>, member: Parameter, timeline: Timeline) {
  require member.versions.count(version => version.dates == dates.undated) <= 1  // They'd be tied.
  proved require reigns.are_in_order(days)
  claim reigns.are_in_order(days)
  claim every day: Day {
    days.has(day) == ((old days).has(day) and seen_parameter(member, timeline.view_on(day)) is none)
  }

  for index, version in member.versions {
    invariant every day: Day {
      days.has(day)
        == ((old days).has(day) and show_nothing(member.versions[..index], timeline.view_on(day)))
    }

    if days.is_empty() { return }
    if version.body is :section(_, members) and tree.is_bare(version.dates, version.citation) {
      keep_vacant(edit days, members, timeline)
    } else if timeline.days_of(version.dates) is some(when) {
      _ = reigns.take_covered(edit days, when)
    }
  }

  prove every day: Day {
    show_nothing(member.versions, timeline.view_on(day))
      == (seen_parameter(member, timeline.view_on(day)) is none)
  } by {
    any_version_shows(member, timeline.view_on(day))
  }
}

fn add_lines(edit pages: Map<Day, Page>, day: Day, take lines: List<Change>, side: Side) {
  claim every other, _ in pages { other == day or (old pages).has(other) }
  claim every other: Day {
    every other_side: Side {
      lines_on(pages, other, other_side)
        == lines_on(old pages, other, other_side)
          + if other == day and other_side == side { old lines } else { [] }
    }
  }

  edit page = pages.get_or_insert(day, Page {})
  match side {
    :staying => page.staying.append(lines)
    :gone => page.gone.append(lines)
  }
}
