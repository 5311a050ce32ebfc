// Lists how values change between two dates, along either timeline. Begin here, and then read the
// files in changes/ in this order:
// - line.stet has what one line says. The spec and the code both use it, so it's only tested.
// - specification.stet says which lines a list has, and in what order. It never runs.
// - diary.stet finds those lines quickly, and uses compare.stet where two views have to be
//   compared.
import ./changes/diary
import ./changes/line { Change, Context }
import ./changes/specification { day_by_day }
import ./dates { Day }
import ./timelines { Timeline }
import ./tree { Parameter }
import ./view { seen }

part proofs/changes

// What changes in force after `start` and up to `end`, as it was known on one day.
pub fn in_force(parameters: [Parameter], start: Day, end: Day, known: Day) -> List<Change> {
  claim result == day_by_day(parameters, start, end, :in_force(known))

  along(parameters, start, end, :in_force(known))
}

// How the enactments after `start` and up to `end` revised the law for one day.
pub fn revisions(parameters: [Parameter], start: Day, end: Day, day: Day) -> List<Change> {
  claim result == day_by_day(parameters, start, end, :knowledge(day))

  along(parameters, start, end, :knowledge(day))
}

fn along(parameters: [Parameter], start: Day, end: Day, timeline: Timeline) -> List<Change> {
  claim result == day_by_day(parameters, start, end, timeline)

  pages = diary.of_section(parameters, "", diary.Window { after: start, through: end, timeline })
  days = pages.keys().sorted()
  var changes = List<Change>()
  spec var reached: Day = start
  for index, day in days {
    invariant reached == if index == 0 { start } else { days[index - 1] }
    invariant changes == day_by_day(parameters, start, reached, timeline)

    proof quiet_days_add_nothing(parameters, start, reached, day - 1, timeline)
    changes.extend(pages[day].staying)
    changes.extend(pages[day].gone)
    spec reached = day
  }

  proof quiet_days_add_nothing(parameters, start, reached, max(start, end), timeline)
  changes
}
