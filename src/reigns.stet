// Finds the version in force on each of many days at once. Asking day by day would take time in
// the square of a long history's length.
import ./dates { AsOf, Dates, Day }
import ./tree { Version }

// Shares out `days`, which are in order. Each version gets those on which it's in force.
pub fn share_out(versions: [Version], take days: List<Day>, known: Day) -> List<List<Day>> {
  var shares = List.filled(versions.size, List<Day>())
  for index in by_precedence(versions) {
    when = versions[index].dates
    if when.enacted <= known { shares[index] = take_covered(edit days, when) }
  }

  shares
}

// The positions of the versions, with each before those that it overrides.
fn by_precedence(versions: [Version]) -> List<Int> {
  heights = versions.map(version => height(version.dates))
  var order = List.filled_by(versions.size, index => index)
  order.sort_by_int(index => -heights[index])
  order
}

// A version's rank as one number, which is much quicker to sort by.
fn height(when: Dates) -> Int {
  (is_temporary, major, minor) = when.rank()
  day_count = dates.last_day - dates.first_day + 1
  ((if is_temporary { day_count } else { 0 }) + major) * day_count + minor
}

fn take_covered(edit days: List<Day>, when: Dates) -> List<Day> {
  start = days.partition_point(day => day < when.effective)
  end = days.partition_point(day => day < when.effective or when.covers(day))
  covered = copy days[start..end]
  days.remove_range(start, end)
  covered
}
