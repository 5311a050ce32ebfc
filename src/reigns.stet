// Finds the version in force on each of many days at once. Asking day by day would take time in
// the square of a long history's length.
import ./dates { AsOf, Dates, Day }
import ./tree { Version, is_candidate, overrides, winner }

part proofs/reigns

pub spec fn are_in_order(days: [Day]) -> Bool {
  every later in 0..days.size {
    every earlier in 0..later { days[earlier] < days[later] }
  }
}

// Shares out `days`. Each version gets those on which it's in force.
pub fn share_out(versions: [Version], take days: List<Day>, known: Day) -> List<List<Day>> {
  proved require are_in_order(days)
  claim result.size == versions.size
  claim every index, share in result {
    are_in_order(share) and every day: Day {
      share.has(day) == ((old days).has(day) and winner(versions, AsOf { day, known }) == index)
    }
  }

  var shares = List.filled(versions.size, List<Day>())
  order = by_precedence(versions)
  for turn, index in order {
    invariant every day: Day {
      days.has(day)
        == ((old days).has(day) and is_free(versions, order[..turn], AsOf { day, known }))
    }

    invariant every other, share in shares {
      are_in_order(share) and every day: Day {
        share.has(day)
          == (order[..turn].has(other)
            and (old days).has(day)
            and winner(versions, AsOf { day, known }) == other)
      }
    }

    prove every day: Day {
      (winner(versions, AsOf { day, known }) == index)
        == (is_candidate(versions[index].dates, AsOf { day, known })
          and is_free(versions, order[..turn], AsOf { day, known }))
    } by {
      first_to_apply_wins(versions, order, turn, AsOf { day, known })
    }

    when = versions[index].dates
    if when.enacted <= known { shares[index] = take_covered(edit days, when) }
  }

  shares
}

// The positions of the versions, with each before those that it overrides.
fn by_precedence(versions: [Version]) -> List<Int> {
  claim is_ranking(versions, result)

  heights = versions.map(version => height(version.dates))
  var order = List.filled_by(versions.size, index => index)
  order.sort_by_int(index => -heights[index])
  order
}

// A version's rank as one number, which is much quicker to sort by.
fn height(when: Dates) -> Int {
  (is_temporary, major, minor) = when.rank()
  day_count = dates.last_day - dates.first_day + 1
  ((if is_temporary { day_count } else { 0 }) + major) * day_count + minor
}

// Removes and returns the days that `when` covers.
pub fn take_covered(edit days: List<Day>, when: Dates) -> List<Day> {
  proved require are_in_order(days)
  claim are_in_order(result) and are_in_order(days)
  claim every day: Day {
    result.has(day) == ((old days).has(day) and when.covers(day))
  }

  claim every day: Day {
    days.has(day) == ((old days).has(day) and not when.covers(day))
  }

  start = days.partition_point(day => day < when.effective)
  end = days.partition_point(day => day < when.effective or when.covers(day))
  covered = copy days[start..end]
  days.remove_range(start, end)
  covered
}
