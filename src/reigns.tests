import random
import ./helpers { day, draw_dates, january }

test "each version gets just the days on which it's in force, even in a tie" (seed: u64) {
  var rng = random.new(seed), versions = List<Version>(), days = List<Day>()
  for _ in 0..rng.below(30) {
    versions.push(Version { dates: draw_dates(edit rng), citation: none, body: :repealed })
  }

  for date in 1..=9 {
    if rng.below(4) > 0 { days.push(day(january(date))) }
  }

  known = day(january(1 + rng.below(3)))
  expect share_out(versions, days, known) == List.filled_by(
    versions.size,
    index => days.filter(day => tree.in_force(versions, AsOf { day, known }) == index),
  )
}
