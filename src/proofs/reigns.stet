// Why a day goes to the version that's in force, if the versions take their days by precedence.
part of reigns

// Whether the version at `a` would be chosen over the one at `b`. A tie goes to the first.
pub spec fn beats(versions: [Version], a: Int, b: Int) -> Bool {
  0 <= a < versions.size
    and 0 <= b < versions.size
    and if a < b {
      not overrides(versions[b].dates, versions[a].dates)
    } else {
      overrides(versions[a].dates, versions[b].dates)
    }
}

spec fn is_ranking(versions: [Version], order: [Int]) -> Bool {
  (every index in order { 0 <= index < versions.size })
    and (every index in 0..versions.size { order.has(index) })
    and every later in 0..order.size {
      every earlier in 0..later { beats(versions, order[earlier], order[later]) }
    }
}

// Whether none of the versions at `done` applies.
spec fn is_free(versions: [Version], done: [Int], at: AsOf) -> Bool {
  every index in done {
    0 <= index < versions.size and not is_candidate(versions[index].dates, at)
  }
}

pub proof fn winner_beats_the_rest(versions: [Version], at: AsOf) {
  claim if winner(versions, at) is some(won) { is_candidate(versions[won].dates, at) }
  claim every index, version in versions {
    if is_candidate(version.dates, at) {
      winner(versions, at) is some(won) and (won == index or beats(versions, won, index))
    }
  }

  if versions.size > 0 { winner_beats_the_rest(versions[..versions.size - 1], at) }
}

proof fn first_to_apply_wins(versions: [Version], order: [Int], turn: Int, at: AsOf) {
  require is_ranking(versions, order), 0 <= turn < order.size
  claim (winner(versions, at) == order[turn])
    == (is_candidate(versions[order[turn]].dates, at) and is_free(versions, order[..turn], at))

  winner_beats_the_rest(versions, at)
}
