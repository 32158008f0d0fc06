// Which flower each beetle goes to.
import ./beat { Beat }
import ./game { Pick }
import ./pond { Team }
import ./rulebook

// Even a cold flower has some appeal.
const least_appeal = 4

// The flowers are empty at the first of these, and each of the others brings a wave.
pub const tally_beats: [Beat; 5] = [:opening, :first_wave, :second_wave, :third_wave, :rush]

// Gives every team's catch at each of the `tally_beats`. Three small waves come from the left bank,
// and then the rest of the swarm rushes in from the right.
pub fn share_swarm(pick: Pick) -> List<List<Int>> {
  claim are_tallies(result)
  claim every wave in 0..4 { rulebook.is_wave(pick, wave, result[wave], result[wave + 1]) }

  small_wave = pick.pond.swarm / 6
  nobody = List.filled(Team.all.size, 0)
  first = send_wave(pick, small_wave, false, nobody)
  second = send_wave(pick, small_wave, false, first)
  third = send_wave(pick, small_wave, false, second)
  [nobody, first, second, third, send_wave(pick, pick.pond.swarm - 3 * small_wave, true, third)]
}

// The catches start at nothing, and never fall.
pub spec fn are_tallies(tallies: [List<Int>]) -> Bool {
  tallies.size == 5 and (every catches in tallies { catches.size == 5 }) and every berth in 0..5 {
    tallies[0][berth] == 0
      and every wave in 0..4 { tallies[wave][berth] <= tallies[wave + 1][berth] }
  }
}

// Takes each team's catch before the wave, and gives it after.
fn send_wave(pick: Pick, size: Size, is_from_right: Bool, before: [Int]) -> List<Int> {
  proved require before.size == 5 and every count in before { count >= 0 }
  claim rulebook.is_shared_out(pick, size, is_from_right, before, result)

  var catches: List<Int> = before
  for done in 0..size {
    invariant rulebook.is_shared_out(pick, done, is_from_right, before, catches)

    catches[Int(most_tempting(pick, is_from_right, catches))] += 1
  }

  catches
}

// A beetle shares a flower's appeal with those already there.
fn most_tempting(pick: Pick, is_from_right: Bool, catches: [Int]) -> Team {
  proved require catches.size == 5 and every count in catches { count >= 0 }
  claim every other: Team {
    other == result
      or rulebook.is_preferred(
        pick,
        is_from_right,
        result,
        catches[Int(result)] + 1,
        other,
        catches[Int(other)] + 1,
      )
  }

  var best = Team.inter
  for berth, team in Team.all {
    invariant Int(best) <= berth and every other: Team {
      Int(other) >= berth
        or other == best
        or rulebook.is_preferred(
          pick,
          is_from_right,
          best,
          catches[Int(best)] + 1,
          other,
          catches[Int(other)] + 1,
        )
    }

    offer = appeal(pick, is_from_right, team) * (catches[Int(best)] + 1)
    if offer > appeal(pick, is_from_right, best) * (catches[berth] + 1) { best = team }
  }

  best
}

// A beetle likes a flower that's near and fragrant.
fn appeal(pick: Pick, is_from_right: Bool, team: Team) -> Int {
  claim result == rulebook.appeal(pick, is_from_right, team)

  nearness = if is_from_right { Int(team) } else { Team.all.size - 1 - Int(team) }
  least_appeal + nearness + pick.heat_of(team) * pick.pond.scent
}
