import ./picks { every_pick, every_single_night }

test "no heat setting wins, or even draws, on every pond" {
  for team in Team.all {
    for heat in 0..=10 {
      expect Pond.all.any(pond => Game(Pick { pond, team, heat }).outcome() == :lost)
    }
  }
}

test "no heat setting wins on every pond for someone who changes lilies between ponds" {
  for heat in 0..=10 {
    expect Pond.all.any(
      pond => Team.all.all(team => Game(Pick { pond, team, heat }).outcome() != :won)
    )
  }
}

test "every lily can win every pond outright" {
  winners = every_single_night().filter(pick => Game(pick).outcome() == :won)
  expect Set.of(winners.map(pick => (pick.pond, pick.team))).size == 25
}

test "the whole swarm finds a flower, and each beetle ends up scoring or in the water" {
  for pick in every_pick() {
    game = Game(pick)
    ditched = Team.all.sum(team => game.lily(team, :full_time).ditched())
    expect ditched + Team.all.sum(team => game.final_points(team)) == pick.pond.swarm
  }
}

test "more heat never draws fewer beetles" {
  for pick in every_pick().filter(pick => pick.heat > 0) {
    cooler = Game(Pick { ..pick, heat: pick.heat - 1 })
    expect cooler.lily(pick.team, :lock).guests.size
      <= Game(pick).lily(pick.team, :lock).guests.size
  }
}

test "a beetle scores exactly when it takes off with the fare to its flower" {
  for pick in every_pick() {
    game = Game(pick)
    for seat, guest in game.lily(pick.team, :full_time).guests {
      fuel = game.lily(pick.team, :take_off).gold.count(:belly(seat))
      expect (guest == :scored) == (fuel >= pick.pond.fare(seat % 3))
    }
  }
}

// These figures come from a separate model that only keeps counters.
test "a packed house left underfed loses on the last flight" {
  game = Game(Pick { pond: :mirror, team: :real, heat: 5 })
  expect Team.all.map(team => game.lily(team, :lock).guests.size) == [7, 17, 10, 15, 6]
  expect Team.all.map(team => game.final_points(team)) == [7, 1, 10, 5, 6]
  expect game.champions() == [:real]
}

test "all 66 tiles of the largest halo can be used, or left over" {
  game = Game(Pick { pond: :whisper, team: :inter, heat: 0, roots: [6, 6, 0, 0, 0] })
  expect game.lily(:inter, :full_time).gold.count(:left_over) == 66

  packed = game.lily(:dynamo, :pollen).gold
  expect (packed.count(:halo), packed.count(:burned), packed.eaten()) == (0, 32, 34)
}

// Games that go like the pick's own, except that one rival takes all that the four caught in the
// rush. So each rival's catch is larger in one of them, and smaller in the other three.
pub fn twins_of(pick: Pick) -> List<Game> {
  rivals = Team.all.filter(team => team != pick.team)
  rivals.map(taker => {
    var tallies = share_swarm(pick)
    for rival in rivals {
      uncounted = tallies[4][Int(rival)] - tallies[3][Int(rival)]
      tallies[4][Int(rival)] -= uncounted
      tallies[4][Int(taker)] += uncounted
    }

    play_out(pick, tallies)
  })
}
