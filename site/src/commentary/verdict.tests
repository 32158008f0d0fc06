import ../rules/picks { every_pick, every_single_night }
import ./figures { numbers_in, teams_in }

test "the summary says where a cold lily's tiles went" {
  expect summary(Game(Pick { pond: :frost, team: :padfield, heat: 6 }))
    == "You locked in 7 beetles, and 5 reached a white flower. 2 ran out of fuel and swam home. "
      + "The cold took 14 tiles. You had 4 tiles left over."
}

test "a draw isn't offered as a winning heat" {
  draw = WhatIf { heat: 2, guests: 5, points: 5, outcome: :drew }
  expect advice([draw, WhatIf { ..draw, heat: 3, outcome: :won }]) == "Only heat 3 wins here."
}

test "in every game, the report names the winners and gives the backed lily's figures" {
  for pick in every_pick() {
    played = Game(pick)
    (winners, title) = (played.champions(), headline(played))
    if winners.has(pick.team) {
      victory: Text = if pick.is_in_season { "win {pick.pond.title}!" } else { "win!" }
      expect teams_in(title) == [pick.team] and title.ends_with(victory) == (winners.size == 1)
    } else {
      expect teams_in(title) == winners and title.starts_with("Beaten by")
    }

    own = played.lily(pick.team, :full_time)
    losses = [own.guests.size - own.points(), own.gold.count(:shivered), own.gold.count(:left_over)]
    expect numbers_in(summary(played))
      == [own.guests.size, own.points()] + losses.filter(count => count > 0)
  }
}

test "in every game, the report's other heats score what they would if they were played" {
  set_time_limit(120s)
  for first in every_single_night().filter(pick => pick.heat == 0) {
    replays = List.filled_by(11, heat => Game(Pick { ..first, heat }))
    due = replays.map(replay => WhatIf {
      heat: replay.pick.heat,
      guests: replay.lily(first.team, :lock).guests.size,
      points: replay.final_points(first.team),
      outcome: replay.outcome(),
    })

    for replay in replays { expect what_ifs(replay.pick) == due }

    wins = replays.filter(replay => replay.champions() == [first.team])
    expect numbers_in(advice(due)) == wins.map(replay => Int(replay.pick.heat))
  }
}
