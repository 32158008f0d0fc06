import ./season_table { ranked_first }

fn round_of(team: Team, heats: [Heat]) -> Game {
  Game(Season(team, heats[..heats.size - 1]).pick(heats[heats.size - 1]))
}

fn table_in(team: Team, heats: [Heat], beat: Beat = :full_time) -> List<Entry> {
  Season(team, heats[..heats.size - 1]).table_at(round_of(team, heats), beat)
}

fn listed(entries: [Entry]) -> Text {
  entries.map(row => "{row.team.short_title} {row.total} ({row.ponds_won})").join(", ")
}

fn halos(played: Game) -> List<Int> {
  Team.all.map(team => played.lily(team, :afternoon).gold.count(:halo))
}

fn banks(played: Game) -> List<Int> { Team.all.map(team => Int(played.banked(team))) }

test "a lily banks up to six from its halo, and nothing from its beetles" {
  first = round_of(:real, [5])
  expect first.pick.pond == :mirror and first.pick.challenger is none
  expect scores_of(first) == [7, 1, 10, 5, 6] and banks(first) == [2, 0, 0, 0, 6]
  expect first.lily(:real, :full_time).gold.count(:left_over) == 11
  expect first.lily(:padfield, :far_leg).gold.count(:halo) == 16
  expect halos(round_of(:real, [5, 8])) == [62, 60, 60, 60, 66]
}

test "a single night banks nothing, and nor does the last round" {
  expect banks(Game(Pick { pond: :mirror, team: :real, heat: 5 })) == [0; 5]

  last = round_of(:real, [5, 8, 2, 9, 4])
  expect last.lily(:padfield, :far_leg).gold.count(:halo) > 0 and banks(last) == [0; 5]
}

test "the challenger takes the lower of two best heats, wherever the player's is set" {
  second = Season(:real, [5]).pick(each(0..=10))
  expect second.challenger == Challenger { team: :inter, heat: 7 }
  expect backed_points(Pick { pond: :frost, team: :inter, heat: each(7, 8), roots: second.roots })
    == 7
}

test "of two level rivals, the one on the left is the challenger" {
  expect listed(table_in(:inter, [0])).starts_with("Real 7 (1), Padfield 7 (1)")
  expect round_of(:inter, [0, 0]).pick.challenger == Challenger { team: :real, heat: 8 }
}

test "the round in play counts only at its full time" {
  expect listed(table_in(:real, [5, 8]))
    == "Real 17 (2), Inter 13 (0), Sporting 11 (0), Padfield 8 (0), Dynamo 5 (0)"
  for beat in Beat.all[..Int(Beat.full_time)] {
    expect table_in(:real, [5, 8], beat) == table_in(:real, [5])
  }
}

test "Real can win all five ponds" {
  last = round_of(:real, [5, 8, 2, 9, 4])
  expect last.pick.pond == :gale and halos(last) == [60, 60, 60, 62, 66]
  expect Team.all.map(team => last.pick.heat_of(team)) == [4, 7, 4, 6, 2]
  expect scores_of(last) == [8, 3, 8, 5, 6]
  expect listed(table_in(:real, [5, 8, 2, 9, 4]))
    == "Real 41 (5), Inter 36 (2), Padfield 24 (0), Sporting 21 (0), Dynamo 14 (0)"
}

test "winning the last pond doesn't win the season" {
  last = round_of(:real, [5; 5])
  expect last.champions() == [:real] and last.final_points(:real) == 9
  expect listed(table_in(:real, [5; 5])).starts_with("Inter 37 (3), Real 34 (2)")
}

test "ponds won settle a level season, and if they're level too then both are crowned" {
  settled = table_in(:real, [5, 8, 0, 6, 4])
  expect listed(settled[..2]) == "Real 37 (3), Inter 37 (2)" and ranked_first(settled) == [:real]

  shared = table_in(:real, [5, 8, 2, 4, 6])
  expect listed(shared).starts_with("Inter 37 (3), Real 37 (3), Padfield 25")
  expect ranked_first(shared) == [:inter, :real] and shared[2].rank == 3
}

table winning_heats(team: Team) -> [Heat; 5] {
  :inter    => [4, 6, 4, 9, 4]
  :dynamo   => [4, 8, 2, 6, 4]
  :real     => [2, 9, 2, 9, 4]
  :sporting => [2, 6, 2, 9, 4]
  :padfield => [0, 6, 3, 6, 4]
}

test "each lily can win a season outright" {
  for team in Team.all {
    expect ranked_first(table_in(team, winning_heats(team))) == [team]
  }
}

test "no lily finishes first, or wins all five ponds, by playing one heat throughout" {
  (team, heat) = (Team.all[each(0..5)], each(0..=10))
  expect table_in(team, [heat; 5])
    .any(row => row.team == team and row.rank > 1 and row.ponds_won < 5)
}
