fn places(rounds: [Scores]) -> List<(Int, Team, Int, Int)> {
  table_of(rounds).map(row => (row.rank, row.team, row.total, row.ponds_won))
}

test "before any round, all five are level on nothing" {
  expect places([]) == Team.all.map(team => (1, team, 0, 0))
}

test "level lilies share a rank, and are listed from left to right" {
  expect places([[7, 2, 6, 5, 6]]) == [
    (1, :inter, 7, 1), (2, :real, 6, 0), (2, :padfield, 6, 0), (4, :sporting, 5, 0),
    (5, :dynamo, 2, 0),
  ]
}

test "the total comes first and then the ponds won, where a shared win counts" {
  rounds: List<Scores> = [[0, 4, 5, 0, 5], [0, 4, 1, 0, 5], [11, 2, 4, 0, 0]]
  expect places(rounds) == [
    (1, :inter, 11, 1), (2, :padfield, 10, 2), (3, :real, 10, 1), (4, :dynamo, 10, 0),
    (5, :sporting, 0, 0),
  ]
  expect table_of(rounds)[2].points == [5, 1, 4]
}

test "several can be ranked first" {
  expect ranked_first(table_of([[1, 3, 0, 2, 0], [1, 2, 0, 3, 0]])) == [:dynamo, :sporting]
}
