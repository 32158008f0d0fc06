// A season's table, which is worked out afresh from the points of the rounds that count.
import fields
import ./pond { Team }

// One round's points, for each team from left to right.
pub type Scores = [Int; 5]

// `points` has a figure for each round.
pub data Entry { team: Team, rank: Int, points: List<Int>, total: Int, ponds_won: Int }
pub Entry is fields.Fields

fn total(rounds: [Scores], team: Team) -> Int { rounds.sum(scores => scores[Int(team)]) }

fn ponds_won(rounds: [Scores], team: Team) -> Int {
  rounds.count(scores => scores.all(points => points <= scores[Int(team)]))
}

// The lower of two keys is the better.
fn sort_key(rounds: [Scores], team: Team) -> (Int, Int) {
  (-total(rounds, team), -ponds_won(rounds, team))
}

spec fn is_ahead(rounds: [Scores], one: Team, other: Team) -> Bool {
  lead = total(rounds, one) - total(rounds, other)
  lead > 0 or (lead == 0 and ponds_won(rounds, one) > ponds_won(rounds, other))
}

// Lilies that are level are listed from left to right.
spec fn is_listed_before(rounds: [Scores], one: Team, other: Team) -> Bool {
  is_ahead(rounds, one, other) or (not is_ahead(rounds, other, one) and Int(one) < Int(other))
}

fn rank(rounds: [Scores], team: Team) -> Int {
  claim result == 1 + Team.all.count(other => is_ahead(rounds, other, team))

  1 + Team.all.count(other => sort_key(rounds, other) < sort_key(rounds, team))
}

fn listing(rounds: [Scores]) -> List<Team> {
  claim is_permutation(result, Team.all)
  claim every at in 1..result.size { is_listed_before(rounds, result[at - 1], result[at]) }

  Team.all.sorted_by(team => sort_key(rounds, team))
}

pub fn table_of(rounds: [Scores]) -> List<Entry> {
  claim is_permutation(result.map(row => row.team), Team.all)

  // Each round counts once, and a shared win counts as a win.
  claim every row in result {
    row.points == rounds.map(scores => scores[Int(row.team)])
      and row.total == row.points.sum()
      and row.ponds_won
        == rounds.count(scores => not scores.any(other => other > scores[Int(row.team)]))
  }

  // The ranks and the order go by the figures that are shown.
  claim every row in result {
    row.total == total(rounds, row.team)
      and row.ponds_won == ponds_won(rounds, row.team)
      and row.rank == rank(rounds, row.team)
  }

  claim every at in 1..result.size {
    is_listed_before(rounds, result[at - 1].team, result[at].team)
  }

  listing(rounds).map(team => Entry {
    team,
    rank: rank(rounds, team),
    points: rounds.map(scores => scores[Int(team)]),
    total: total(rounds, team),
    ponds_won: ponds_won(rounds, team),
  })
}

pub fn ranked_first(entries: [Entry]) -> List<Team> {
  claim every team: Team {
    result.has(team) == any row in entries { row.team == team and row.rank == 1 }
  }

  entries.filter(row => row.rank == 1).map(row => row.team)
}
