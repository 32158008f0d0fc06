// A season's table, which is worked out afresh from the points of the rounds that count.
import fields
import ./pond { Team }

// One round's points, for each team from left to right.
pub type Scores = [Int; 5]

// `points` has a figure for each round.
pub data Entry { team: Team, rank: Int, points: List<Int>, total: Int, ponds_won: Int }
pub Entry is fields.Fields

fn total(rounds: [Scores], team: Team) -> Int { rounds.sum(scores => scores[Int(team)]) }

fn ponds_won(rounds: [Scores], team: Team) -> Int {
  rounds.count(scores => scores.all(points => points <= scores[Int(team)]))
}

// The lower of two keys is the better.
fn sort_key(rounds: [Scores], team: Team) -> (Int, Int) {
  (-total(rounds, team), -ponds_won(rounds, team))
}

spec fn is_ahead(one: Entry, other: Entry) -> Bool {
  one.total > other.total or (one.total == other.total and one.ponds_won > other.ponds_won)
}

fn entry(rounds: [Scores], team: Team) -> Entry {
  Entry {
    team,
    rank: 1 + Team.all.count(other => sort_key(rounds, other) < sort_key(rounds, team)),
    points: rounds.map(scores => scores[Int(team)]),
    total: total(rounds, team),
    ponds_won: ponds_won(rounds, team),
  }
}

pub fn table_of(rounds: [Scores]) -> List<Entry> {
  claim is_permutation(result.map(row => row.team), Team.all)

  // Each round counts once, and a shared win counts as a win.
  claim every row in result {
    row.points == rounds.map(scores => scores[Int(row.team)])
      and row.total == row.points.sum()
      and row.ponds_won
        == rounds.count(scores => not scores.any(other => other > scores[Int(row.team)]))
  }

  claim every row in result { row.rank == 1 + result.count(other => is_ahead(other, row)) }

  // Lilies that are level are listed from left to right.
  claim every at in 1..result.size {
    is_ahead(result[at - 1], result[at])
      or (not is_ahead(result[at], result[at - 1])
        and Int(result[at - 1].team) < Int(result[at].team))
  }

  Team.all.sorted_by(team => sort_key(rounds, team)).map(team => entry(rounds, team))
}

pub fn ranked_first(entries: [Entry]) -> List<Team> {
  entries.filter(row => row.rank == 1).map(row => row.team)
}
