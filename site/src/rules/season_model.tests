// A plain version of "The season" in README.md, which plays every season that there is. It must
// share no code with the season that it checks.
import ./game { Challenger, Game, Pick }
import ./lily { Heat }
import ./model { Ending, endings_of }
import ./pond { Pond, Team }
import ./season { Season }

data Tally { team: Team, total: Int = 0, wins: Int = 0, banked: Int = 0 }

// Many seasons pass through the same night, so each is only played once.
type Nights { known: Map<Pick, List<Ending>> = Map() }

fn Nights.play(edit self, pick: Pick) -> List<Ending> {
  if @known.get(pick) is some(endings) { return endings }
  endings = endings_of(pick)
  @known[pick] = endings
  endings
}

fn fresh_tallies() -> List<Tally> { Team.all.map(team => Tally { team }) }

fn in_order(tallies: [Tally]) -> List<Tally> {
  tallies.sorted_by(tally => (-tally.total, -tally.wins, Int(tally.team)))
}

// The rounds are numbered from 0, and the player's heat is left at 0.
fn Nights.fixture(edit self, round: Int, team: Team, tallies: [Tally]) -> Pick {
  var pick = Pick { pond: Pond.all[round], team, heat: 0, is_in_season: true }
  if round == 0 { return pick }
  for at, tally in tallies { pick.roots[at] = tally.banked }

  rival = in_order(tallies.filter(tally => tally.team != team))[0].team
  trials = List.filled_by(11, heat => @play(Pick { ..pick, team: rival, heat })[Int(rival)].points)
  for heat in reverse 0..=10 {
    if trials[heat] == trials.max() { pick.challenger = Challenger { team: rival, heat } }
  }

  pick
}

fn Nights.tallies_after(edit self, pick: Pick, before: [Tally]) -> List<Tally> {
  endings = @play(pick)
  most = endings.map(ending => ending.points).max()
  var tallies: List<Tally> = before
  for at, edit tally in tallies {
    tally.total += endings[at].points
    if endings[at].points == most { tally.wins += 1 }
    tally.banked = if pick.pond == :gale { 0 } else { min(endings[at].in_halo, 6) }
  }

  tallies
}

fn Nights.explore(
  edit self,
  edit found: Map<Pick, List<Heat>>,
  team: Team,
  heats: [Heat],
  tallies: [Tally],
) {
  pick = @fixture(heats.size, team, tallies)
  if not found.has(pick) { found[pick] = heats }
  if heats.size == 4 { return }
  for heat in 0..=10 {
    after = @tallies_after(Pick { ..pick, heat }, tallies)
    @explore(edit found, team, heats + [heat], after)
  }
}

// Each round that any season can come to, at heat 0, with some earlier heats that lead to it.
pub fn every_fixture() -> Map<Pick, List<Heat>> {
  var nights = Nights {}, found = Map<Pick, List<Heat>>()
  for team in Team.all { nights.explore(edit found, team, [], fresh_tallies()) }
  found
}

// Holds a round and the table after it to the model, at each of the player's heats.
fn expect_round_as_modeled(edit nights: Nights, team: Team, earlier: [Heat]) {
  real = Season(team, earlier)
  var tallies = fresh_tallies()
  for round, heat in earlier {
    pick = Pick { ..nights.fixture(round, team, tallies), heat }
    expect real.finished[round].pick == pick
    tallies = nights.tallies_after(pick, tallies)
  }

  for heat in 0..=10 {
    played = Game(real.pick(heat))
    expect played.pick == Pick { ..nights.fixture(earlier.size, team, tallies), heat }

    rows = real.table_at(played, :full_time).map(row => Tally {
      team: row.team,
      total: row.total,
      wins: row.ponds_won,
      banked: played.banked(row.team),
    })

    expect rows == in_order(nights.tallies_after(played.pick, tallies))
  }
}

test "every round that a season can come to is set up and counted as README.md says" {
  set_time_limit(300s)
  var nights = Nights {}
  fixtures = every_fixture()
  expect 11 * fixtures.size == 1221
  for pick, earlier in fixtures { expect_round_as_modeled(edit nights, pick.team, earlier) }
}

test "a drawn season goes as README.md says" (team: Team, earlier: [Heat; 4]) {
  var nights = Nights {}
  expect_round_as_modeled(edit nights, team, earlier)
}
