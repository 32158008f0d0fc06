// The second evening: the count, the last flight and the result.
import ../rules/beat { Beat }
import ../rules/game { Game }
import ../rules/pond { Team }
import ./call { Call, beetles, fullest, lead_phrase, leaders, names, points, tiles }

pub fn count(game: Game) -> Call {
  best = fullest(game, :reopening)
  Call {
    headline: "Pink petals, and here's the count",
    jacana: "The biggest catch goes to {names(best.teams)}, with {beetles(best.figure)}!",
    caiman: "You have {game.lily(game.pick.team, :reopening).guests.size}. Nobody has a point yet.",
  }
}

pub fn take_off(game: Game) -> Call {
  pond = game.pick.pond
  Call {
    headline: "And they're off!",
    jacana: "All {beetles(pond.swarm)} are in the air, and three fresh white flowers are waiting!",
    caiman: "It's {tiles(pond.fare(0))} to the near one, {pond.fare(1)} to the middle and {pond.fare(2)} to the far.",
  }
}

pub fn leg(game: Game, beat: Beat, headline: Str) -> Call {
  before = beat.previous()
  scored = Team.all.sum(team => game.lily(team, beat).points() - game.lily(team, before).points())
  fallen = Team.all.sum(team => game.lily(team, beat).ditched() - game.lily(team, before).ditched())
  best = leaders(Team.all, team => game.lily(team, beat).points())
  earlier = leaders(Team.all, team => game.lily(team, before).points())
  splashes = if fallen == 0 { "not one splash" } else { "{fallen} in the water" }
  own = game.lily(game.pick.team, beat)
  Call {
    headline,
    jacana: "{scored} in, and {splashes}! {names(best.teams)} {lead_phrase(best, earlier)}, on {points(best.figure)}!",
    caiman: "You have {points(own.points())}, "
      + (if own.flying() == 0 {
        "and nobody left in the air."
      } else {
        "with {own.flying()} still flying."
      }),
  }
}

pub fn full_time(game: Game) -> Call {
  best = leaders(Team.all, team => game.final_points(team))
  packed = fullest(game, :reopening)
  beaten = packed.teams.filter(team => not best.teams.has(team))
  verb = if best.teams.size == 1 { "win" } else { "share" }
  Call {
    headline: "Full time",
    jacana: "{names(best.teams)} {verb} {game.pick.pond.title}, on {points(best.figure)}!",
    caiman: if beaten.is_empty() {
      "The biggest catch came out on top. It does happen."
    } else {
      "{names(beaten)} locked in {beetles(packed.figure)} and lost. Feed your guests."
    },
  }
}
