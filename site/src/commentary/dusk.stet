// The first evening, when everything is still in plain sight.
import ../rules/beat { Beat }
import ../rules/game { Game }
import ../rules/gold { usual_halo }
import ../rules/pond { Team }
import ../rules/rulebook { look_alike }
import ../rules/secrets { counted_guests }
import ./call { Call, beetles, fullest, lead_phrase, leaders, names, tiles }

pub fn welcome(game: Game) -> Call {
  Call {
    headline: "Welcome to {game.pick.pond.title}",
    jacana: "Five buds on the water, and {beetles(game.pick.pond.swarm)} waking up in the forest!",
    caiman: if game.pick.roots.all(roots => roots == 0) {
      "Each halo is {tiles(usual_halo)} of energy. Nobody gets any more."
    } else {
      "Each halo is {tiles(usual_halo)}, plus what it just banked. Yours has {game.pick.halo_of(game.pick.team)}."
    },
  }
}

pub fn team_sheets(game: Game) -> Call {
  hottest = leaders(Team.all, team => game.pick.heat_of(team))
  introduction = if game.pick.challenger is some(rival) {
    " Meet your challenger: {rival.team.short_title}, at heat {rival.heat}!"
  } else {
    ""
  }

  Call {
    headline: "The team sheets are in",
    jacana: "{names(hottest.teams)} will burn hottest tonight, at heat {hottest.figure}!{introduction}",
    caiman: "You're backing {game.pick.team.short_title} at heat {game.pick.heat}. What they burn, they can't serve.",
  }
}

pub fn opening(game: Game) -> Call {
  (team, heat) = (game.pick.team, game.pick.heat)
  Call {
    headline: "White petals, and we're under way",
    jacana: "{team.title} unfurl, and " + match heat {
      0 => "they're stone cold! They won't burn a single tile!"
      1..=3 => "that's a whisper of pineapple, at {tiles(heat)} a wave."
      4..=7 => "smell that pineapple! That's {tiles(heat)} a wave!"
      else => "my eyes are watering! That's {tiles(heat)} a wave!"
    },
    caiman: "Warmth lifts the scent, and the scent brings the beetles.",
    focus: team,
  }
}

pub fn wave(game: Game, beat: Beat, headline: Str, scene: Str) -> Call {
  (best, earlier) = (fullest(game, beat), fullest(game, beat.previous()))
  own = game.lily(game.pick.team, beat)
  Call {
    headline,
    jacana: "{scene} {names(best.teams)} {lead_phrase(best, earlier)}, on {beetles(best.figure)}!",
    caiman: "Your lily has {beetles(own.guests.size)} to show for {tiles(own.gold.count(:burned))}.",
  }
}

pub proof fn wave_keeps_the_secret(one: Game, other: Game, beat: Beat, headline: Str, scene: Str) {
  require look_alike(one, other) and beat.is_before(:rush)
  claim wave(one, beat, headline, scene) == wave(other, beat, headline, scene)

  prove beat.minutes() <= 20 * 60 and beat.previous().minutes() <= 20 * 60
  prove identical(fullest(one, beat), fullest(other, beat))
  prove identical(fullest(one, beat.previous()), fullest(other, beat.previous()))
  prove one.lily(one.pick.team, beat) == other.lily(other.pick.team, beat)
  prove one.lily(one.pick.team, beat).gold.count(:burned)
    == other.lily(other.pick.team, beat).gold.count(:burned)
}

pub fn rush(game: Game) -> Call {
  counted = Team.all.sum(team => counted_guests(game, team))
  Call {
    headline: "Here comes the rush!",
    jacana: "{beetles(game.pick.pond.swarm - counted)} at once, out of the right bank! I've lost count!",
    caiman: "I only watched yours. That makes {game.lily(game.pick.team, :rush).guests.size}.",
  }
}
