// The long wait. The commentators can see into the player's flower, but for the rivals they have
// only the clues and the last count.
import ../rules/clues { Clue }
import ../rules/game { Game }
import ../rules/pond { Team, comfortable_degrees }
import ../rules/secrets { last_count }
import ./call { Call, Leaders, beetles, fullest, leaders, names, tiles }

fn rivals(game: Game) -> List<Team> { Team.all.filter(team => team != game.pick.team) }

fn suspects(game: Game, clue: Clue) -> Leaders {
  leaders(rivals(game), team => clue.reading(game, team))
}

pub fn lock(game: Game) -> Call {
  best = fullest(game, last_count)
  Call {
    headline: "The petals shut",
    jacana: "That's the lock-in! {names(best.teams)} led the last count on {best.figure}, but who has what now?",
    caiman: "Nobody gets out until tomorrow evening. I suggest that we stay calm.",
  }
}

pub fn supper(game: Game) -> Call {
  (pond, own) = (game.pick.pond, game.lily(game.pick.team, :lock))
  larder = tiles(own.gold.count(:halo))
  Call {
    headline: "Inside your flower",
    jacana: if own.guests.is_empty() {
      "Our petal camera shows {larder} on the table, and nobody has come!"
    } else {
      "Our petal camera shows {beetles(own.guests.size)} sitting down to {larder}!"
    },
    caiman: "Each beetle needs {pond.fare(0)} to {pond.fare(2)} tiles for tomorrow's flight.",
    focus: game.pick.team,
  }
}

pub fn sag(game: Game) -> Call {
  lowest = suspects(game, :sag)
  Call {
    headline: "Is that a sag?",
    jacana: "{names(lowest.teams)} are riding {lowest.figure} mm low in the water. That has to be beetles, doesn't it?",
    caiman: "Or dew.",
    focus: lowest.teams.first(),
  }
}

pub fn rustles(game: Game) -> Call {
  loudest = suspects(game, :rustles)
  agrees = loudest.teams == suspects(game, :sag).teams
  Call {
    headline: "Rustling! We have rustling!",
    jacana: "The hydrophone has {loudest.figure} rustles a minute from {names(loudest.teams)}! "
      + (if agrees { "First the sag, and now this!" } else { "That's not what the sag said!" }),
    caiman: "Some of that was a catfish.",
    focus: loudest.teams.first(),
  }
}

pub fn thermometer(game: Game) -> Call {
  cold = Team.all.filter(team => Clue.thermometer.reading(game, team) < comfortable_degrees)
  lost = game.lily(game.pick.team, :chill).gold.count(:shivered)
  Call {
    headline: "The air is down to {game.pick.pond.low}°C!",
    jacana: if cold.is_empty() {
      "And not one flower is below {comfortable_degrees}°C! Nobody's shivering! What does it MEAN?"
    } else {
      "{names(cold)} are below {comfortable_degrees}°C! Anyone in there is shivering their supper away!"
    },
    caiman: if lost == 0 { "It has cost you nothing." } else { "It has cost you {tiles(lost)}." },
  }
}

pub fn breakfast(game: Game) -> Call {
  own = game.lily(game.pick.team, :dawn)
  left = own.gold.count(:halo)
  bellies = List.filled_by(own.guests.size, seat => own.gold.count(:belly(seat)))
  Call {
    headline: if left == 0 {
      "Dawn, and your larder is BARE!"
    } else {
      "Dawn, and I have not slept!"
    },
    jacana: "That's {tiles(left)} left for {beetles(own.guests.size)}, with two meals still to serve!",
    caiman: if bellies.min() is some(least) {
      "Your hungriest guest is carrying {tiles(least)}. The far flower takes {game.pick.pond.fare(2)}."
    } else {
      "It's very peaceful in there."
    },
    focus: game.pick.team,
  }
}

pub fn chews(game: Game) -> Call {
  silent = rivals(game).filter(team => Clue.chews.reading(game, team) == 0)
  if not silent.is_empty() {
    return Call {
      headline: "The chewing has STOPPED!",
      jacana: "Not a crunch from {names(silent)}! NOTHING! Is this microphone even ON?",
      caiman: "It's on. They've run out of food.",
      focus: silent.last(),
    }
  }

  loudest = suspects(game, :chews)
  Call {
    headline: "Every rival is STILL CHEWING!",
    jacana: "{loudest.figure} chews a minute from {names(loudest.teams)}! WHERE are they PUTTING it?",
    caiman: "You're standing on my head.",
    focus: loudest.teams.first(),
  }
}

pub fn stare(game: Game) -> Call {
  watched = suspects(game, :stare)
  Call {
    headline: "THE HERON KNOWS SOMETHING!",
    jacana: "A HERON just stared at {names(watched.teams)} for {watched.figure} SECONDS! TEAR UP THE TABLE!",
    caiman: "It's a heron. Staring is all that it does.",
    focus: watched.teams.first(),
  }
}

pub fn pollen(game: Game) -> Call {
  own = game.lily(game.pick.team, :pollen)
  Call {
    headline: "POLLEN! POLLEN EVERYWHERE!",
    jacana: "You have {beetles(own.guests.size)} dusted, with {tiles(own.gold.eaten())} on board! OPEN THE PETALS!",
    caiman: "None of it counts until they're inside a fresh white flower.",
    focus: game.pick.team,
  }
}
