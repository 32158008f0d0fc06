// What's said at each beat. Every figure and name in it is read from the game.
import ../rules/beat { Beat }
import ../rules/clues { read_alike }
import ../rules/game { Game }
import ../rules/rulebook { look_alike }
import ../rules/secrets { last_count }
import ./call { Call, fullest }
import ./dusk
import ./flight
import ./lock_in

pub fn call_at(game: Game, beat: Beat) -> Call {
  match beat {
    :afternoon => dusk.welcome(game)
    :sunset => dusk.team_sheets(game)
    :opening => dusk.opening(game)
    :first_wave => dusk.wave(game, beat, "The first wave", "Scouts, from the left bank!")
    :second_wave => dusk.wave(game, beat, "The second wave", "Word has got round the forest.")
    :third_wave => dusk.wave(game, beat, "The third wave", "They're going in head first!")
    :rush => dusk.rush(game)
    :lock => lock_in.lock(game)
    :supper => lock_in.supper(game)
    :midnight => lock_in.sag(game)
    :small_hours => lock_in.rustles(game)
    :chill => lock_in.thermometer(game)
    :dawn => lock_in.breakfast(game)
    :noon => lock_in.chews(game)
    :siesta => lock_in.stare(game)
    :pollen => lock_in.pollen(game)
    :reopening => flight.count(game)
    :take_off => flight.take_off(game)
    :near_leg => flight.leg(game, beat, "At the near flower")
    :middle_leg => flight.leg(game, beat, "At the middle flower")
    :far_leg => flight.leg(game, beat, "At the far flower")
    :full_time => flight.full_time(game)
  }
}

pub type Mood = calm | tense | frantic

pub table mood_at(beat: Beat) -> Mood {
  :small_hours or :chill or :dawn => :tense
  :noon or :siesta or :pollen     => :frantic
  else                            => :calm
}

// Before the reopening, all that the commentators know of a rival's catch is the clues so far. That
// goes for where they send the camera too.
pub proof fn commentary_keeps_the_secret(one: Game, other: Game, beat: Beat) {
  require look_alike(one, other) and read_alike(one, other, beat) and beat.is_before(:reopening)
  claim call_at(one, beat) == call_at(other, beat)

  match beat {
    :afternoon => { prove dusk.welcome(one) == dusk.welcome(other) }
    :sunset => { prove dusk.team_sheets(one) == dusk.team_sheets(other) }
    :opening => { prove dusk.opening(one) == dusk.opening(other) }
    :first_wave | :second_wave | :third_wave => {
      prove every headline: Text {
        every scene: Text {
          dusk.wave(one, beat, headline, scene) == dusk.wave(other, beat, headline, scene)
        }
      } by {
        dusk.wave_keeps_the_secret(one, other, beat, headline, scene)
      }
    }
    :rush => { prove dusk.rush(one) == dusk.rush(other) }
    :lock => {
      // This call goes by nothing but the leaders at 20:00.
      prove identical(fullest(one, last_count), fullest(other, last_count))
      prove lock_in.lock(one) == lock_in.lock(other)
    }
    :supper => { prove lock_in.supper(one) == lock_in.supper(other) }
    :midnight => { prove lock_in.sag(one) == lock_in.sag(other) }
    :small_hours => { prove lock_in.rustles(one) == lock_in.rustles(other) }
    :chill => { prove lock_in.thermometer(one) == lock_in.thermometer(other) }
    :dawn => { prove lock_in.breakfast(one) == lock_in.breakfast(other) }
    :noon => { prove lock_in.chews(one) == lock_in.chews(other) }
    :siesta => { prove lock_in.stare(one) == lock_in.stare(other) }
    else => { prove lock_in.pollen(one) == lock_in.pollen(other) }
  }
}
