// What the audience can't know of a rival, in the order in which it goes out of sight. All of it
// is revealed at the reopening.
import ./beat { Beat }
import ./game { Game, follows_timetable }
import ./pond { Team }
import ./rulebook

// The count at 20:00 is the last that anyone can make of a rival's guests.
pub const last_count = Beat.third_wave

pub fn counted_guests(game: Game, team: Team) -> Int { game.lily(team, last_count).guests.size }

// From 20:40. The rush is too quick to count, and then the petals are in the way.
pub fn are_catches_secret(beat: Beat) -> Bool {
  claim result == rulebook.is_secret_at(beat)

  last_count.is_before(beat) and beat.is_before(:reopening)
}

// The player can see into their own flower.
pub fn is_catch_secret(game: Game, team: Team, beat: Beat) -> Bool {
  team != game.pick.team and are_catches_secret(beat)
}

// From 21:15, nothing that goes on inside a rival can be seen.
pub fn is_shut_rival(game: Game, team: Team, beat: Beat) -> Bool {
  claim result == (team != game.pick.team and game.lily(team, beat).bloom is :shut | :ripe) by {
    follows_timetable(game, team, beat)
  }

  is_catch_secret(game, team, beat) and not beat.is_before(:lock)
}

// From 04:00. Until then, everyone knows that nobody has shivered.
pub fn is_shivering_secret(game: Game, team: Team, beat: Beat) -> Bool {
  is_shut_rival(game, team, beat) and not beat.is_before(:chill)
}

// The beetles of the rush burrow at once, and the counted ones show until the petals shut.
pub fn is_beetle_out_of_sight(game: Game, team: Team, beat: Beat, seat: Int) -> Bool {
  is_shut_rival(game, team, beat)
    or (is_catch_secret(game, team, beat) and seat >= counted_guests(game, team))
}
