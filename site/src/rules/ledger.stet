// Where the audience sees the gold. What goes on inside a closed rival only shows once it reopens.
import ./beat { Beat }
import ./game { Game }
import ./gold { Gold }
import ./pond { Team }

pub fn is_sealed(game: Game, team: Team, beat: Beat) -> Bool {
  team != game.pick.team and not beat.is_before(:lock) and beat.is_before(:reopening)
}

// A sealed lily's tiles stay where they were last seen.
pub fn visible_gold(game: Game, team: Team, beat: Beat) -> read Gold {
  game.lily(team, if is_sealed(game, team, beat) { :lock } else { beat }).gold
}

pub data Ledger { stored: Int = 0, sealed: Int = 0, eaten: Int = 0, charted: Int = 0 }

spec fn total(ledger: Ledger) -> Int {
  ledger.stored + ledger.sealed + ledger.eaten + ledger.charted
}

pub fn ledger_at(game: Game, beat: Beat) -> Ledger {
  claim total(result) == 300

  var ledger = Ledger {}
  for done, team in Team.all {
    invariant total(ledger) == 60 * done

    seen = visible_gold(game, team, beat)
    proof gold.every_tile_is_counted_once(seen)
    if is_sealed(game, team, beat) {
      ledger.sealed += seen.count(:store)
    } else {
      ledger.stored += seen.count(:store)
    }

    ledger.eaten += seen.eaten()
    ledger.charted += seen.count(:burned)
      + seen.count(:shivered)
      + seen.count(:flown)
      + seen.count(:spare)
  }

  ledger
}
