// Where the audience sees the gold. What goes on inside a shut rival only shows once it reopens.
import ./beat { Beat }
import ./game { Game, follows_timetable, only_burns_at_dusk }
import ./gold { Gold, Pile }
import ./pond { Team }
import ./rulebook { look_alike }
import ./secrets { is_shut_rival }

// A shut rival's tiles stay where they were last seen.
pub fn visible_gold(game: Game, team: Team, beat: Beat) -> read Gold {
  claim result.roots == game.pick.roots[Int(team)] by { follows_timetable(game, team, :lock) }

  claim is_shut_rival(game, team, beat) or result == game.lily(team, beat).gold
  claim if is_shut_rival(game, team, beat) { result == game.lily(team, :rush).gold }

  game.lily(team, if is_shut_rival(game, team, beat) { :lock } else { beat }).gold
}

pub data Account { in_halos: Int = 0, with_shut_rivals: Int = 0, eaten: Int = 0, charted: Int = 0 }

spec fn total(account: Account) -> Int {
  account.in_halos + account.with_shut_rivals + account.eaten + account.charted
}

spec data Share { in_halos: Int, with_shut_rivals: Int, eaten: Int }

// What one team adds to the account. The rest of its tiles are charted.
spec fn share(game: Game, team: Team, beat: Beat) -> Share {
  seen = visible_gold(game, team, beat)
  with_shut_rivals = if is_shut_rival(game, team, beat) { seen.count(:halo) } else { 0 }
  Share { in_halos: seen.count(:halo) - with_shut_rivals, with_shut_rivals, eaten: seen.eaten() }
}

spec fn covers(account: Account, game: Game, teams: [Team], beat: Beat) -> Bool {
  account.in_halos == teams.sum(team => share(game, team, beat).in_halos)
    and account.with_shut_rivals == teams.sum(team => share(game, team, beat).with_shut_rivals)
    and account.eaten == teams.sum(team => share(game, team, beat).eaten)
}

pub fn account_at(game: Game, beat: Beat) -> Account {
  claim total(result) == 300 + game.pick.roots.sum()
  claim covers(result, game, Team.all, beat)

  var account = Account {}
  for done, team in Team.all {
    invariant total(account) == 60 * done + game.pick.roots[..done].sum()
    invariant covers(account, game, Team.all[..done], beat)

    seen = visible_gold(game, team, beat)

    // The piles that are added up below have all of this lily's tiles between them.
    proof gold.every_tile_is_counted_once(seen)
    if is_shut_rival(game, team, beat) {
      account.with_shut_rivals += seen.count(:halo)
    } else {
      account.in_halos += seen.count(:halo)
    }

    account.eaten += seen.eaten()
    account.charted += seen.count(:burned)
      + seen.count(:shivered)
      + seen.count(:flown)
      + seen.count(:left_over)
  }

  account
}

// The charts and the halos are drawn from these piles.
pub proof fn piles_keep_the_secret(one: Game, other: Game, team: Team, beat: Beat) {
  require look_alike(one, other) and beat.is_before(:reopening)
  claim every pile: Pile {
    visible_gold(one, team, beat).count(pile) == visible_gold(other, team, beat).count(pile)
  }

  claim visible_gold(one, team, beat).eaten() == visible_gold(other, team, beat).eaten()

  if team != one.pick.team {
    last_seen = if beat.is_before(:lock) { beat } else { Beat.lock }
    only_burns_at_dusk(one, team, last_seen)
    only_burns_at_dusk(other, team, last_seen)
  }
}

pub proof fn account_keeps_the_secret(one: Game, other: Game, beat: Beat) {
  require look_alike(one, other) and beat.is_before(:reopening)
  claim account_at(one, beat) == account_at(other, beat)

  prove every team: Team { share(one, team, beat) == share(other, team, beat) } by {
    piles_keep_the_secret(one, other, team, beat)
  }
}

pub proof fn all_is_charted_at_full_time(game: Game) {
  spec account = account_at(game, :full_time)
  claim account.charted == 300 + game.pick.roots.sum()
  claim account.in_halos == 0 and account.with_shut_rivals == 0 and account.eaten == 0

  prove every team: Team {
    share(game, team, :full_time).eaten == 0 and share(game, team, :full_time).in_halos == 0
  } by {
    follows_timetable(game, team, :full_time)
  }
}
