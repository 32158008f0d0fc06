// Each game is shown beside its twins, in which the rivals caught other numbers in the rush.
// Anything that tells them apart before the reopening has given a catch away.
import ./commentary/script { call_at }
import ./panels/account_line { AccountLine }
import ./rules/account { account_at }
import ./rules/beat { Beat }
import ./rules/game { Game, twins_of }
import ./rules/picks { every_pick }
import ./rules/playhead { Playhead }
import ./rules/pond { Team }
import ./scene/beetles { Beetles }
import ./scene/camera { Camera }
import ./scene/geometry { point }
import ./scene/gilding { Charts }
import ./scene/overlays { Scent }
import ./scene/petals { look_between }
import ./scene/plates { Captions }
import ./scene/tile_paths { tiles_of }

const secret_beats: List<Beat> = Beat.all[Int(Beat.rush)..Int(Beat.reopening)]

// The thermometer is a clue too, but it only goes by the heat.
const hinting_beats: List<Beat> = [:midnight, :small_hours, :noon, :siesta]

// The real camera follows the commentary, and so the clues.
const wide_shot = Camera { zoom: 1.0, shift: point(0.0, 0.0) }

fn expect_alike<M: Copy, T: Equal>(moments: [M], shown: fn(Game, M) -> T) {
  for pick in every_pick() {
    (played, twins) = (Game(pick), twins_of(pick))
    for moment in moments {
      expected = shown(played, moment)
      for twin in twins { expect shown(twin, moment) == expected }
    }
  }
}

// From the end of the rush to the last instant at which the petals are drawn quite shut.
fn secret_moments() -> List<Playhead> {
  night = secret_beats
    .filter(moment => moment != :pollen)
    .flat_map(moment => [Playhead { beat: moment }, Playhead { beat: moment, progress: 0.5 }])
  parting = List.filled_by(100, step => Playhead { beat: :pollen, progress: F64(step) / 100.0 })
  night + parting.filter(now => look_between(:ripe, :pink, now.progress).openness == 0.0)
}

test "a twin has the same count at 20:00, and then another catch for every rival" {
  set_time_limit(120s)
  for pick in every_pick() {
    played = Game(pick)
    for twin in twins_of(pick) {
      for team in Team.all {
        expect twin.lily(team, :third_wave) == played.lily(team, :third_wave)
        is_same = twin.lily(team, :lock).guests == played.lily(team, :lock).guests
        expect is_same == (team == pick.team)
      }
    }
  }
}

test "in every game, the account and the charts keep the rivals' catches secret" {
  set_time_limit(480s)
  expect_alike(
    secret_beats,
    (played, moment) => AccountLine.html(account_at(played, moment)).into_text(),
  )
  expect_alike(secret_beats, (played, moment) => Charts.html(played, moment).into_text())
}

test "in every game, the commentary and the captions keep them secret between the hints" {
  set_time_limit(480s)
  moments = secret_beats.filter(moment => not hinting_beats.has(moment))
  expect_alike(moments, call_at)
  expect_alike(moments, (played, moment) => Captions.html(played, moment).into_text())
}

test "in every game, the gold tiles keep them secret until the petals part" {
  set_time_limit(480s)
  expect_alike(
    secret_moments(),
    (played, now) => Team.all.map(team => tiles_of(played, now, wide_shot, team)),
  )
}

test "in every game, the beetles and the scent keep them secret until the petals part" {
  set_time_limit(480s)
  expect_alike(secret_moments(), (played, now) => Scent.html(played, now).into_text())
  expect_alike(secret_moments(), (played, now) => Beetles.html(played, now).into_text())
}
