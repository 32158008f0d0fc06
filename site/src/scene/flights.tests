import ../rules/picks { every_pick }
import ../rules/secrets { are_catches_secret }
import ./petals { look_between }

test "in every game, the player's beetles stay behind the petals while they shut, stay shut and part" {
  for pick in every_pick() {
    played = Game(pick)
    for moment in Beat.all.filter(moment => are_catches_secret(moment)) {
      for seat in 0..played.lily(pick.team, :lock).guests.size {
        for progress in [0.0, 0.3, 0.6, 0.99] {
          pose = pose_at(played, Playhead { beat: moment, progress }, pick.team, seat)
            else panic("a guest is missing")
          offset = pose.at - berth(pick.team) - chamber
          expect point(offset.x / 48.0, offset.y / 38.0).length() < 1.0 and not pose.is_flying
        }
      }
    }
  }
}

test "in every game, an open rival shows its counted beetles, and no others until it reopens" {
  set_time_limit(120s)
  for pick in every_pick() {
    played = Game(pick)
    for moment in Beat.all[Int(Beat.third_wave)..Int(Beat.reopening)] {
      for step in 0..20 {
        now = Playhead { beat: moment, progress: F64(step) / 20.0 }
        for rival in Team.all {
          if rival != pick.team { expect_only_counted_guests(played, now, rival) }
        }
      }
    }
  }
}

fn expect_only_counted_guests(played: Game, now: Playhead, rival: Team) {
  (before, after) = (played.lily(rival, now.beat).bloom, played.lily(rival, now.beat.next()).bloom)
  openness = look_between(before, after, now.progress).openness
  is_reopening = after == :pink and openness > 0.0
  for seat in 0..played.lily(rival, :lock).guests.size {
    pose = pose_at(played, now, rival, seat) else Pose { at: berth(rival), angle: 0.0, scale: 0.0 }

    // At a smaller scale, a beetle covers much less than a pixel.
    is_in_sight = pose.scale > 0.01
    if seat < played.lily(rival, :third_wave).guests.size {
      expect is_in_sight == (openness > 0.0) and not pose.is_flying
      expect openness < 0.5 or pose.scale > 0.85
    } else if not is_reopening {
      expect not is_in_sight or (pose.is_flying and now.beat.is_before(:rush))
    }
  }
}

test "Dynamo isn't empty when its pink petals have nearly opened" {
  played = Game(game.Pick { pond: :mirror, team: :real, heat: 5 })
  now = Playhead { beat: :pollen, progress: 0.5 }
  expect look_between(:ripe, :pink, now.progress).openness == 0.8
  for seat in 0..9 {
    expect pose_at(played, now, :dynamo, seat) is some(pose) and pose.scale > 0.85
  }
}

pub fn is_in_flower(at: Point, foot: Point, scale: F64) -> Bool {
  (at - foot - chamber * scale).length() < 60.0 * scale
}

test "in every game, a beetle is in its own flower, in the one that it scored in, or in none" {
  set_time_limit(120s)
  for pick in every_pick() {
    played = Game(pick)
    for moment in Beat.all {
      for team in Team.all {
        for seat, guest in played.lily(team, moment).guests {
          pose =
            pose_at(played, Playhead { beat: moment }, team, seat) else panic("a guest is missing")
          expect pose.is_flying == (guest == :flying)
          if pose.is_flying { continue }
          for host in Team.all {
            expect is_in_flower(pose.at, berth(host), 1.0) == (guest == :inside and host == team)
          }

          for leg, fresh in fresh_flowers {
            expect is_in_flower(pose.at, fresh.foot, fresh.scale)
              == (guest == :scored and seat % 3 == leg)
          }
        }
      }
    }
  }
}

test "no beetle jumps where one beat ends and the next begins" (
  pick: game.Pick,
  moment: Beat,
  team: Team,
) {
  played = Game(pick)
  for seat in 0..25 {
    ending = pose_at(played, Playhead { beat: moment, progress: 1.0 }, team, seat)
    expect ending == pose_at(played, Playhead { beat: moment.next() }, team, seat)
  }
}
