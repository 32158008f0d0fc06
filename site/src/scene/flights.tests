import ../rules/picks { every_pick }

test "in every game, the player's beetles stay behind the petals while they shut, stay shut and part" {
  for pick in every_pick() {
    played = Game(pick)
    for moment in Beat.all.filter(moment => moment.hides_catches()) {
      for seat in 0..played.lily(pick.team, :lock).guests.size {
        for progress in [0.0, 0.3, 0.6, 0.99] {
          pose = pose_at(played, Playhead { beat: moment, progress }, pick.team, seat)
            else panic("a guest is missing")
          offset = pose.at - berth(pick.team) - chamber
          expect point(offset.x / 48.0, offset.y / 38.0).length() < 1.0 and not pose.is_flying
        }
      }
    }
  }
}

test "no beetle jumps where one beat ends and the next begins" (
  pick: game.Pick,
  moment: Beat,
  team: Team,
) {
  played = Game(pick)
  for seat in 0..25 {
    ending = pose_at(played, Playhead { beat: moment, progress: 1.0 }, team, seat)
    expect ending == pose_at(played, Playhead { beat: moment.next() }, team, seat)
  }
}
