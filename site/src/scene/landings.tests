import test_tabs { css, open_tab }
import ../rules/picks { every_pick }
import ../rules/playhead { Playhead }
import ../viewer { skip_to, words }
import ./flights { is_in_flower, pose_at }

test "the signs give each flower's cost, and whose beetles land and ditch" with test_tabs {
  set_time_limit(120s)
  tab = open_tab("/?pond=mirror&lily=real&heat=8")
  skip_to(tab, :take_off)
  expect words(tab, ".fare") == "Near: 2 tiles | Middle: 3 tiles | Far: 4 tiles"
  expect tab.count(css(".landed, .losses")) == 0

  skip_to(tab, :near_leg)
  expect words(tab, ".landed") == "3 | 2 | 5 | 5 | 2" and words(tab, ".losses") == "10 ditched"

  skip_to(tab, :full_time)
  expect Team.all.map(team => words(tab, ".leg-1 .team-{team.name}")) == ["2", "", "1", "", "2"]
  expect Team.all.map(team => words(tab, ".team-{team.name} .losses"))
    == ["", "13 ditched", "7 ditched", "9 ditched", ""]
  expect words(tab, ".caption text") == "7 points | 2 points | 6 points | 5 points | 6 points"
  expect words(tab, ".advice") == "Heats 4, 5 and 6 win here."

  tab.visit("/?lily=inter&season=0-0-0-0")
  skip_to(tab, :take_off)
  expect words(tab, ".fare") == "Near: 1 tile | Middle: 2 tiles | Far: 3 tiles"
}

test "in every game, a flower's sign counts just the beetles that are drawn in it" {
  set_time_limit(120s)
  for pick in every_pick() {
    played = Game(pick)
    for moment in Beat.all[Int(Beat.take_off)..] {
      for team in Team.all {
        host = played.lily(team, moment)
        poses = List.filled_by(
          host.guests.size,
          seat => pose_at(played, Playhead { beat: moment }, team, seat),
        )
        for leg, fresh in fresh_flowers {
          expect landed(host, leg) == poses.count(
            found => found is some(pose)
              and not pose.is_flying
              and is_in_flower(pose.at, fresh.foot, fresh.scale)
          )
        }
      }
    }
  }
}
