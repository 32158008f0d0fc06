// These read the markup that the views draw, so they go by where a tile lands and not by its pile.
import ../rules/account { account_at }
import ../rules/gold
import ../rules/picks { every_pick }
import ../rules/playhead { Playhead }
import ./camera { camera_at }
import ./geometry { Point, point }
import ./tile_paths { tiles_of }

fn between(markup: Str, opening: Str, closing: Str) -> List<Text> {
  markup.split_text(opening).list()[1..].map(piece => "{piece.cut_text(closing).0}")
}

fn translations(markup: Str) -> List<Point> {
  between(markup, "translate(", ")").map(pair => {
    [x, y] = pair.words().list().filter_map(word => word.to_float()) else panic("that's no point")
    point(x, y)
  })
}

// Gives a list for each team.
fn drawn_tiles(played: Game, moment: Beat, is_in_picture: Bool) -> List<List<Point>> {
  now = Playhead { beat: moment }
  lens = camera_at(played, now)
  tiles = Team.all.map(team => tiles_of(played, now, lens, team))
  markup = GoldTiles.html(played, moment, tiles, is_in_picture).into_text()
  Team.all.map(team => translations(between(markup, "team-{team.name}", "</g>")[0]))
}

fn due_label(played: Game, moment: Beat, team: Team, pile: gold.Pile) -> Text {
  is_unknown = team != played.pick.team and moment is :chill | :dawn | :noon | :siesta | :pollen
  if is_unknown and pile == :shivered {
    "?"
  } else {
    "{played.lily(team, moment).gold.count(pile)}"
  }
}

const charted_piles: List<gold.Pile> = [:burned, :shivered, :flown, :left_over]
const chart_titles: List<Text> = ["Burned as heat", "Shivered away", "Spent in flight", "Left over"]

fn texts_of(markup: Str, class: Str) -> List<Text> {
  between(markup, "class=\"{class}\"", "</text>").flat_map(element => between(element, ">", "<"))
}

// A tile's center has to be this far below the picture for all of it to clear the frame.
const frame_clearance = 10.5

fn expect_true_charts(played: Game, moment: Beat) {
  markup = Charts.html(played, moment).into_text()
  (plinths, labels) = (translations(markup), texts_of(markup, "count"))
  expect plinths.size == 20 and texts_of(markup, "title") == chart_titles

  charted = drawn_tiles(played, moment, false)
  for stack, plinth in plinths {
    team = Team.all[stack % 5]
    expect labels[stack] == due_label(played, moment, team, charted_piles[stack / 5])

    above = charted[Int(team)].filter(
      at => (at.x - plinth.x).abs() < 24.0 and picture_height + frame_clearance < at.y < plinth.y
    )
    expect "{above.size}" == labels[stack].replace("?", "0")
    for number, at in above {
      expect above[..number].all(other => (other - at).length() > 9.0)
    }
  }

  account = account_at(played, moment)
  expect charted.sum(tiles => tiles.size) == account.charted
  expect drawn_tiles(played, moment, true).sum(tiles => tiles.size)
    == 300 + played.pick.roots.sum() - account.charted
}

test "in every game and at every beat, each stack matches its label, and every tile is drawn" {
  set_time_limit(600s)
  for pick in every_pick() {
    played = Game(pick)
    for moment in Beat.all { expect_true_charts(played, moment) }
  }
}

test "in every game, the tiles marked as banked are as many as were, and came from the halo" {
  set_time_limit(120s)
  for pick in every_pick() {
    played = Game(pick)
    for team in Team.all {
      before = played.lily(team, :far_leg).gold.places
      numbers = List.filled_by(before.size, number => number)
      marked = numbers.filter(number => is_banked_tile(played, :full_time, team, number))
      expect marked.size == played.banked(team)
        and marked.all(number => before[number].pile == :halo)
      expect not numbers.any(number => is_banked_tile(played, :far_leg, team, number))
    }
  }
}
