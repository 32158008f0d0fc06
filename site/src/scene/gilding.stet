// Draws the gold, the sockets that it leaves behind, and the charts that it stacks into.
import ../rules/account { visible_gold }
import ../rules/beat { Beat }
import ../rules/game { Game, Pick }
import ../rules/pond { Team }
import ../rules/secrets { is_shivering_secret, is_shut_rival }
import ./geometry { polar }
import ./layout {
  Chart, chart_floor, full_height, picture_height, stack_columns, stack_pitch, width,
}
import ./mosaic { polygon }
import ./tile_paths { Tile, in_halo }

// `tiles` has a list for each team. This draws either those in the picture, or those that have
// left.
pub view GoldTiles(game: Game, beat: Beat, tiles: [List<Tile>], is_in_picture: Bool) {
  for team in Team.all {
    // Until its flower opens, the tiles that the player has chosen to burn are marked.
    is_planning = team == game.pick.team and beat.is_before(:opening)
    at_lock = visible_gold(game, team, :lock)
    <g
      class="team-{team.name}"
      class.shut-rival={is_in_picture and is_shut_rival(game, team, beat)}
    >
      for number, tile in tiles[Int(team)] key number {
        if tile.is_in_picture != is_in_picture { continue }
        is_kindling = is_planning and at_lock.places[number].pile == :burned
        shade = (number * number + number / 2) % 4
        <GoldTile
          tile={tile}
          shade={shade}
          is_kindling={is_kindling}
          is_banked={is_banked_tile(game, beat, team, number)}
        />
      }
    </g>
  }
}

// The halo's tiles reach the chart before the beetles' do, so the banked ones are at the bottom.
fn is_banked_tile(game: Game, beat: Beat, team: Team, number: Int) -> Bool {
  place = visible_gold(game, team, beat).places[number]
  place.pile == :left_over and place.slot < game.banked(team)
}

view GoldTile(tile: Tile, shade: Int, is_kindling: Bool, is_banked: Bool) {
  <rect
    class="gold shade-{shade}"
    class.kindling={is_kindling}
    class.banked={is_banked}
    x="-5"
    y="-5"
    width="10"
    height="10"
    transform={placement(tile)}
  />
}

fn placement(tile: Tile) -> Text {
  "translate({tile.at.x} {tile.at.y}) rotate({tile.angle}) scale({tile.size / 10.0})"
}

pub view Sockets(pick: Pick) {
  for team in Team.all {
    outlines = List.filled_by(pick.halo_of(team), slot => socket_outline(in_halo(team, slot)))
    <path class="socket" style.color={team.color} d={outlines.join("")}/>
  }
}

fn socket_outline(tile: Tile) -> Text {
  polygon(
    [45.0, 135.0, 225.0, 315.0].map(
      corner => tile.at + polar(0.65 * tile.size, tile.angle + corner)
    )
  )
}

pub view Charts(game: Game, beat: Beat) {
  <rect class="wall" x="-2" y={picture_height} width={width + 4.0} height={full_height}/>
  for chart in Chart.all {
    has_key =
      chart == :left_over and beat == :full_time and Team.all.any(team => game.banked(team) > 0)
    <g class="chart-{chart.name}" class.keyed={has_key}>
      for team in Team.all {
        count = visible_gold(game, team, beat).count(chart.pile)
        is_unknown = chart == :shivered and is_shivering_secret(game, team, beat)
        <Stack
          chart={chart}
          team={team}
          room={game.pick.halo_of(team)}
          label={if is_unknown { "?" } else { "{count}" }}
        />
      }
      <text class="title" x={chart.center()} y={chart_floor + 52.0}>{chart.title}</text>
      if has_key {
        <text class="banked-key" x={chart.center()} y={chart_floor + 52.0} dx="14">"■ banked"</text>
      }
    </g>
  }
}

view Stack(chart: Chart, team: Team, room: Int, label: Str) {
  <g transform="translate({chart.stack_center(team)} {chart_floor})">
    for column in 0..stack_columns {
      rows = (room - column).ceil_div(stack_columns)
      <path
        class="bed"
        d="M{stack_pitch * F64(column - stack_columns / 2)} -0.7v{-stack_pitch * F64(rows)}"
      />
    }
    <rect class="plinth" x="-24" y="3" width="48" height="25" fill={team.color}/>
    <text class="count" y="16">{label}</text>
  </g>
}
