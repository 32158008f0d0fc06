// The whole mosaic. It keeps no state, so one game and one playhead always give the same picture.
import ../rules/game { Game }
import ../rules/playhead { Playhead }
import ../rules/pond { Team }
import ./backdrop { Backdrop }
import ./beetles { Beetles }
import ./camera { camera_at }
import ./flowers { Contenders, FreshFlowers }
import ./geometry { stepped }
import ./gilding { Charts, GoldTiles, Sockets }
import ./landings { Landings }
import ./layout { full_height, picture_height, width }
import ./light { light_at }
import ./overlays { Laurels, Scent }
import ./plates { Captions, Losses, NamePlates }
import ./tile_paths { tiles_of }
import ./wildlife { Commentators, Heron }

pub view Stage(game: Game, now: Playhead) {
  live glow =
    light_at(now.beat).toward(light_at(now.beat.next()), stepped(now.progress)).over(game.pick.pond)
  live lens = camera_at(game, now)
  live framing = "translate({@lens.shift.x} {@lens.shift.y}) scale({@lens.zoom})"
  live tiles = Team.all.map(team => tiles_of(game, now, @lens, team))

  <svg
    class="mosaic"
    viewBox="0 0 {width} {full_height}"
    role="img"
    aria-label="A mosaic of five giant water lilies with gold halos, above charts of where the gold goes"
  >
    <g transform={@framing}>
      <Backdrop pond={game.pick.pond} light={@glow} hour={now.minutes() / 60.0}/>
      <Commentators light={@glow}/>
      <FreshFlowers now={now}/>
      <Scent game={game} now={now}/>
      <Sockets pick={game.pick}/>
      <Laurels game={game} now={now}/>
      <Contenders game={game} now={now}/>
      <NamePlates backed={game.pick.team} beat={now.beat}/>
      <Captions game={game} beat={now.beat}/>
      <Landings game={game} beat={now.beat}/>
      <Losses game={game} beat={now.beat}/>
      <Beetles game={game} now={now}/>
    </g>
    <GoldTiles game={game} beat={now.beat} tiles={@tiles} is_in_picture={true}/>
    <g transform={@framing}><Heron game={game} now={now}/></g>
    <Charts game={game} beat={now.beat}/>
    <Frame/>
    <GoldTiles game={game} beat={now.beat} tiles={@tiles} is_in_picture={false}/>
  </svg>
}

// A border of clay and marble tesserae, made of dashes.
view Frame() {
  outline = "M5 5H{width - 5.0}V{picture_height}H5Z"

  <g fill="none">
    <path d={outline} stroke="#0b0f22" stroke-width="12"/>
    <path d={outline} stroke="#8e3a48" stroke-width="8" stroke-dasharray="8.5 1.5"/>
    <path d={outline} stroke="#d8d0c8" stroke-width="8" stroke-dasharray="8.5 21.5"/>
  </g>
}
