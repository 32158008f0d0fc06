// The five contenders, and the three fresh flowers that open on the second night.
import ../rules/beat { Beat }
import ../rules/game { Game }
import ../rules/lily { Bloom }
import ../rules/playhead { Playhead }
import ../rules/pond { Team }
import ./layout { berth, chamber, fresh_flowers }
import ./light { Ramp }
import ./mosaic { Mosaic }
import ./petals { look_between, petals_at }
import ./tesserae { Tesserae }

fn fresh_bloom(moment: Beat) -> Bloom {
  if moment.is_before(:reopening) { :bud } else { :white }
}

pub view FreshFlowers(now: Playhead) {
  live look = look_between(fresh_bloom(now.beat), fresh_bloom(now.beat.next()), now.progress)
  live openness = @look.openness
  live pieces = petals_at(@openness)

  for leg, fresh in fresh_flowers key leg {
    <g
      class="fresh"
      transform="translate({fresh.foot.x} {fresh.foot.y}) scale({fresh.scale * @look.scale})"
    >
      <Petals pieces={@pieces} colors={@look.colors}/>
    </g>
  }
}

// All five keep one timetable, so their petals are cut once.
pub view Contenders(game: Game, now: Playhead) {
  live bloom = game.lily(game.pick.team, now.beat).bloom
  live look = look_between(@bloom, game.lily(game.pick.team, now.beat.next()).bloom, now.progress)
  live openness = @look.openness
  live pieces = petals_at(@openness)
  live shutness = if @bloom == :bud { 0.0 } else { 1.0 - @openness }

  for team in Team.all {
    <g
      class="contender team-{team.name} bloom-{@bloom.name}"
      transform="translate({berth(team).x} {berth(team).y})"
    >
      <g class="petals" transform="scale({@look.scale})">
        <Petals pieces={@pieces} colors={@look.colors}/>
      </g>
      if @shutness > 0.0 {
        <g opacity={@shutness} transform="translate(0 {chamber.y})">
          if team == game.pick.team { <Cutaway/> } else { <text class="mystery" y="16">"?"</text> }
        </g>
      }
    </g>
  }
}

// The petals at the back are in shadow.
pub view Petals(pieces: [Mosaic], colors: Ramp) {
  shaded = Ramp { dark: colors.dark * 0.85, middle: colors.dark, bright: colors.middle }

  for at, piece in pieces key at {
    <g class="petal">
      <Tesserae
        mosaic={piece}
        colors={shaded.toward(colors, min(0.3 + F64(at) / 8.0, 1.0))}
        grout={0.85}
      />
    </g>
  }
}

// The player can see into their own flower while it's shut.
view Cutaway() {
  <ellipse class="cutaway" rx="48" ry="38"/>
  for ring in 1..=6 {
    <ellipse class="cutaway-ring" rx={8 * ring - 3} ry={6.4 * F64(ring) - 3.0}/>
  }
}
