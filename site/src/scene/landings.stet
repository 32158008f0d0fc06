// The last flight's signs: what each fresh flower costs, and whose beetles are in it.
import ../commentary/call { tiles }
import ../rules/beat { Beat }
import ../rules/game { Game }
import ../rules/lily { Lily, last_leg }
import ../rules/pond { Team }
import ./layout { fresh_flowers }

const chip_width = 30

fn landed(host: Lily, leg: Int) -> Int {
  var count = 0
  for seat, guest in host.guests {
    if guest == :scored and last_leg(seat) == leg { count += 1 }
  }

  count
}

pub view Landings(game: Game, beat: Beat) {
  if beat.is_before(:reopening) { return }
  for leg, fresh in fresh_flowers key leg {
    scorers = Team.all.filter(team => landed(game.lily(team, beat), leg) > 0)
    <g transform="translate({fresh.foot.x} {fresh.foot.y - 96.0 * fresh.scale})">
      <g class="sign leg-{leg}">
        <rect class="plate" x="-76" y="-26" width="152" height="26" rx="2"/>
        <text class="fare" y="-7">"{fresh.title}: {tiles(game.pick.pond.fare(leg))}"</text>
        for at, team in scorers key team {
          <g
            class="landed team-{team.name}"
            transform="translate({chip_width * (2 * at + 1 - scorers.size) / 2} -28)"
          >
            <rect x={-chip_width / 2} y="-24" width={chip_width} height="24" fill={team.color}/>
            <text y="-5.5">{landed(game.lily(team, beat), leg)}</text>
          </g>
        }
      </g>
    </g>
  }
}
