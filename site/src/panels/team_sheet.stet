// The first screen, where the player picks a pond, a lily and a heat. A season fixes the pond, and
// after round 1 the lily.
import icons { Icon }
import ../commentary/call { tiles }
import ../keyboard
import ../league
import ../rules/game { Pick }
import ../rules/gold { max_roots }
import ../rules/lily { max_heat }
import ../rules/pond { Pond, Team }
import ../scrolling/clock
import ../scrolling/play
import ./season_board { SeasonBoard }
import ./slider { Slider }

// By sunset it has scrolled out of sight. If it could still have the focus, a key would change the
// pick unseen, or scroll the night away to show it.
pub view TeamSheet() {
  <section class="chapter-page sheet" inert={clock.reported != :afternoon}>
    <Heading pick={league.pick}/>
    if league.season is some(season) {
      <SeasonBoard entries={season.table_at(league.played, :afternoon)} backed={league.pick.team}/>
    }
    <PondChoice pick={league.pick}/>
    <LilyChoice pick={league.pick}/>
    <HeatChoice pick={league.pick}/>
    <button class="primary" on.click={scroll_into_dusk()}>
      <Icon name={icons.chevrons_down}/>"Scroll into dusk"
    </button>
  </section>
}

// If the button kept the focus, Space would press it again where it should take over from Play.
fn scroll_into_dusk() {
  keyboard.drop_focus()
  play.start()
}

fn switch_play() {
  league.start_over()
  if league.pick.is_in_season { league.leave_season() } else { league.start_season() }
}

view Heading(pick: Pick) {
  <header>
    <button class="small" on.click={switch_play()}>
      if pick.is_in_season {
        "Leave the season"
      } else {
        <Icon name={icons.trophy}/>"Play a season"
      }
    </button>
    <h1 id="title" tabindex="-1">
      if pick.is_in_season {
        <small>"Lily League "</small><span>"Round {pick.pond.round()} of {Pond.all.size}"</span>
      } else {
        <small>"The Overnight "</small><span>"Lily League"</span>
      }
    </h1>
    if not pick.is_in_season {
      <p>
        "Gold tiles are a lily's energy. Burn some to lure beetles tonight, and feed them the rest. "
        "You score only for those that fly on to a "
        <b>"fresh white flower"</b>" tomorrow."
      </p>
    }
  </header>
}

table forecast(pond: Pond) -> Str {
  :mirror   => "A mild night and a fair crowd."
  :frost    => "A bitter night. Cold guests shiver their food away."
  :carnival => "A huge, hungry swarm, and a long way to fly."
  :whisper  => "Few beetles, and still air that carries every scent."
  :gale     => "The wind shreds scent and makes flying dear."
}

view PondChoice(pick: Pick) {
  <fieldset>
    if pick.is_in_season {
      <legend>{pick.pond.title}</legend>
    } else {
      <legend>"Pick a pond"</legend>
      <div class="choices">
        for venue in Pond.all {
          <label class="choice">
            <input
              type="radio"
              name="pond"
              aria-label={venue.title}
              checked={venue == pick.pond}
              on.change={league.choose(Pick { ..league.pick, pond: venue })}
            />
            {venue.title}
          </label>
        }
      </div>
    }
    <p class="forecast">{forecast(pick.pond)}</p>
    <dl>
      <div><dt>"Beetles"</dt><dd>{pick.pond.swarm}</dd></div>
      <div><dt>"Night low"</dt><dd>"{pick.pond.low}°C"</dd></div>
      <div><dt>"Scent"</dt><dd>"×{pick.pond.carry}"</dd></div>
      <div><dt>"Each flight"</dt><dd>"{pick.pond.fare(0)}–{pick.pond.fare(2)} tiles"</dd></div>
    </dl>
  </fieldset>
}

view LilyChoice(pick: Pick) {
  is_settled = pick.is_in_season and pick.pond.round() > 1

  <fieldset>
    <legend>
      if is_settled { "The lilies" } else { "Back a lily" }
    </legend>
    <div class="choices">
      for team in Team.all {
        <label class="choice" style.--tint={team.color}>
          <input
            type="radio"
            name="lily"
            aria-label={team.title}
            checked={team == pick.team}
            disabled={is_settled}
            on.change={league.choose(Pick { ..league.pick, team })}
          />
          {team.title}
          <small class="team-heat">"heat {pick.heat_of(team)}"</small>
          if pick.is_in_season {
            <small class="team-tiles">{tiles(pick.halo_of(team))}</small>
          }
          if pick.challenger?.team == team { <b class="challenger">"Challenger"</b> }
        </label>
      }
    </div>
    if pick.challenger is some(rival) {
      <p class="stakes">
        "{rival.team.short_title} are your challenger, and have picked their heat for this pond."
      </p>
    } else if pick.is_in_season {
      <p class="stakes">
        "You keep it all season. Up to {tiles(max_roots)} left in a halo are banked for the next round."
      </p>
    }
  </fieldset>
}

view HeatChoice(pick: Pick) {
  energy = league.played.lily(pick.team, :lock).gold
  shivers = pick.pond.shiver_cost(pick.heat)

  <fieldset>
    <legend>
      "Set {if pick.is_in_season { "your" } else { "its" }} heat: "<output>{pick.heat}</output>
    </legend>
    <Slider
      aria-label="Heat"
      max={max_heat}
      setting={pick.heat}
      on.set={league.choose(Pick { ..league.pick, heat: value })}
    />
    <p class="budget">
      <span class="burn"><b>{tiles(energy.count(:burned))}</b>" for warmth and scent"</span>
      <span class="food"><b>{energy.count(:store)}</b>" for food"</span>
    </p>
    <p class="comfort">
      "{pick.pond.degrees_inside(pick.heat)}°C inside, so "
      if shivers == 0 {
        "nobody shivers."
      } else {
        "each guest shivers off up to {tiles(shivers)}."
      }
    </p>
  </fieldset>
}
