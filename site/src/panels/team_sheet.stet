// The first screen, where the player picks a pond, a lily and a heat. A season fixes the pond, and
// after round 1 the lily.
import icons { Icon }
import ../commentary/call { tiles }
import ../keyboard
import ../league
import ../rules/game { Pick }
import ../rules/gold { max_roots }
import ../rules/lily { max_heat }
import ../rules/pond { Pond, Team }
import ../rules/season_table { Entry }
import ../scrolling/clock
import ../scrolling/play
import ./season_board { SeasonBoard }
import ./slider { Slider }

// By sunset it has scrolled out of sight. If it could still have the focus, a key would change the
// pick unseen, or scroll the night away to show it.
pub view TeamSheet() {
  <section class="chapter-page sheet" inert={clock.reported != :afternoon}>
    if league.season is some(season) {
      <RoundSheet pick={league.pick} entries={season.table_at(league.played, :afternoon)}/>
    } else {
      <NightSheet pick={league.pick}/>
    }
    <button class="primary" on.click={scroll_into_dusk()}>
      <Icon name={icons.chevrons_down}/>"Scroll into dusk"
    </button>
  </section>
}

// If the button kept the focus, Space would press it again where it should take over from Play.
fn scroll_into_dusk() {
  keyboard.drop_focus()
  play.start()
}

view NightSheet(pick: Pick) {
  <header>
    <button class="small" on.click={league.start_season()}>
      <Icon name={icons.trophy}/>"Play a season"
    </button>
    <Title above="The Overnight" name="Lily League"/>
    <p>
      "Gold tiles are a lily's energy. Burn some to lure beetles tonight, and feed them the rest. "
      "You score only for those that fly on to a "
      <b>"fresh white flower"</b>" tomorrow."
    </p>
  </header>
  <fieldset>
    <legend>"Pick a pond"</legend>
    <div class="choices">
      for pond in Pond.all { <PondChoice pick={pick} pond={pond}/> }
    </div>
    <Conditions pond={pick.pond}/>
  </fieldset>
  <fieldset>
    <legend>"Back a lily"</legend>
    <div class="choices">
      for team in Team.all { <LilyChoice pick={pick} team={team}/> }
    </div>
  </fieldset>
  <HeatChoice pick={pick} legend="Set its heat"/>
}

view RoundSheet(pick: Pick, entries: List<Entry>) {
  is_settled = pick.pond.round() > 1

  <header>
    <button class="small" on.click={league.leave_season()}>"Leave the season"</button>
    <Title above="Lily League" name="Round {pick.pond.round()} of {Pond.all.size}"/>
  </header>
  <SeasonBoard entries={entries} backed={pick.team}/>
  <fieldset>
    <legend>{pick.pond.title}</legend>
    <Conditions pond={pick.pond}/>
  </fieldset>
  <fieldset>
    <legend>
      if is_settled { "The lilies" } else { "Back a lily" }
    </legend>
    <div class="choices">
      for team in Team.all {
        <LilyChoice pick={pick} team={team} is_settled={is_settled}>
          <small class="team-tiles">{tiles(pick.halo_of(team))}</small>
          if pick.challenger?.team == team { <b class="challenger">"Challenger"</b> }
        </LilyChoice>
      }
    </div>
    <p class="stakes">
      if pick.challenger is some(rival) {
        "{rival.team.short_title} are your challenger, and have picked their heat for this pond."
      } else {
        "You keep it all season. Up to {tiles(max_roots)} left in a halo are banked for the next round."
      }
    </p>
  </fieldset>
  <HeatChoice pick={pick} legend="Set your heat"/>
}

view Title(above: Str, name: Str) {
  <h1 id="title" tabindex="-1"><small>"{above} "</small><span>{name}</span></h1>
}

view PondChoice(pick: Pick, pond: Pond) {
  <label class="choice">
    <input
      type="radio"
      name="pond"
      aria-label={pond.title}
      checked={pond == pick.pond}
      on.change={league.choose(Pick { ..league.pick, pond })}
    />
    {pond.title}
  </label>
}

table forecast(pond: Pond) -> Str {
  :mirror   => "A mild night and a fair crowd."
  :frost    => "A bitter night. Cold guests shiver their food away."
  :carnival => "A huge, hungry swarm, and a long way to fly."
  :whisper  => "Few beetles, and still air that carries every scent."
  :gale     => "The wind shreds scent and makes flying dear."
}

view Conditions(pond: Pond) {
  <p class="forecast">{forecast(pond)}</p>
  <dl>
    <div><dt>"Beetles"</dt><dd>{pond.swarm}</dd></div>
    <div><dt>"Night low"</dt><dd>"{pond.low}°C"</dd></div>
    <div><dt>"Scent"</dt><dd>"×{pond.scent}"</dd></div>
    <div><dt>"Each flight"</dt><dd>"{pond.fare(0)}–{pond.fare(2)} tiles"</dd></div>
  </dl>
}

view LilyChoice(pick: Pick, team: Team, is_settled: Bool = false, children: view()) {
  <label class="choice" style.--tint={team.color}>
    <input
      type="radio"
      name="lily"
      aria-label={team.title}
      checked={team == pick.team}
      disabled={is_settled}
      on.change={league.choose(Pick { ..league.pick, team })}
    />
    {team.title}
    <small class="team-heat">"heat {pick.heat_of(team)}"</small>
    children()
  </label>
}

view HeatChoice(pick: Pick, legend: Str) {
  energy = league.played.lily(pick.team, :lock).gold
  shivers = pick.pond.shiver_cost(pick.heat)

  <fieldset>
    <legend>"{legend}: "<output>{pick.heat}</output></legend>
    <Slider
      aria-label="Heat"
      max={max_heat}
      setting={pick.heat}
      on.set={league.choose(Pick { ..league.pick, heat: value })}
    />
    <p class="budget">
      <span class="burn"><b>{tiles(energy.count(:burned))}</b>" for warmth and scent"</span>
      <span class="food"><b>{energy.count(:halo)}</b>" for food"</span>
    </p>
    <p class="comfort">
      "{pick.pond.degrees_inside(pick.heat)}°C inside, so "
      if shivers == 0 {
        "nobody shivers."
      } else {
        "each guest shivers off up to {tiles(shivers)}."
      }
    </p>
  </fieldset>
}
