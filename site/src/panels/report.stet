import icons { Icon }
import ../commentary/call { beetles, points, tiles }
import ../commentary/verdict { WhatIf, what_ifs }
import ../league
import ../rules/game { Game, Pick }
import ../rules/gold { max_roots, usual_halo }
import ../rules/pond { Pond, Team }
import ../rules/season_table { Entry }
import ../scene/trophy { Trophy }
import ../scrolling/clock
import ./season_board { SeasonBoard }

pub view Report(game: Game) {
  <div class="report" style.--tint={game.pick.team.color}>
    if league.season is some(season) {
      <Crowning champions={season.crowned_at(game, clock.reported)}/>
      <Verdict game={game}/>
      <SeasonSoFar game={game} entries={season.table_at(game, clock.reported)}/>
    } else {
      <Verdict game={game}/>
      <OtherHeats game={game}/>
    }
    <p class="key">
      "Giant Amazon water lilies really do warm up, trap beetles for a day and turn pink. "
      "The ponds, the figures and the league are made up."
    </p>
  </div>
}

view Crowning(champions: List<Team>) {
  if champions.is_empty() { return }

  <div class="crowning"><Trophy champions={champions}/><h2>{verdict.crowning(champions)}</h2></div>
}

view Verdict(game: Game) {
  <header>
    <h2 class="verdict">{verdict.headline(game)}</h2>
    <p class="summary">{verdict.summary(game)}</p>
  </header>
}

view SeasonSoFar(game: Game, entries: List<Entry>) {
  next_pond = Pond.all.get(Int(game.pick.pond) + 1)

  <div>
    <h3>
      if next_pond is none {
        "The final table"
      } else {
        "The table after round {game.pick.pond.round()}"
      }
    </h3>
    <SeasonBoard entries={entries} backed={game.pick.team}/>
    if next_pond is none { <p class="key">"Nothing is banked after the last round."</p> }
  </div>
  if next_pond is some(pond) {
    <Banks game={game}/>
    <button class="primary" on.click={league.start_next_round()}>"On to {pond.title}"</button>
  } else {
    <button class="primary" on.click={league.start_season()}>"New season"</button>
  }
}

view Banks(game: Game) {
  <div>
    <h3>"Tiles banked in the roots"</h3>
    <dl class="banks">
      for team in Team.all {
        <div><dt style.color={team.color}>{team.short_title}</dt><dd>{game.banked(team)}</dd></div>
      }
    </dl>
    <p class="key">
      "Up to {tiles(max_roots)} still in a halo join its {usual_halo} for the next round. Tiles in beetles don't."
    </p>
  </div>
}

view OtherHeats(game: Game) {
  live options = what_ifs(game.pick)
  live next_pond = Pond.all[(Int(game.pick.pond) + 1) % Pond.all.size]

  <div>
    <h3>"What each heat would score"</h3>
    <div class="options">
      for option in @options {
        <Option
          option={option}
          is_played={option.heat == game.pick.heat}
          on.choose={league.start_night(Pick { ..game.pick, heat: option.heat })}
        />
      }
    </div>
    <p class="key">
      <b class="advice">{verdict.advice(@options)}</b>
      " Each block is a beetle, and the hollow ones ditch. Choose a column to replay it."
    </p>
  </div>
  <button class="primary" on.click={league.start_night(Pick { ..game.pick, pond: @next_pond })}>
    "On to {@next_pond.title}"
  </button>
}

view Option(option: WhatIf, is_played: Bool, on.choose) {
  <button
    class="plain option"
    aria-current={if is_played { "true" }}
    aria-label="Heat {option.heat}: {points(option.points)} from {beetles(option.guests)}"
    on.click={on.choose()}
  >
    <span class="setting">{option.heat}</span>
    for guest in 0..option.guests {
      <span class="block" class.counts={guest < option.points}></span>
    }
    <span class="score">{option.points}</span>
    if option.outcome == :won { <Icon name={icons.trophy}/> }
  </button>
}
