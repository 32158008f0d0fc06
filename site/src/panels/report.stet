import icons { Icon }
import ../commentary/call { beetles, points }
import ../commentary/verdict { WhatIf, what_ifs }
import ../league
import ../rules/game { Game, Pick }
import ../rules/pond { Pond }
import ../scrolling

fn start_over(pick: Pick) {
  scrolling.start_over()
  league.choose(pick)
}

pub view Report(game: Game) {
  live options = what_ifs(game.pick)
  live next_pond = Pond.all[(Int(game.pick.pond) + 1) % Pond.all.size]

  <div class="report" style.--tint={game.pick.team.color}>
    <header>
      <h2 class="verdict">{verdict.headline(game)}</h2>
      <p class="summary">{verdict.summary(game)}</p>
    </header>
    <div>
      <h3>"What each heat would score"</h3>
      <div class="options">
        for option in @options {
          <Option
            option={option}
            is_played={option.heat == game.pick.heat}
            on.choose={start_over(Pick { ..game.pick, heat: option.heat })}
          />
        }
      </div>
      <p class="key">
        <b class="advice">{verdict.advice(@options)}</b>
        " Each block is a beetle, and the hollow ones ditch. Choose a column to replay it."
      </p>
    </div>
    <button class="primary" on.click={start_over(Pick { ..game.pick, pond: @next_pond })}>
      "On to {@next_pond.title}"
    </button>
    <p class="key">
      "Giant Amazon water lilies really do warm up, trap beetles for a day and turn pink. "
      "The ponds, the figures and the league are made up."
    </p>
  </div>
}

view Option(option: WhatIf, is_played: Bool, on.choose) {
  <button
    class="plain option"
    aria-current={if is_played { "true" }}
    aria-label="Heat {option.heat}: {points(option.points)} from {beetles(option.guests)}"
    on.click={on.choose()}
  >
    <span class="setting">{option.heat}</span>
    for guest in 0..option.guests {
      <span class="block" class.counts={guest < option.points}></span>
    }
    <span class="score">{option.points}</span>
    if option.outcome == :won { <Icon name={icons.trophy}/> }
  </button>
}
