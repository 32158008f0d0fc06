import ../commentary/script { call_at, mood_at }
import ../rules/beat { Beat, clock_text }
import ../rules/game { Game }

const calls_shown = 3

// The latest commentary, newest first.
pub view Feed(game: Game, latest: Beat) {
  <div class="feed" role="log" aria-label="Commentary">
    for moment in Beat.all[max(0, Int(latest) + 1 - calls_shown)..Int(latest) + 1].reversed() {
      said = call_at(game, moment)
      <article class="mood-{mood_at(moment).name}" class.latest={moment == latest}>
        <h3><time>{clock_text(moment.minutes())}</time><span>{said.headline}</span></h3>
        <p class="jacana"><b>"Jacana"</b><span>{said.jacana}</span></p>
        <p class="caiman"><b>"Caiman"</b><span>{said.caiman}</span></p>
      </article>
    }
  </div>
}
