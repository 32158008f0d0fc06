// The Overnight Lily League. The stage stays put while the story scrolls past it.
import site
import ./keyboard
import ./league
import ./panels/account_line { AccountLine }
import ./panels/feed { Feed }
import ./panels/report { Report }
import ./panels/scoreboard { Scoreboard }
import ./panels/team_sheet { TeamSheet }
import ./panels/transport { Transport }
import ./rules/account { account_at }
import ./scene/stage { Stage }
import ./scrolling/clock
import ./scrolling/returning  // Its tasks start with the page.
import ./scrolling/track { track_screens }

// The mosaic is far smaller as code than as markup, so the browser draws it.
const config = site.Config { base: "./", render: :in_browser }

view Page() {
  <main class="league dark" on.keydown={keyboard.hear(event)}>
    <div class="stage">
      <div class="screen">
        <Transport/>
        <Stage game={league.played} now={clock.now}/>
        <AccountLine account={account_at(league.played, clock.reported)}/>
      </div>
    </div>
    <div class="story">
      <TeamSheet/>
      <div id="track" style.height="{100 * track_screens}svh">
        <section id="booth" aria-label="Live coverage">
          <Scoreboard game={league.played} beat={clock.reported}/>
          <Feed game={league.played} latest={clock.reported}/>
          if clock.reported == :full_time {
            <button on.click={Window.scroll_to("report")}>"Read the match report"</button>
          }
        </section>
      </div>
      <section id="report" class="chapter-page" aria-label="Match report">
        if clock.reported == :full_time { <Report game={league.played}/> }
      </section>
    </div>
  </main>
}
