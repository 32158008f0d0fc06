import icons { Icon }
import ../league
import ../rules/beat { Beat, clock_text }
import ../scrolling/clock
import ../scrolling/play
import ./slider { Slider }

// The clock, and two other ways to scroll.
pub view Transport() {
  live minutes = clock.now.minutes().to_int_clamped()

  <div class="transport">
    <button class="small play" on.click={play.toggle()}>
      if play.is_playing {
        <Icon name={icons.pause}/>"Pause"
      } else {
        <Icon name={icons.play}/>"Play"
      }
    </button>
    <p>
      <b class="clock">{clock_text(@minutes)}</b>
      <span class="chapter">{chapter(clock.reported)}</span>
    </p>
    <Slider
      aria-label="Time"
      aria-valuetext="{chapter(clock.reported)}, {clock_text(clock.reported.minutes())}"
      max={Beat.all.size - 1}
      setting={Int(clock.reported)}
      on.set={play.pause_at(Beat.all[value])}
    />
    <span class="venue">{league.pick.pond.title}</span>
  </div>
}

fn chapter(moment: Beat) -> Str {
  if moment.is_before(:lock) { return "First night" }
  if moment.is_before(:reopening) { "The lock-in" } else { "Second night" }
}
