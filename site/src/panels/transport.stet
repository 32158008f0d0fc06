import icons { Icon }
import ../league
import ../rules/beat { Beat, clock_text }
import ../scrolling
import ./slider { Slider }

// The clock, and two other ways to scroll.
pub view Transport() {
  live minutes = scrolling.now.minutes().to_int_clamped()

  <div class="transport">
    <button
      class="small"
      on.click={if scrolling.is_playing { scrolling.pause() } else { scrolling.start_playing() }}
      // Here Space presses the button, and mustn't also count as scrolling.
      on.keydown={if event.key == " " { event.stop_propagation() }}
    >
      if scrolling.is_playing {
        <Icon name={icons.pause}/>"Pause"
      } else {
        <Icon name={icons.play}/>"Play"
      }
    </button>
    <p>
      <b class="clock">{clock_text(@minutes)}</b>
      <span class="chapter">{chapter(scrolling.reported)}</span>
    </p>
    <Slider
      aria-label="Time"
      aria-valuetext="{chapter(scrolling.reported)}, {clock_text(scrolling.reported.minutes())}"
      max={Beat.all.size - 1}
      setting={Int(scrolling.reported)}
      on.set={scrolling.go_to(Beat.all[value])}
    />
    <span class="venue">{league.pick.pond.title}</span>
  </div>
}

fn chapter(moment: Beat) -> Str {
  if moment.is_before(:lock) { return "First night" }
  if moment.is_before(:reopening) { "The lock-in" } else { "Second night" }
}
