// Winds the books back to an earlier month, or plays them forward.
import icons { Icon }
import ../rules/figures { short_date }
import ../state/calendar

pub view Timeline() {
  <div class="timeline">
    <button class="small" disabled={calendar.months.size < 2} on.click={play_or_pause()}>
      if calendar.replay.running {
        <Icon name={icons.pause}/> "Pause"
      } else {
        <Icon name={icons.play}/> "Replay"
      }
    </button>
    <input
      type="range"
      aria-label="As of"
      aria-valuetext={short_date(calendar.day)}
      min="0"
      max={calendar.months.size - 1}
      value={Int(calendar.position)}
      on.input={calendar.go_to(value)}
    />
    <span class="day">"As of " <b>{short_date(calendar.day)}</b></span>
  </div>
}

fn play_or_pause() {
  if calendar.replay.running { calendar.replay.stop() } else { calendar.replay() }
}
