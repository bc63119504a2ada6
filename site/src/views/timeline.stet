// The bar under the garden, which moves the sun and runs the day.
import icons { Icon }
import ../rules/day { Day }
import ../rules/sun { first_hour, last_hour }
import ../state/play
import ../state/rivals
import ../state/shown
import ../state/sky
import ../state/trial
import ./slider { Slider }
import ./words

pub view Timeline() {
  <div class="timeline">
    <p class="clock">
      <strong>"{sky.hour}:00"</strong>
      <span>"{words.rays(sky.exposure.score.total)} caught"</span>
    </p>
    <div class="hours">
      <Chart/>
      <Slider
        id="hour"
        aria-label="Hour"
        min={first_hour}
        max={last_hour}
        disabled={trial.is_running}
        position={Int(sky.hour)}
        on.set={sky.set_hour(value)}
      />
      <p class="key" aria-hidden="true">
        <span>"Morning"</span>
        <span><span class="caught"></span>"This plant"<span class="rival"></span>"Spiral"</span>
        <span>"Evening"</span>
      </p>
    </div>

    // Skipping with the pointer doesn't take the focus, so that it can go back where it was.
    <button
      class="run"
      disabled={not play.can_run}
      on.mousedown={if trial.is_running { event.prevent_default() }}
      on.click={play.run_or_skip()}
    >
      if trial.is_running {
        <Icon name={icons.fast_forward}/>"Skip to evening"
      } else {
        <Icon name={icons.sun}/>"Run the day"
      }
    </button>
  </div>
}

fn hourly_totals(day: read Day?) -> List<Int> {
  known = day else return []
  known.hours.map(hour => hour.total)
}

// A bar for each hour's light, and a line across it for what the spiral catches then.
view Chart() {
  live caught = hourly_totals(shown.day)
  live spiral = hourly_totals(rivals.current?.spiral)
  live most = max(@caught.max() else 1, @spiral.max() else 1)

  <ol class="chart" class.outdated={shown.is_outdated} aria-label="Light in each hour">
    for hour in first_hour..=last_hour {
      ours = if hour <= trial.last_counted { @caught.get(hour - first_hour) } else { none }
      theirs = @spiral.get(hour - first_hour)
      <li data-tip={words.hour(hour, ours, theirs)} aria-label={words.hour(hour, ours, theirs)}>
        <span class="caught" style.height="{100 * (ours else 0) / @most}%"></span>
        if theirs is some(rays) {
          <span class="rival" style.height="{100 * rays / @most}%"></span>
        }
      </li>
    }
  </ol>
}
