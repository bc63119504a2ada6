// The bar under the garden, which moves the sun and runs the day.
import icons { Icon }
import ../rules/sun { first_hour, last_hour }
import ../state/sky
import ../state/trial

pub view Timeline() {
  <div class="timeline">
    <p class="clock">
      <strong>"{sky.hour}:00"</strong>
      <span>"{sky.exposure.score.total.with_noun("ray", "rays")} caught"</span>
    </p>
    <div class="hours">
      <input
        type="range"
        aria-label="Hour"
        min={first_hour}
        max={last_hour}
        disabled={trial.is_running}
        value={Int(sky.hour)}
        on.input={sky.set_hour(value)}
      />
    </div>
    <button class="run" on.click={if trial.is_running { trial.finish() } else { trial.start() }}>
      if trial.is_running {
        <Icon name={icons.fast_forward}/>"Skip to evening"
      } else {
        <Icon name={icons.sun}/>"Run the day"
      }
    </button>
  </div>
}
