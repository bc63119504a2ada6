// The bar under the garden, which moves the sun.
import ../rules/sun { first_hour, last_hour }
import ../state/sky

pub view Timeline() {
  <div class="timeline">
    <p class="clock">
      <strong>"{sky.hour}:00"</strong>
      <span>"{sky.exposure.score.total.with_noun("ray", "rays")} caught"</span>
    </p>
    <div class="hours">
      <input
        type="range"
        aria-label="Hour"
        min={first_hour}
        max={last_hour}
        value={Int(sky.hour)}
        on.input={sky.set_hour(value)}
      />
    </div>
  </div>
}
