// The pin and the sliders for the selected leaf.
import icons { Icon }
import ../rules/leaf { max_tilt }
import ../state/draft
import ../state/garden
import ../state/gesture { Angle }
import ../state/pinning
import ../state/selection
import ../state/shown
import ./slider { Slider }
import ./words

pub view LeafControls() {
  live leaf = garden.plot.leaves[selection.leaf]
  live pose = shown.poses[selection.leaf]
  live worst_loss = match shown.losses.get(selection.leaf) {
    some(loss) => words.worst_loss(loss)
    none => "A day will show what takes this leaf's light."
  }

  <section class="leaf-controls" class.outdated={shown.is_outdated} aria-label="Selected leaf">
    <header>
      <h3>"Leaf {selection.leaf + 1}"</h3>
      <button
        id="pin"
        class="small"
        aria-pressed={shown.pinned.has(selection.leaf)}
        disabled={not shown.can_edit}
        on.click={pinning.toggle()}
      >
        <Icon name={icons.pin}/>"Pin"
      </button>
      <p>
        "{@leaf.outline.name}, {(@leaf.area() / 100.0).to_fixed(0)} cm², {(@leaf.height / 10.0).to_fixed(0)} cm up"
      </p>
      <button
        class="ghost icon small"
        aria-label="Next leaf down"
        data-tip="Next leaf down"
        on.click={selection.select(selection.leaf - 1)}
      >
        <Icon name={icons.chevron_down}/>
      </button>
      <button
        class="ghost icon small"
        aria-label="Next leaf up"
        data-tip="Next leaf up"
        on.click={selection.select(selection.leaf + 1)}
      >
        <Icon name={icons.chevron_up}/>
      </button>
    </header>
    <AngleSlider
      angle={:turn}
      label="Turn"
      low={0}
      high={359}
      degrees={@pose.turn}
      reading={words.turn(@pose.turn)}
    />
    <AngleSlider
      angle={:tilt}
      label="Tilt"
      low={-max_tilt}
      high={max_tilt}
      degrees={@pose.tilt}
      reading={words.tilt(@pose.tilt)}
    />
    <p class="thief">{@worst_loss}</p>
  </section>
}

view AngleSlider(angle: Angle, label: Str, low: Int, high: Int, degrees: Int, reading: Str) {
  <div class="slider">
    <span aria-hidden="true">{label}</span>
    <Slider
      id={angle.slider_id}
      aria-label={label}
      aria-valuetext={reading}
      min={low}
      max={high}
      disabled={not shown.can_edit or pinning.is_selected_pinned}
      position={degrees}
      can_slide={gesture.sliding == angle}
      on.set={gesture.try_angle(angle, value)}
      on.change={draft.settle()}
      on.grab={gesture.begin_slide(angle, value)}
      on.release={gesture.end(value)}
      on.interrupt={gesture.interrupt(value)}
    />
    <span class="reading" aria-hidden="true">{reading}</span>
  </div>
}
