// The pin and the sliders for the selected leaf.
import icons { Icon }
import ../rules/leaf { max_tilt }
import ../state/garden
import ../state/shown
import ./slider { Slider }
import ./words

pub view LeafControls() {
  live leaf = garden.plot.leaves[garden.selected]
  live pose = shown.poses[garden.selected]
  live hint = match shown.losses.get(garden.selected) {
    some(loss) => words.worst_loss(loss)
    none => "A day will show what takes this leaf's light."
  }

  <section class="leaf-controls" class.outdated={shown.is_outdated} aria-label="Selected leaf">
    <header>
      <h3>"Leaf {garden.selected + 1}"</h3>
      <button
        id="pin"
        class="small"
        aria-pressed={shown.pinned.has(garden.selected)}
        disabled={not shown.can_edit}
        on.click={garden.toggle_pin()}
      >
        <Icon name={icons.pin}/>"Pin"
      </button>
      <p>
        "{@leaf.outline.name}, {(@leaf.area() / 100.0).to_fixed(0)} cm², {(@leaf.height / 10.0).to_fixed(0)} cm up"
      </p>
      <button
        class="ghost icon small"
        aria-label="Next leaf down"
        data-tip="Next leaf down"
        on.click={garden.select(garden.selected - 1)}
      >
        <Icon name={icons.chevron_down}/>
      </button>
      <button
        class="ghost icon small"
        aria-label="Next leaf up"
        data-tip="Next leaf up"
        on.click={garden.select(garden.selected + 1)}
      >
        <Icon name={icons.chevron_up}/>
      </button>
    </header>
    <AngleSlider
      id="turn"
      label="Turn"
      low={0}
      high={359}
      degrees={@pose.turn}
      reading={words.turn(@pose.turn)}
      on.slide={garden.try_pose(@pose.moved(turn: value - @pose.turn))}
    />
    <AngleSlider
      id="tilt"
      label="Tilt"
      low={-max_tilt}
      high={max_tilt}
      degrees={@pose.tilt}
      reading={words.tilt(@pose.tilt)}
      on.slide={garden.try_pose(@pose.moved(tilt: value - @pose.tilt))}
    />
    <p class="thief">{@hint}</p>
  </section>
}

view AngleSlider(
  id: Literal,
  label: Str,
  low: Int,
  high: Int,
  degrees: Int,
  reading: Str,
  on.slide: Int,
) {
  <div class="slider">
    <span aria-hidden="true">{label}</span>
    <Slider
      id={id}
      aria-label={label}
      aria-valuetext={reading}
      min={low}
      max={high}
      disabled={not shown.can_edit or garden.is_selected_pinned}
      position={degrees}
      on.slide={on.slide(value)}
      on.release={garden.settle()}
      on.interrupt={garden.abandon()}
    />
    <span class="reading" aria-hidden="true">{reading}</span>
  </div>
}
