// The buttons and notes that lie over the corners of the picture.
import icons { Icon }
import ../picture/tint
import ../state/moves
import ../state/play
import ../state/rivals
import ../state/shown { Plant }
import ../state/viewpoint { Viewpoint }

// The parts that the knobs keep clear of, which room.stet finds by their `data-cover`. Anything
// that lies over the picture while a leaf can be moved has to be one of these.
pub type Cover = plants | tools | viewpoints | legend

pub view Overlay() {
  <div class="overlay top">
    <Plants/>
    match shown.plant {
      :yours => <Tools/>
      :spiral => <button on.click={play.copy_spiral()}>"Start from this spiral"</button>
      :best => {}
    }
  </div>
  <div class="overlay bottom">
    <Viewpoints/>
    if shown.is_tinted { <Legend/> }
  </div>
}

view Plants() {
  <div class="segmented" role="group" aria-label="Plant" data-cover={Cover.plants.name}>
    for plant in Plant.all {
      <button
        aria-pressed={plant == shown.plant}
        disabled={plant != :yours and rivals.current is none}
        on.click={if plant == :best { play.show_answer() } else { shown.choose(plant) }}
      >
        {plant.label}
      </button>
    }
  </div>
}

view Tools() {
  <fieldset
    class="tools"
    aria-label="Arrangement"
    data-cover={Cover.tools.name}
    disabled={not shown.can_edit}
  >
    <button
      class="ghost icon small"
      id="undo"
      aria-label="Undo"
      data-tip="Undo"
      disabled={not moves.can_undo}
      on.click={moves.undo()}
    >
      <Icon name={icons.undo_2}/>
    </button>
    <button
      class="ghost icon small"
      id="redo"
      aria-label="Redo"
      data-tip="Redo"
      disabled={not moves.can_redo}
      on.click={moves.redo()}
    >
      <Icon name={icons.redo_2}/>
    </button>
    <button class="ghost small" id="start-over" on.click={moves.start_over()}>"Start over"</button>
  </fieldset>
}

view Viewpoints() {
  <div class="segmented" role="group" aria-label="Viewpoint" data-cover={Cover.viewpoints.name}>
    for choice in Viewpoint.all {
      <button aria-pressed={choice == viewpoint.chosen} on.click={viewpoint.choose(choice)}>
        {choice.label}
      </button>
    }
  </div>
}

view Legend() {
  <p class="legend" data-cover={Cover.legend.name}>
    "Starved"
    <span class="scale">
      for tenth in 0..=10 {
        <span style.background-color="{tint.of_share(F64(tenth) / 10.0)}"></span>
      }
    </span>
    "Full sun"
  </p>
}
