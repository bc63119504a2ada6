// What marks the selected leaf. It's drawn over everything, so that a buried leaf can be moved too.
import ../picture/camera { Camera, ring }
import ../picture/knobs { Room }
import ../rules/leaf { Placed }
import ../state/gesture
import ../state/shown
import ./layout
import ./room

pub view Selection(placed: Placed, eye: Camera) {
  live tip = placed.tip()

  <g aria-hidden="true">
    <path class="orbit" d={eye.shape(ring(@tip.x.hypot(@tip.y), @tip.z))}/>
    <path class="selection" d={eye.shape(placed.blade().corners)}/>
  </g>
}

pub view Knobs(placed: Placed, pinned: List<Placed>, eye: Camera) {
  var measured: Room? = none

  // The tints' scale comes and goes.
  task measure {
    restart on shown.is_tinted

    await layout.watch(".scene", _ => @measured = room.measure())
  }

  live wanted = knobs.beyond_tip(placed, eye)
  live at = @measured?.clear_place(@wanted, pinned, eye) else @wanted

  <g class="knobs" aria-hidden="true" transform="translate({@at.text()})">
    <g
      class="knob turn"
      transform="translate({-knobs.offset} 0)"
      on.pointerdown={gesture.press(:turn_knob)}
    >
      <circle r={knobs.radius}/>
      <path d="M7 2A7.3 7.3 0 1 1 6 -4M7 -9V-3H1"/>
    </g>
    <g
      class="knob tilt"
      transform="translate({knobs.offset} 0)"
      on.pointerdown={gesture.press(:tilt_knob)}
    >
      <circle r={knobs.radius}/>
      <path d="M0 -8V8M-4 -4L0 -8L4 -4M-4 4L0 8L4 4"/>
    </g>
  </g>
}
