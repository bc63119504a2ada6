// What marks the selected leaf. It's drawn over everything, so that a buried leaf can be moved too.
import ../picture/camera { Camera, Point, ring }
import ../rules/leaf { Placed }
import ../state/gesture

pub view Selection(placed: Placed, eye: Camera) {
  live tip = placed.tip()

  <g aria-hidden="true">
    <path class="orbit" d={eye.shape(ring(@tip.x.hypot(@tip.y), @tip.z))}/>
    <path class="selection" d={eye.shape(placed.blade().corners)}/>
  </g>
}

pub view Knobs(placed: Placed, eye: Camera) {
  // The knobs sit side by side, just beyond the tip.
  live at = {
    tip = eye.project(placed.tip())
    outward = tip - eye.project(placed.joint)
    step = outward / max(outward.length(), 1.0)
    tip + Point { x: 40.0 * step.x, y: 24.0 * step.y }
  }

  <g class="knobs" aria-hidden="true" transform="translate({@at.text()})">
    <g class="knob turn" transform="translate(-16 0)" on.pointerdown={gesture.press(:turn_knob)}>
      <circle r="15"/>
      <path d="M7 2A7.3 7.3 0 1 1 6 -4M7 -9V-3H1"/>
    </g>
    <g class="knob tilt" transform="translate(16 0)" on.pointerdown={gesture.press(:tilt_knob)}>
      <circle r="15"/>
      <path d="M0 -8V8M-4 -4L0 -8L4 -4M-4 4L0 8L4 4"/>
    </g>
  </g>
}
