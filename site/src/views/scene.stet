// The picture of the garden.
import ../picture/camera { height, width }
import ../state/garden
import ./ground { Ground }
import ./plant { Plant }

pub view Scene() {
  live eye = camera.looking_at(garden.plot, camera.home)

  <svg
    class="scene"
    viewBox="{-width / 2.0} {-height / 2.0} {width} {height}"
    role="group"
    aria-label="The garden"
  >
    <Ground camera={@eye}/>
    <Plant leaves={garden.plot.placed(garden.poses)} camera={@eye}/>
  </svg>
}
