// Where the garden is seen from.
import ../picture/camera
import ../rules/space { Heading }
import ./garden
import ./sky

pub table Viewpoint | label: Str {
  garden            | "Garden"
  close             | "Close"
  above             | "Above"
  sun               | "Sun's eye"
}

pub var chosen = Viewpoint.garden

// How far the player has walked around the plant, as a compass bearing.
pub var bearing = camera.home.bearing

pub live eye = match @chosen {
  :garden => camera.wide_shot(garden.plot, @bearing)
  :close => camera.close_up(Heading { ..camera.home, bearing: @bearing }, zoom: 1.9)
  :above => camera.close_up(Heading { bearing: 0.0, rise: 90.0 })
  :sun => camera.close_up(sky.heading)
}

pub fn choose(viewpoint: Viewpoint) {
  @chosen = viewpoint
  @bearing = camera.home.bearing
}

// The other two viewpoints are fixed.
pub fn walk_to(degrees: F64) {
  if @chosen is :garden | :close { @bearing = degrees }
}
