// A running day disables or hides some controls, and a pin disables the sliders, which takes the
// focus from them. This gives it back afterward, to any that has an id.
import ./gesture { Angle }
import ./pinning
import ./trial

var parked: Text? = none

pub fn park() {
  if Window.find("[id]:focus", "id").first() is some((id, _)) { @parked = id }
}

task park_slider {
  run while pinning.is_selected_pinned

  if not Window.find(".slider :focus", "id").is_empty() { park() }
}

live waits_for_slider = pinning.is_selected_pinned
  and @parked is some(id)
  and Angle.all.any(angle => angle.slider_id == id)

// A press on bare page puts the focus nowhere, which is still the player's choice.
task forget {
  run while @parked is not none

  await Window.wait_for_press_outside(".run")
  @parked = none
}

task give_back {
  run while not trial.is_running and not @waits_for_slider

  id = @parked.take() else return

  // The page as a whole gets the focus when a control is removed.
  if Window.find(":focus:not(.game)", "id").is_empty() { Window.focus(id) }
}
