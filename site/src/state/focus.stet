// A running day disables or hides some controls, which takes the focus from them. This gives it
// back afterward, to any that has an id.
import ./trial

var parked: Text? = none

pub fn park() { @parked = Window.find("[id]:focus", "id").first()?.0 }

// A press on bare page puts the focus nowhere, which is still the player's choice.
task forget {
  run while @parked is not none

  await Window.wait_for_press_outside(".run")
  @parked = none
}

task give_back {
  run while not trial.is_running

  id = @parked.take() else return

  // The page as a whole gets the focus when a control is removed.
  if Window.find(":focus:not(.game)", "id").is_empty() { Window.focus(id) }
}
