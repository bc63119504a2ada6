fn hold_after(changes: [Change]) -> Hold {
  var hold = Hold()
  for change in changes { hold.note(change) }
  hold
}

fn asker_after(changes: [Change]) -> Asker { hold_after(changes).asker() }

test "a mouse drags until its button is up, and a key comes first until it moves again" {
  press = Change.pointer_down(true)
  expect asker_after([]) == :keys and asker_after([:pointer_down(false)]) == :keys
  expect asker_after([:key_down, press]) == :drag
  expect asker_after([press, :key_down]) == :keys
  expect asker_after([press, :key_down, :mouse_move]) == :drag
  expect asker_after([press, each(Change.button_up, :pointer_cancel(false))]) == :keys
}

test "a finger taps until it moves, and asks for nothing once the browser has taken it" {
  landed: List<Change> = [:pointer_down(false), :touch_start(false), :touch_ask(7)]
  expect asker_after(landed) == :tap and hold_after(landed).tapped() == 7
  moved = hold_after(landed + [:touch_move])
  expect moved.asker() == :drag and moved.tapped() is none
  expect asker_after(landed + [:pointer_cancel(true), :touch_move]) == :nobody
  expect asker_after(landed + [:touch_end]) == :keys
  expect asker_after([:touch_start(true)]) == :nobody
}

test "a mouse's drag outlasts a finger that comes and goes" {
  expect asker_after([:pointer_down(true), :touch_start(false), :pointer_cancel(true), :touch_end])
    == :drag
}
