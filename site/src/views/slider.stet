// The browser's slider follows a pointer until it lets go, whatever has happened meanwhile, and
// jumps to a finger as soon as it lands, even one that has come to scroll the page. This one waits
// to see what a finger does, and leaves it to its caller whether a drag still counts.
import browser

type Touch =
  // It hasn't moved. If it lifts now, that's a tap, which asks for `wanted`.
  | landed(wanted: Int?)
  // It has stopped a page that was coasting, so lifting it is no tap.
  | braking
  // The browser either slides with it, or takes it away to scroll.
  | moving
  | canceled

var scrolled_at: MonotonicTime? = none

task hear_scrolls {
  document.on_scroll(_ => @scrolled_at = Clock.monotonic(), capture: true)
}

// The browser won't let a page refuse a touch while it's coasting. That's also so of one that has
// just missed the slider, which is why the page has to have moved in the last few frames too.
fn is_braking(handle: EventHandle) -> Bool {
  event_of(handle)?.cancelable == false
    and @scrolled_at is some(scrolled_at)
    and Clock.monotonic() - scrolled_at < 200ms
}

// A pointer asks for a value by `on.slide`, between an `on.grab` and an `on.release` or
// `on.interrupt`, and only while `can_slide`. A key or a screen reader asks by `on.set`.
pub view Slider(
  position: Int,
  can_slide: Bool = true,
  on.set: Int,
  on.slide: Int,
  on.grab: PointerEvent,
  on.release: PointerEvent,
  on.interrupt: PointerEvent,
  ...input,
) {
  var touch: Touch? = none
  var is_button_down = false

  // A key has been pressed since the pointer last moved.
  var is_keyed = false

  // A slider that's turned off in the middle of a drag doesn't hear the button come up.
  task hear_button {
    run while @is_button_down

    document.on_pointerup(event => if event.pointer_type != "touch" { @is_button_down = false })
  }

  fn hear(wanted: Int, handle: EventHandle) {
    if @is_keyed or (@touch is none and not @is_button_down) { return on.set(wanted) }
    if can_slide and @touch is some(:moving) | none { return on.slide(wanted) }
    if @touch is some(:landed(_)) { @touch = :landed(wanted) }

    // The browser has moved the thumb already.
    if event_of(handle)?.target?.as<HTMLInputElement>() is some(field) {
      field.value = "{position}"
    }
  }

  <input
    type="range"
    value={position}
    on.input={hear(value, event.handle)}
    on.keydown={@is_keyed = true}
    on.pointerdown={
      @is_keyed = false
      if not event.touch and event.button == 0 { @is_button_down = true }
      on.grab(event)
    }
    on.pointerup={
      if can_slide and @touch is some(:landed(some(wanted))) { on.slide(wanted) }
      on.release(event)
    }
    on.pointercancel={
      if not event.touch { @is_button_down = false }
      if @touch is not none { @touch = :canceled }
      on.interrupt(event)
    }
    on.mousemove={@is_keyed = false}
    on.touchstart={@touch = if is_braking(event.handle) { :braking } else { :landed(none) }}
    on.touchmove={
      @is_keyed = false
      if @touch != :canceled { @touch = :moving }
    }
    on.touchend={@touch = none}
    on.touchcancel={@touch = none}
    ...
  />
}
