// The browser's slider, which jumps to a finger as soon as it lands, even one that has come to
// scroll the page. This one waits to see what the finger does.
import browser

type Touch =
  // It hasn't moved. If it lifts now, that's a tap, which asks for `wanted`.
  | landed(wanted: Int?)
  // It has stopped a page that was coasting, so lifting it is no tap.
  | braking
  // The browser either slides with it, or takes it away to scroll.
  | moving
  | canceled

// `on.slide` asks for a value, for now. `on.release` keeps it, and `on.interrupt` takes it back.
pub view Slider(position: Int, on.slide: Int, on.release, on.interrupt, ...input) {
  var touch: Touch? = none

  fn land(handle: EventHandle) {
    // The browser won't let a page refuse a touch while it's scrolling.
    @touch = if event_of(handle)?.cancelable == false { :braking } else { :landed(none) }
  }

  fn hear(wanted: Int, handle: EventHandle) {
    if @touch is some(:moving) | none { return on.slide(wanted) }
    if @touch is some(:landed(_)) { @touch = :landed(wanted) }

    // The browser has moved the thumb already.
    if event_of(handle)?.target?.as<HTMLInputElement>() is some(field) {
      field.value = "{position}"
    }
  }

  fn lift() {
    if @touch is some(:landed(some(wanted))) { on.slide(wanted) }
    on.release()
  }

  <input
    type="range"
    value={position}
    on.input={hear(value, event.handle)}
    on.change={on.release()}
    on.pointerup={lift()}
    on.pointercancel={
      if @touch is not none { @touch = :canceled }
      on.interrupt()
    }
    on.touchstart={land(event.handle)}
    on.touchmove={if @touch != :canceled { @touch = :moving }}
    on.touchend={@touch = none}
    on.touchcancel={@touch = none}
    ...
  />
}
