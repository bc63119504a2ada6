// The browser's slider follows a pointer until it lets go, whatever has happened meanwhile, and
// jumps to a finger as soon as it lands, even one that has come to scroll the page. This one waits
// to see what a finger does, and leaves it to its caller whether a drag still counts.
import browser
import ./slider_hold { Hold }

var scrolled_at: MonotonicTime? = none

task hear_scrolls {
  document.on_scroll(_ => @scrolled_at = Clock.monotonic(), capture: true)
}

// The browser won't let a page refuse a touch while it's coasting. That's also so of one that has
// just missed the slider, which is why the page has to have moved in the last few frames too.
fn is_braking(handle: EventHandle) -> Bool {
  event_of(handle)?.cancelable == false
    and @scrolled_at is some(scrolled_at)
    and Clock.monotonic() - scrolled_at < 200ms
}

// `on.set` asks for a value. A pointer only asks between an `on.grab` and an `on.release` or
// `on.interrupt`, and only while `can_slide`. A key or a screen reader can ask at any time.
pub view Slider(
  position: Int,
  can_slide: Bool = true,
  on.set: Int,
  on.grab: PointerEvent,
  on.release: PointerEvent,
  on.interrupt: PointerEvent,
  ...input,
) {
  var hold = Hold()

  // A slider that's turned off in the middle of a drag doesn't hear the button come up.
  task hear_button {
    run while @hold.is_button_down

    document.on_pointerup(event => if event.pointer_type != "touch" { @hold.note(:button_up) })
  }

  fn hear(wanted: Int, handle: EventHandle) {
    match @hold.asker() {
      :keys => on.set(wanted)
      :drag if can_slide => on.set(wanted)
      :drag | :nobody => put_thumb_back(handle, position)
      :tap => {
        @hold.note(:touch_ask(wanted))
        put_thumb_back(handle, position)
      }
    }
  }

  <input
    type="range"
    value={position}
    on.input={hear(value, event.handle)}
    on.keydown={@hold.note(:key_down)}
    on.pointerdown={
      @hold.note(:pointer_down(not event.touch and event.button == 0))
      on.grab(event)
    }
    on.pointerup={
      if can_slide and @hold.tapped() is some(wanted) { on.set(wanted) }
      on.release(event)
    }
    on.pointercancel={
      @hold.note(:pointer_cancel(event.touch))
      on.interrupt(event)
    }
    on.mousemove={@hold.note(:mouse_move)}
    on.touchstart={@hold.note(:touch_start(is_braking(event.handle)))}
    on.touchmove={@hold.note(:touch_move)}
    on.touchend={@hold.note(:touch_end)}
    on.touchcancel={@hold.note(:touch_end)}
    ...
  />
}

// The browser moves the thumb before it tells the page.
fn put_thumb_back(handle: EventHandle, position: Int) {
  if event_of(handle)?.target?.as<HTMLInputElement>() is some(field) { field.value = "{position}" }
}
