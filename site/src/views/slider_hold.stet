// The browser gives a slider a new value without saying who asked for it. This works that out from
// the events that came before.

pub type Finger =
  | away
  // It hasn't moved. If it lifts now, that's a tap, which asks for `wanted`.
  | landed(wanted: Int?)
  // It has stopped a page that was coasting, so lifting it is no tap.
  | braking
  // The browser either slides with it, or takes it away to scroll.
  | moving
  | canceled

// A finger, a mouse or pen, and the keys are separate devices, so these can occur in any
// combination, and `asker_for` has a row for each. `is_keyed` means that a key has been pressed
// since a pointer last moved.
pub type Hold { finger: Finger, pub readonly is_button_down: Bool, is_keyed: Bool }

pub fn Hold.new() -> Hold {
  Hold { finger: :away, is_button_down: false, is_keyed: false }
}

// A screen reader counts as `keys`. A `tap` isn't one until the finger lifts.
pub type Asker = keys | drag | tap | nobody

table asker_for(is_keyed: Bool, finger: Finger, is_button_down: Bool) -> Asker {
  true  | _                     | _     => :keys
  false | :away                 | false => :keys
  false | :away                 | true  => :drag
  false | :moving               | _     => :drag
  false | :landed(_)            | _     => :tap
  false | :braking or :canceled | _     => :nobody
}

pub fn Hold.asker(self) -> Asker { asker_for(@is_keyed, @finger, @is_button_down) }

// The value that the finger would set, if it lifted now.
pub fn Hold.tapped(self) -> Int? {
  if @finger is :landed(wanted) { wanted } else { none }
}

pub type Change =
  | key_down
  // `is_button` is true for a mouse's or a pen's main button.
  | pointer_down(is_button: Bool)
  | pointer_cancel(is_touch: Bool)
  | mouse_move
  | button_up
  | touch_start(is_braking: Bool)
  | touch_ask(wanted: Int)
  | touch_move
  | touch_end

pub fn Hold.note(edit self, change: Change) {
  match change {
    :key_down => @is_keyed = true
    :pointer_down(is_button) => {
      @is_keyed = false
      if is_button { @is_button_down = true }
    }
    :pointer_cancel(is_touch) => {
      if not is_touch { @is_button_down = false }
      if @finger != :away { @finger = :canceled }
    }
    :mouse_move => @is_keyed = false
    :button_up => @is_button_down = false
    :touch_start(is_braking) => @finger = if is_braking { :braking } else { :landed(none) }
    :touch_ask(wanted) => @finger = :landed(wanted)
    :touch_move => {
      @is_keyed = false
      if @finger != :canceled { @finger = :moving }
    }
    :touch_end => @finger = :away
  }
}
