import json
import test_tabs { BrowserTab, css, open_tab, wait }
import ../helpers {
  middle_of, open_desktop, poses_shown, progress_with, save_progress, save_text, saved_plant,
  saved_text, untouched, wait_for_goal, wait_for_hint, whole_page,
}
import ../rules/leaf { Pose }
import ../rules/progress { Progress }

with test_tabs

// Leaf 1 is dragged to 45° up, these things happen, and the pointer goes on to 45° down and lets
// go. `tilt` is where that has to leave the leaf.
table Interruption | steps: Str                   | tilt: Int {
  looking_around   | "a, d, q, e"                 | -45
  escape           | "escape"                     | 0
  undo             | "control+z"                  | 0
  undo_and_redo    | "control+z, control+shift+z" | 45
  next_leaf        | "w"                          | 45
  and_back         | "s, w"                       | 45
  hint             | "h"                          | 45
  pin              | "p"                          | 45
  unpin            | "p, p"                       | 45
  day              | "r, r"                       | 45
  start_over       | "Start over"                 | 0
  rival            | "Spiral, Yours"              | 45
  plot             | "Open Bed"                   | 45
  other_tab        | "move, put back"             | 0
}

// A button can be pressed by the keys, or by another finger.
fn happen(tab: BrowserTab, step: Str) {
  match step {
    "move" => save_progress(tab, progress_with(:sprout, List.filled(4, Pose { turn: 77 })))
    "put back" => save_progress(tab, Progress {})
    _ if step[0] is 'A'..='Z' => tab.fire_event(step, "click")
    else => tab.press(step)
  }

  wait(50ms)
  wait_for_hint(tab)
}

data Drag { is_on_slider: Bool, is_by_finger: Bool }

fn Drag.begin(self, tab: BrowserTab) {
  at = middle_of(tab, if @is_on_slider { "Tilt" } else { css(".knob.tilt") })
  if @is_by_finger { return tab.finger_down(whole_page, at.x, at.y) }
  tab.point_at(whole_page, at.x, at.y)
  tab.pointer_down()
}

// Goes well past the top of the range for 1, and the bottom for -1.
fn Drag.go(self, tab: BrowserTab, way: F64) {
  (target, x, y) = if @is_on_slider {
    (css(".slider:has(#tilt)"), 150.0 + 150.0 * way, 8.0)
  } else {
    (css(".scene"), 0.0, 30.0 - 280.0 * way)
  }

  if @is_by_finger { tab.finger_move(target, x, y) } else { tab.point_at(target, x, y) }
}

fn Drag.end(self, tab: BrowserTab) {
  if @is_by_finger { tab.finger_up() } else { tab.pointer_up() }
}

test "whatever happens in a drag, of a knob or a slider, it moves one leaf and ends the same way" {
  set_time_limit(400s)
  drag = Drag { is_on_slider: each(false, true), is_by_finger: each(false, true) }
  tab = open_desktop()
  for interruption in Interruption.all {
    save_text(tab, none)
    tab.reload()
    wait_for_goal(tab)
    drag.begin(tab)
    drag.go(tab, 1.0)
    expect tab.value("Tilt") == "45"
    for step in interruption.steps.split_text(", ") { happen(tab, step) }
    drag.go(tab, -1.0)
    drag.end(tab)

    expected = [Pose { turn: 290, tilt: interruption.tilt }] + untouched[1..]
    expect (interruption, saved_plant(tab)) == (interruption, expected)
    expect not (saved_text(tab) else "").contains(`"open_bed":`)
    tab.click("First Leaves")
    expect poses_shown(tab) == expected

    // Nothing of the old drag gets in the way of the next move.
    tab.click("Select leaf 4")
    tab.type("Tilt", "10")
    expect tab.texts(css(".reading"))[1] == "10° up"
    drag.begin(tab)
    drag.go(tab, 1.0)
    drag.end(tab)
    expect saved_plant(tab) == expected[..3] + [Pose { turn: 315, tilt: 45 }]
  }
}
