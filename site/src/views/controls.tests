import test_tabs { BrowserTab, css, open_tab }
import ../helpers {
  Unmeasured, blade, open_desktop, posed, readings, saved_plant, untouched, wait_for_hint,
}
import ./layout { Layout }

with test_tabs, Layout = Unmeasured {}

test "the sliders turn and tilt the selected leaf, and no other" {
  tab = open_tab("/")
  (first, second) = (blade(tab, 1), blade(tab, 2))
  tab.click("Next leaf up")
  expect readings(tab) == ["Leaf 2", "345° N", "flat"]
  tab.type("Turn", "135")
  tab.type("Tilt", "-20")
  expect readings(tab) == ["Leaf 2", "135° SE", "20° down"]
  expect blade(tab, 1) == first and blade(tab, 2) != second
}

test "below the lowest leaf comes the highest" {
  tab = open_tab("/")
  tab.click("Next leaf down")
  expect readings(tab)[0] == "Leaf 4"
}

test "a slider's keys stop at its ends, and one that moves nothing is no step of Undo" {
  set_time_limit(120s)
  tab = open_desktop()
  for key in ["end", "right"] {
    tab.press_in("Turn", key)
    expect readings(tab) == ["Leaf 1", "359° N", "flat"]
  }

  tab.press_in("Tilt", "home")
  expect readings(tab) == ["Leaf 1", "359° N", "45° down"]
  tab.click("Undo")
  expect readings(tab) == ["Leaf 1", "359° N", "flat"]
  tab.click("Undo")
  expect readings(tab) == ["Leaf 1", "290° W", "flat"] and tab.is_disabled("Undo")
}

test "a slide is one step to undo, however far it goes" {
  tab = open_tab("/")
  expect tab.is_disabled("Undo") and tab.is_disabled("Redo")
  tab.point_at("Turn", 150.0, 8.0)
  tab.pointer_down()
  for x in [100.0, 50.0, 0.0] { tab.point_at("Turn", x, 8.0) }
  tab.pointer_up()
  tab.click("Undo")
  expect readings(tab)[1] == "290° W" and tab.is_disabled("Undo")
  tab.click("Redo")
  expect readings(tab)[1] == "0° N" and tab.is_disabled("Redo")
}

test "pinning in the middle of a slide finishes it, and the thumb goes no further" {
  set_time_limit(120s)
  tab = open_tab("/")
  tab.point_at("Turn", 150.0, 8.0)
  tab.pointer_down()
  tab.point_at("Turn", 0.0, 8.0)
  tab.press("p")
  tab.point_at(css(".thief"), 200.0, 8.0)
  tab.pointer_up()
  expect readings(tab)[1] == "0° N" and tab.value("Turn") == "0" and tab.is_disabled("Turn")
  tab.click("Undo")
  expect readings(tab)[1] == "0° N" and tab.is_enabled("Turn")
  tab.click("Undo")
  expect readings(tab)[1] == "290° W" and tab.is_disabled("Undo")
}

// Moves the mouse to some pixels past the middle of Turn.
fn point_along_turn(tab: BrowserTab, pixels: F64) {
  tab.point_at("Turn", tab.bounding_box("Turn").width / 2.0 + pixels, 8.0)
}

// Drags Turn to 180, and leaves the button down.
fn hold_turn(tab: BrowserTab) {
  point_along_turn(tab, 50.0)
  tab.pointer_down()
  point_along_turn(tab, 0.0)
  expect readings(tab)[1] == "180° S"
}

test "H or W in the middle of a slide finishes it, and the next leaf waits for a fresh one" {
  set_time_limit(120s)
  tab = open_desktop()
  hold_turn(tab)
  tab.press(each("h", "w"))
  wait_for_hint(tab)
  point_along_turn(tab, 20.0)
  expect readings(tab) == ["Leaf 2", "345° N", "flat"] and tab.value("Turn") == "345"
  tab.pointer_up()
  expect readings(tab) == ["Leaf 2", "345° N", "flat"] and tab.value("Turn") == "345"
  expect saved_plant(tab) == posed([(180, 0), (345, 0), (40, 0), (315, 0)])
  tab.click("Undo")
  expect saved_plant(tab) == untouched and tab.is_disabled("Undo")

  hold_turn(tab)
  tab.pointer_up()
  expect saved_plant(tab) == posed([(290, 0), (180, 0), (40, 0), (315, 0)])
}

test "Escape or Undo in the middle of a slide puts the leaf back for good" {
  set_time_limit(120s)
  tab = open_desktop()
  hold_turn(tab)
  key = each("escape", "control+z")
  tab.press(key)
  point_along_turn(tab, 20.0)
  tab.pointer_up()
  expect readings(tab) == ["Leaf 1", "290° W", "flat"] and tab.value("Turn") == "290"
  expect tab.is_disabled("Undo") and tab.is_disabled("Redo") == (key == "escape")
  tab.press("control+shift+z")
  expect readings(tab)[1] == if key == "escape" { "290° W" } else { "180° S" }
}

test "an arrow key ends a slide too, and goes on working while the button is down" {
  set_time_limit(120s)
  tab = open_tab("/")
  hold_turn(tab)
  for turn in [181, 182] {
    tab.press("right")
    point_along_turn(tab, F64(turn - 150))
    expect saved_plant(tab)[0].turn == turn and tab.value("Turn") == "{turn}"
  }
}

test "a second finger on the other slider does nothing" {
  set_time_limit(120s)
  tab = open_tab("/")
  tab.finger_down("Turn", 100.0, 8.0)
  tab.finger_move("Turn", 0.0, 8.0)
  tab.finger_down("Tilt", 20.0, 8.0, finger: 2)
  tab.finger_up(finger: 2)
  expect readings(tab) == ["Leaf 1", "0° N", "flat"] and tab.value("Tilt") == "0"
  tab.press("escape")
  tab.finger_up()
  expect saved_plant(tab) == untouched and tab.is_disabled("Undo")
}

test "starting over can be undone, and doing it twice is one step" {
  tab = open_tab("/")
  tab.type("Turn", "90")
  tab.click("Start over")
  tab.click("Start over")
  expect readings(tab)[1] == "290° W"
  tab.click("Undo")
  expect readings(tab)[1] == "90° E"
}

test "each plot keeps its own arrangement, and Undo doesn't reach into another" {
  tab = open_tab("/")
  tab.type("Turn", "90")
  tab.click("Open Bed")
  expect readings(tab)[1] == "290° W" and tab.is_disabled("Undo")
  tab.click("Next leaf down")
  tab.click("First Leaves")
  expect readings(tab) == ["Leaf 1", "90° E", "flat"]
}
