import json
import test_tabs { BrowserTab, css, open_tab, wait }
import ../helpers {
  Unmeasured, arrange, column, fills, see_answer, is_pin_pressed, pins_shown, posed, poses_shown,
  readings, run_day, set_leaf, start_day, stars, toggle_pin, top, wait_for_goal,
}
import ../rules/leaf { Pose }
import ../rules/progress { Progress }
import ../views/layout { Layout }

with test_tabs, Layout = Unmeasured {}

test "a pinned leaf has a pin in each view and in its row, no knobs, and its sliders are off" {
  set_time_limit(120s)
  tab = open_tab("/")
  set_leaf(tab, 2, 90, 0)
  expect pins_shown(tab).is_empty() and tab.count(css(".knob")) == 2
  tab.click("Pin")
  for viewpoint in ["Garden", "Close", "Above", "Sun's eye"] {
    tab.click(viewpoint)
    expect pins_shown(tab) == [2] and tab.count(css(".knob")) == 0
  }

  expect tab.is_disabled("Turn") and tab.is_disabled("Tilt")
  expect tab.name_of(css(".ledger .pin")) == "Pinned"
  expect tab.attribute("Select leaf 2", "aria-description") == "Pinned"
  expect tab.attribute("Select leaf 1", "aria-description") is none
  tab.click("Select leaf 1")
  expect tab.is_enabled("Turn") and tab.count(css(".knob")) == 2 and not is_pin_pressed(tab)
  see_answer(tab)
  expect pins_shown(tab).is_empty() and tab.is_disabled("Pin")
}

test "a pinned leaf catches light as before, and pins leave a day's figures and tints current" {
  set_time_limit(120s)
  tab = open_tab("/")
  set_leaf(tab, 2, 90, 0)
  tab.click("Pin")
  untinted = fills(tab)
  run_day(tab)
  expect column(tab, 2)[2] == 575 and tab.is_visible("Your best is 3,967.")
  tinted = fills(tab)
  tab.press("p")
  expect pins_shown(tab).is_empty() and tab.count(css(".outdated")) == 0
  expect fills(tab) == tinted and tinted != untinted
  tab.type("Turn", "100")
  expect readings(tab) == ["Leaf 2", "100° E", "flat"] and tab.count(css(".outdated")) > 0
}

test "Start over leaves a pinned leaf, and Undo unpins it before it takes back its move" {
  set_time_limit(120s)
  tab = open_tab("/")
  set_leaf(tab, 2, 90, 0)
  tab.click("Pin")
  set_leaf(tab, 3, 180, 0)
  tab.click("Select leaf 2")
  for _ in 0..2 {
    tab.click("Start over")
    expect poses_shown(tab) == posed([(290, 0), (90, 0), (40, 0), (315, 0)]) and is_pin_pressed(tab)
  }

  for (button, second, third, is_pinned) in [
    ("Undo", 90, 180, true),
    ("Undo", 90, 40, true),
    ("Undo", 90, 40, false),
    ("Undo", 345, 40, false),
    ("Redo", 90, 40, false),
    ("Redo", 90, 40, true),
  ] {
    tab.click(button)
    expect poses_shown(tab) == posed([(290, 0), (second, 0), (third, 0), (315, 0)])
    expect is_pin_pressed(tab) == is_pinned and tab.is_disabled("Undo") == (second == 345)
  }
}

test "the spiral is shown whole, but starting from it sets only the free leaves" {
  set_time_limit(120s)
  tab = open_tab("/")
  wait_for_goal(tab)
  set_leaf(tab, 3, 170, -10)
  tab.click("Pin")
  tab.click("Spiral")
  expect poses_shown(tab) == posed([(300, 0), (78, 0), (215, 0), (353, 0)])
  expect tab.texts(css(".totals td"))[1] == "4,270"
  expect tab.is_disabled("Pin") and not is_pin_pressed(tab) and pins_shown(tab).is_empty()
  tab.press("p")
  tab.click("Start from this spiral")
  expect poses_shown(tab) == posed([(300, 0), (78, 0), (170, -10), (353, 0)])

  start_day(tab)
  tab.press("p")
  expect tab.is_disabled("Pin") and is_pin_pressed(tab) and pins_shown(tab) == [3]
  tab.click("Skip to evening")
  expect tab.texts(css(".total strong")) == ["4,407"] and stars(tab, "First Leaves") == 1
  expect tab.texts(css(".mark"))[1] == "Goal 4,442" and is_pin_pressed(tab)
}

test "Go back to it sets only the free leaves, and the best day stays as it was" {
  set_time_limit(120s)
  tab = open_tab("/")
  arrange(tab, top)
  run_day(tab)
  tab.click("Start over")
  toggle_pin(tab, 4)
  tab.click("Go back to it")
  expect poses_shown(tab) == posed([(150, 0), (255, -15), (45, 15), (315, 0)])
  run_day(tab)
  expect tab.texts(css(".total strong")) == ["4,506"] and tab.is_visible("Your best is 4,527.")
  tab.click("Pin")
  tab.click("Go back to it")
  expect poses_shown(tab) == top
}

test "P pins once if it's held, and what a pin stops is no step of Undo and leaves Redo" {
  set_time_limit(120s)
  tab = open_tab("/")
  tab.type("Turn", "90")
  tab.focus("The garden")
  tab.key_down("p")
  tab.key_repeat("p")
  tab.key_up("p")
  for key in ["p", "control+z", "left", "up"] { tab.press(key) }
  tab.click("Start over")
  expect is_pin_pressed(tab) and readings(tab) == ["Leaf 1", "90° E", "flat"]
  expect tab.is_enabled("Redo")
  tab.click("Undo")
  expect not is_pin_pressed(tab) and readings(tab) == ["Leaf 1", "90° E", "flat"]
}

test "pins belong to one plot in one tab, and go when another tab moves a leaf or at a reload" {
  set_time_limit(120s)
  tab = open_tab("/")
  tab.click("Pin")
  expect tab.stored(:local, "progress") is none
  tab.click("Open Bed")
  expect pins_shown(tab).is_empty() and tab.is_disabled("Undo")
  tab.click("First Leaves")
  other = open_tab("/")
  expect pins_shown(other).is_empty()

  // None of this moves a leaf in First Leaves.
  toggle_pin(other, 2)
  run_day(other)
  other.click("Open Bed")
  other.press_in("The garden", "right")
  other.click("First Leaves")
  wait(100ms)
  expect pins_shown(tab) == [1]

  set_leaf(other, 1, 100, 0)
  wait(100ms)
  expect readings(tab) == ["Leaf 1", "100° E", "flat"] and pins_shown(tab).is_empty()
  expect pins_shown(other) == [2]
  tab.click("Pin")
  expect pins_shown(tab) == [1]
  tab.reload()
  expect readings(tab) == ["Leaf 1", "100° E", "flat"] and pins_shown(tab).is_empty()
}

test "pins that have gone don't come back when another tab undoes its move, even by Undo" {
  set_time_limit(120s)
  (tab, other) = (open_tab("/"), open_tab("/"))
  for _ in 0..each(1, 2) { tab.click("Pin") }
  tab.click(each("First Leaves", "Open Bed"))
  other.press_in("The garden", "right")
  wait(100ms)
  other.click("Undo")
  wait(100ms)
  tab.click("First Leaves")
  expect readings(tab)[1] == "290° W" and pins_shown(tab).is_empty() and tab.is_disabled("Undo")
}

test "a tab that missed another's move loses its pins as it shows that move" {
  set_time_limit(120s)
  tab = open_tab("/")
  var worked = Progress {}
  worked.arrangements["sprout"] = List.filled(4, Pose { turn: 77 })
  tab.store(:local, "progress", json.encode(worked), is_heard: false)
  for key in ["p", "w", "right"] { tab.press_in("The garden", key) }
  expect poses_shown(tab) == List.filled(4, Pose { turn: 77 }) and pins_shown(tab).is_empty()
}

test "pins alone don't make sowing ask, and the new seedling has none" {
  set_time_limit(120s)
  tab = open_tab("/")
  tab.click("Wild Patch")
  for button in ["Pin", "Undo", "Redo", "Start over"] { tab.click(button) }
  expect pins_shown(tab) == [1]
  sower = if each(false, true) { open_tab("/") } else { tab }
  sower.click("Sow another")
  wait(100ms)
  expect not sower.is_visible("Dig up this seedling?")
  expect pins_shown(tab).is_empty() and tab.is_disabled("Undo")
}
