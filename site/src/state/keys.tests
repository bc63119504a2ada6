import test_tabs { BrowserTab, css, open_tab }
import ../helpers { Unmeasured, blade, north, open_desktop, readings, wait_for_goal }
import ../views/layout { Layout }

with test_tabs, Layout = Unmeasured {}

test "a plot can be played from the keyboard" {
  tab = open_tab("/")
  wait_for_goal(tab)
  tab.focus("The garden")
  for key in [
    "w", "w", "s", "right", "right", "right", "right", "left", "down", "down", "up", "d", "d", "a",
  ] {
    tab.press(key)
  }

  expect readings(tab) == ["Leaf 2", "0° N", "5° down"] and tab.value("Hour") == "11"
  tab.press("control+z")
  expect readings(tab)[2] == "10° down"
  tab.press("control+shift+z")
  expect readings(tab)[2] == "5° down"

  // Nothing moves while the day runs.
  for key in ["r", "up", "control+z", "d", "r"] { tab.press(key) }
  expect readings(tab) == ["Leaf 2", "0° N", "5° down"] and tab.value("Hour") == "11"
  expect tab.has_text(css(".record"), "Your best")
}

test "the arrows leave the leaf alone while the focus is elsewhere" {
  tab = open_tab("/")
  tab.press_in("Hour", "right")
  expect readings(tab)[1] == "290° W"
}

test "keys don't move a rival's leaves, or the player's behind it" {
  tab = open_tab("/")
  wait_for_goal(tab)
  tab.click("Spiral")
  tab.press_in("The garden", "right")
  tab.click("Yours")
  expect readings(tab)[1] == "290° W"
}

test "the help lists the keys, and closes" {
  tab = open_tab("/")
  tab.click("How to play")
  expect tab.is_visible("Turn the leaf clockwise")
  expect tab.is_visible("Get a hint, or take its next step")
  expect tab.is_visible("Pin or unpin the leaf")
  tab.press("escape")
  expect not tab.is_visible("Turn the leaf clockwise")
}

test "the keys can walk around the plant and back, even around a rival" {
  tab = open_tab("/")
  wait_for_goal(tab)
  tab.click(each("Yours", "Spiral"))
  (at_first, poses) = (north(tab), readings(tab))
  tab.press("q")
  expect north(tab) != at_first and readings(tab) == poses
  tab.press("e")
  expect north(tab) == at_first
}

test "Q doesn't move a fixed view, and A and D stop at the day's ends" {
  set_time_limit(120s)
  tab = open_desktop()
  for viewpoint in ["Above", "Sun's eye"] {
    tab.click(viewpoint)
    before = (north(tab), blade(tab, 1))
    tab.press("q")
    expect (north(tab), blade(tab, 1)) == before
  }

  expect tab.texts(css(".clock strong")) == ["10:00"]
  for (key, presses, clock) in [("a", 5, "7:00"), ("d", 15, "17:00")] {
    for _ in 0..presses { tab.press(key) }
    expect tab.texts(css(".clock strong")) == [clock]
  }
}

// What a drag or a key might change.
fn scene_state(tab: BrowserTab) -> List<Text> { readings(tab) + [north(tab)] }

fn changes_since(before: [Text], tab: BrowserTab) -> List<Bool> {
  after = scene_state(tab)
  List.filled_by(before.size, i => after[i] != before[i])
}

// A new kind of target has to be given a row here.
table drawn_as(target: gesture.Target) -> Text {
  :blade(_)  => "[data-leaf='4'] .tag"
  :turn_knob => ".knob.turn"
  :tilt_knob => ".knob.tilt"
  :ground    => ".sun .disc"
}

test "whatever a drag in the picture can change, one of the listed keys changes too" {
  set_time_limit(120s)
  tab = open_tab("/")
  tab.click("Next leaf down")
  var by_drags = List<List<Bool>>(), by_keys = List<List<Bool>>()
  for target in [gesture.Target.blade(3), :turn_knob, :tilt_knob, :ground] {
    before = scene_state(tab)
    tab.hover(css(drawn_as(target)))
    tab.pointer_down()
    tab.point_at(css(".scene"), -150.0, 100.0)
    tab.pointer_up()
    by_drags.push(changes_since(before, tab))
  }

  // A day that's running would block the other keys.
  for command in all.filter(command => command.id != :run) {
    before = scene_state(tab)
    tab.press_in("The garden", command.keys.replace("mod", "control"))
    by_keys.push(changes_since(before, tab))
  }

  for changes in by_drags { expect changes.has(true) and by_keys.has(changes) }
}
