import test_tabs { BrowserTab, css, open_tab }
import ../helpers { readings, wait_for_goal }

with test_tabs

test "a plot can be played from the keyboard" {
  tab = open_tab("/")
  wait_for_goal(tab)
  tab.focus("The garden")
  for key in [
    "w", "w", "s", "right", "right", "right", "right", "left", "down", "down", "up", "d", "d", "a",
  ] {
    tab.press(key)
  }

  expect readings(tab) == ["Leaf 2", "0° N", "5° down"] and tab.value("Hour") == "11"
  tab.press("control+z")
  expect readings(tab)[2] == "10° down"
  tab.press("control+shift+z")
  expect readings(tab)[2] == "5° down"

  // Nothing moves while the day runs.
  for key in ["r", "up", "control+z", "d", "r"] { tab.press(key) }
  expect readings(tab) == ["Leaf 2", "0° N", "5° down"] and tab.value("Hour") == "11"
  expect tab.has_text(css(".record"), "Your best")
}

test "the arrows leave the leaf alone while the focus is elsewhere" {
  tab = open_tab("/")
  tab.press_in("Hour", "right")
  expect readings(tab)[1] == "290° W"
}

test "keys don't move a rival's leaves, or the player's behind it" {
  tab = open_tab("/")
  wait_for_goal(tab)
  tab.click("Spiral")
  tab.press_in("The garden", "right")
  tab.click("Yours")
  expect readings(tab)[1] == "290° W"
}

test "the help lists the keys, and closes" {
  tab = open_tab("/")
  tab.click("How to play")
  expect tab.is_visible("Turn the leaf clockwise")
  tab.press("escape")
  expect not tab.is_visible("Turn the leaf clockwise")
}

fn north(tab: BrowserTab) -> Text {
  tab.attribute(css(".compass", text: "N"), "x") else panic("the compass isn't drawn")
}

test "the keys can walk around the plant and back, even around a rival" {
  tab = open_tab("/")
  wait_for_goal(tab)
  tab.click(each("Yours", "Spiral"))
  (at_first, poses) = (north(tab), readings(tab))
  tab.press("q")
  expect north(tab) != at_first and readings(tab) == poses
  tab.press("e")
  expect north(tab) == at_first
}
