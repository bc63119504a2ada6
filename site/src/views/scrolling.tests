import test_tabs { BrowserTab, css, wait }
import ../helpers {
  hint_words, open_phone, posed, readings, run_day, saved_plant, take_hint, untouched,
}

with test_tabs

// How far the page has been scrolled, give or take its margin.
fn scrolled(tab: BrowserTab) -> F64 { -tab.bounding_box(css(".game")).y }

// Swipes straight up from some share of the way along a slider, which has to scroll the page.
fn swipe_up(tab: BrowserTab, slider: Str, share: F64) {
  box = tab.bounding_box(slider)
  tab.finger_down(slider, share * box.width, box.height / 2.0)
  before = scrolled(tab)
  tab.finger_move(slider, share * box.width, box.height / 2.0 - 180.0)
  tab.finger_up()
  wait(100ms)
  expect scrolled(tab) > before
}

test "a swipe from a slider scrolls and leaves the leaf alone, and a tap sets it" {
  set_time_limit(120s)
  tab = open_phone()
  run_day(tab)
  swipe_up(tab, "Turn", 0.5)
  swipe_up(tab, "Tilt", 0.25)
  expect readings(tab) == ["Leaf 1", "290° W", "flat"] and tab.is_disabled("Undo")
  expect tab.value("Turn") == "290" and tab.value("Tilt") == "0"
  expect tab.texts(css(".total strong")) == ["3,546"] and tab.count(css(".outdated")) == 0
  tab.reload()
  expect readings(tab) == ["Leaf 1", "290° W", "flat"]

  tab.tap("Turn")
  expect readings(tab) == ["Leaf 1", "180° S", "flat"]
  expect saved_plant(tab) == posed([(180, 0), (345, 0), (40, 0), (315, 0)])
  tab.click("Undo")
  expect saved_plant(tab) == untouched and tab.is_disabled("Undo")
}

test "a finger can drag a slider, and a swipe from one doesn't end a hint for another leaf" {
  set_time_limit(120s)
  tab = open_phone()
  width = tab.bounding_box("Turn").width
  tab.finger_down("Turn", 0.8 * width, 12.0)
  tab.finger_move("Turn", 0.5 * width, 12.0)
  expect readings(tab)[1] == "180° S"
  tab.finger_up()
  take_hint(tab)
  tab.press("w")
  swipe_up(tab, "Tilt", 0.25)
  expect readings(tab) == ["Leaf 3", "40° NE", "flat"]
  expect hint_words(tab) == ["Leaf 2 has a better place. The plant could catch 4,438 rays."]
  for step in ["Show me", "Move it"] { tab.click(step) }
  expect saved_plant(tab) == posed([(180, 0), (270, 0), (40, 0), (315, 0)])
  run_day(tab)
  expect tab.texts(css(".total strong")) == ["4,438"]
}
