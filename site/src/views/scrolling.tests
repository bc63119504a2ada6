import random
import test_tabs { BrowserTab, css, open_tab, wait }
import ../helpers {
  blade, hint_words, open_phone, open_window, point_in, posed, readings, run_day, saved_plant,
  saved_text, take_hint, untouched, whole_page,
}

with test_tabs

// How far the page has been scrolled, give or take its margin.
fn scrolled(tab: BrowserTab) -> F64 { -tab.bounding_box(css(".game")).y }

// Swipes straight up from some share of the way along a slider, which has to scroll the page.
fn swipe_up(tab: BrowserTab, slider: Str, share: F64) {
  box = tab.bounding_box(slider)
  tab.finger_down(slider, share * box.width, box.height / 2.0)
  before = scrolled(tab)
  tab.finger_move(slider, share * box.width, box.height / 2.0 - 180.0)
  tab.finger_up()
  wait(100ms)
  expect scrolled(tab) > before
}

test "a swipe from a slider scrolls and leaves the leaf alone, and a tap sets it" {
  set_time_limit(120s)
  tab = open_phone()
  run_day(tab)
  swipe_up(tab, "Turn", 0.5)
  swipe_up(tab, "Tilt", 0.25)
  expect readings(tab) == ["Leaf 1", "290° W", "flat"] and tab.is_disabled("Undo")
  expect tab.value("Turn") == "290" and tab.value("Tilt") == "0"
  expect tab.texts(css(".total strong")) == ["3,546"] and tab.count(css(".outdated")) == 0
  tab.reload()
  expect readings(tab) == ["Leaf 1", "290° W", "flat"]

  tab.tap("Turn")
  expect readings(tab) == ["Leaf 1", "180° S", "flat"]
  expect saved_plant(tab) == posed([(180, 0), (345, 0), (40, 0), (315, 0)])
  tab.click("Undo")
  expect saved_plant(tab) == untouched and tab.is_disabled("Undo")
}

test "a finger can drag a slider, and a swipe from one doesn't end a hint for another leaf" {
  set_time_limit(120s)
  tab = open_phone()
  width = tab.bounding_box("Turn").width
  tab.finger_down("Turn", 0.8 * width, 12.0)
  tab.finger_move("Turn", 0.5 * width, 12.0)
  expect readings(tab)[1] == "180° S"
  tab.finger_up()
  take_hint(tab)
  tab.press("w")
  swipe_up(tab, "Tilt", 0.25)
  expect readings(tab) == ["Leaf 3", "40° NE", "flat"]
  expect hint_words(tab) == ["Leaf 2 has a better place. The plant could catch 4,438 rays."]
  for step in ["Show me", "Move it"] { tab.click(step) }
  expect saved_plant(tab) == posed([(180, 0), (270, 0), (40, 0), (315, 0)])
  run_day(tab)
  expect tab.texts(css(".total strong")) == ["4,438"]
}

// All that the page says and has saved, and the lowest leaf's place in the picture.
fn everything(tab: BrowserTab) -> List<Text> {
  [tab.screen(), saved_text(tab) else "", blade(tab, 1)]
    + ["Turn", "Tilt", "Hour"].map(slider => tab.value(slider))
    + ["{tab.is_enabled("Undo")} {tab.is_enabled("Redo")} {tab.count(css(".outdated"))}"]
}

// Any change would show, since this has a day's figures, a hint for another leaf, and a Redo.
fn play_a_little(tab: BrowserTab) {
  tab.press_in("The garden", "right")
  tab.click("Undo")
  run_day(tab)
  take_hint(tab)
  tab.press("w")
}

test "wherever a swipe starts and however it slants, nothing changes even while the page scrolls" {
  set_time_limit(300s)
  var rng = random.new(1), swipes = 0
  tab = open_phone()
  play_a_little(tab)
  before = everything(tab)

  // A swipe on the picture itself is a drag, and doesn't scroll.
  controls = css("main :is(input, button)")
  for place in 0..tab.count(controls) {
    for direction in [-1.0, 1.0] {
      tab.scroll_by(css(".timeline"), 0.0, 250.0 - scrolled(tab))
      wait(100ms)
      (box, start) = (tab.bounding_boxes(controls)[place], scrolled(tab))
      at = point_in(tab, box, across: 0.1 + 0.8 * rng.float())
      if not (0.0 < box.y + box.height / 2.0 < 800.0) { continue }
      tab.finger_down(whole_page, at.x, at.y)
      expect everything(tab) == before
      tab.finger_move(whole_page, at.x + 120.0 * (rng.float() - 0.5), at.y + 80.0 * direction)
      tab.finger_up()
      wait(100ms)
      expect everything(tab) == before and scrolled(tab) != start
      swipes += 1
    }
  }

  expect swipes >= 20
}

test "the wheel changes nothing, over a slider or while a knob is held" {
  set_time_limit(120s)
  tab = open_window(800, 700)
  play_a_little(tab)
  before = everything(tab)
  target = each("Hour", "Turn", "Tilt", css(".knob.turn"), css(".knob.tilt"))
  tab.hover(target)
  (box, start) = (tab.bounding_box(target), scrolled(tab))
  if target.contains("knob") { tab.pointer_down() }
  tab.scroll_by(target, 0.0, 60.0)
  wait(500ms)

  // The hand stirs, by far less than a degree's worth.
  at = point_in(tab, box)
  tab.point_at(whole_page, at.x + 0.1, at.y)
  expect scrolled(tab) > start and everything(tab) == before
}
