import json
import test_tabs { BrowserTab, css, open_tab, wait }
import ../helpers {
  Unmeasured, arrange, hint_words, posed, readings, run_day, see_answer, start_day, take_hint, top,
  wait_for_goal, wait_for_hint,
}
import ../rules/leaf { Pose }
import ../rules/progress { Progress }
import ../views/layout { Layout }

with test_tabs, Layout = Unmeasured {}

const first_hint = "Leaf 2 has a better place. The plant could catch 4,103 rays."
const untouched = posed([(290, 0), (345, 0), (40, 0), (315, 0)])
const helped = posed([(290, 0), (165, -15), (40, 0), (315, 0)])
const needs_a_trade = posed([(285, 0), (180, -15), (105, 0), (0, 15)])

fn stored(tab: BrowserTab) -> Progress {
  json.try_decode<Progress>(tab.stored(:local, "progress") else "\{}")
    else panic("it can't be read")
}

// The plant that's saved for First Leaves.
fn plant(tab: BrowserTab) -> List<Pose> { stored(tab).arrangement(:sprout) else untouched }

fn offered(tab: BrowserTab) -> Text { tab.name_of(css(".hint button")) }

fn has_no_hint(tab: BrowserTab) -> Bool {
  hint_words(tab).is_empty() and offered(tab) == "Hint" and tab.count(css(".outline")) == 0
}

test "a hint names a leaf, then its place, and then moves it, and the best day counts it" {
  set_time_limit(120s)
  tab = open_tab("/")
  take_hint(tab)
  expect hint_words(tab) == [first_hint] and readings(tab) == ["Leaf 2", "345° N", "flat"]
  expect tab.is_focused("Show me")
  tab.click("Show me")
  expect hint_words(tab) == [first_hint, "Put leaf 2 at 165° S, 15° down."]
  expect tab.is_focused("Move it") and plant(tab) == untouched
  tab.click("Move it")
  expect has_no_hint(tab) and tab.is_focused("Hint")
  expect plant(tab) == helped and tab.is_visible("Ready for a day")
  tab.click("Undo")
  expect plant(tab) == untouched and tab.is_disabled("Undo") and has_no_hint(tab)

  tab.click("Redo")
  run_day(tab)
  expect tab.is_visible("Your best is 4,103, with 1 hint.")
  take_hint(tab)
  expect hint_words(tab) == ["Leaf 1 has a better place. The plant could catch 4,358 rays."]
  expect readings(tab)[0] == "Leaf 1" and tab.is_visible("Your best is 4,103, with 1 hint.")
  run_day(tab)
  expect tab.is_visible("Your best is 4,103, with 1 hint.")
  tab.reload()
  expect tab.is_visible("Your best is 4,103, with 1 hint.") and has_no_hint(tab)
}

test "H presses each step, just once if it's held, and leaves the focus where it is" {
  set_time_limit(120s)
  tab = open_tab("/")
  wait_for_goal(tab)
  tab.click("Spiral")
  tab.click("Start from this spiral")
  tab.focus("The garden")
  tab.key_down("h")
  wait_for_hint(tab)
  tab.key_repeat("h")
  tab.key_up("h")
  expect hint_words(tab) == ["Leaf 3 has a better place. The plant could catch 4,400 rays."]
  for key in ["h", "h"] { tab.press(key) }
  expect plant(tab) == posed([(300, 0), (78, 0), (180, -15), (353, 0)])
  expect tab.is_focused("The garden")
}

test "a trade moves both leaves, as one step of Undo" {
  set_time_limit(120s)
  tab = open_tab("/")
  arrange(tab, needs_a_trade)
  tab.click("Next leaf down")
  take_hint(tab)
  expect readings(tab)[0] == "Leaf 1"
  tab.click("Show me")
  expect hint_words(tab) == [
    "Leaves 1 and 2 have better places. The plant could catch 4,473 rays.",
    "Put leaf 1 at 180° S, 15° down, and leaf 2 at 285° W, flat.",
  ]
  tab.click("Move it")
  expect plant(tab) == posed([(180, -15), (285, 0), (105, 0), (0, 15)])
  tab.click("Undo")
  expect plant(tab) == needs_a_trade
}

test "being told that nothing helps isn't counted, and lasts until a leaf moves" {
  set_time_limit(120s)
  tab = open_tab("/")
  arrange(tab, top)
  take_hint(tab)
  expect hint_words(tab) == ["No single move or trade helps. Try a fresh start."]
  run_day(tab)
  expect tab.is_visible("Your best is 4,527.")
  see_answer(tab)
  expect tab.is_visible("Your best is 4,527.")
  tab.click("Yours")
  tab.click("Start over")
  expect has_no_hint(tab)
}

test "hints in two tabs add up" {
  set_time_limit(120s)
  (first, second) = (open_tab("/"), open_tab("/"))
  for tab in [first, second] { tab.click("Hint") }
  for tab in [first, second] { wait_for_hint(tab) }
  run_day(first)
  expect first.is_visible("Your best is 3,546, with 2 hints.")
}

test "while a day plays or another plant is shown, the hint is hidden and its steps are off" {
  set_time_limit(120s)
  tab = open_tab("/")
  wait_for_goal(tab)
  take_hint(tab)
  tab.click("Show me")
  given = hint_words(tab)
  for (away, back) in [("Run the day", "Skip to evening"), ("Spiral", "Yours")] {
    tab.click(away)
    expect hint_words(tab).is_empty() and tab.is_disabled("Move it")
    expect tab.count(css(".outline")) == 0
    tab.press("h")
    tab.click(back)
    expect hint_words(tab) == given and plant(tab) == untouched
    expect tab.count(css(".outline")) == 1
  }
}

test "a hint still comes when the count is the largest that could be saved" {
  set_time_limit(120s)
  tab = open_tab("/")
  tab.store(:local, "progress", json.fill(`{"help_taken":{"sprout":{"hints":?}}}`, Int.max_value()))
  tab.reload()
  take_hint(tab)
  expect hint_words(tab) == [first_hint] and stored(tab).help(:sprout).hints > 1_000_000
}
