import test_tabs { css, open_tab, wait }
import ../helpers { Unmeasured, arrange, run_day, top, wait_for_goal }
import ../views/layout { Layout }

with test_tabs, Layout = Unmeasured {}

test "Turn has the focus again at evening" {
  set_time_limit(120s)
  tab = open_tab("/")
  tab.set_frame_rate(4)
  wait_for_goal(tab)
  tab.focus("Turn")
  tab.type("Turn", "100")
  tab.press("r")
  wait(6s)
  expect tab.is_visible("Run the day") and tab.is_focused("Turn")
}

test "whichever control Tab has reached, it has the focus after a day" {
  set_time_limit(300s)
  tab = open_tab("/")
  arrange(tab, top)
  run_day(tab)

  // That leaves something to undo, to redo and to go back to.
  tab.click("Start over")
  tab.type("Turn", "100")
  tab.click("Undo")

  var reached = List<Text>()
  tab.focus("First Leaves")
  while not reached.has("Select leaf 1") {
    control = tab.name_of(css(":focus"))
    for key in ["r", "r"] { tab.press(key) }
    expect tab.name_of(css(":focus")) == control
    reached.push(control)
    tab.press("tab")
  }

  for control in ["Pin", "Turn", "Tilt", "Hour", "Redo", "Go back to it"] {
    expect reached.has(control)
  }
}

test "a slider gets the focus back however the day ends, unless the player has put it elsewhere" {
  set_time_limit(300s)
  slider = each("Turn", "Tilt", "Hour")
  tab = open_tab("/")
  tab.set_frame_rate(4)
  wait_for_goal(tab)
  tab.press_in(slider, "r")
  wait(6s)
  expect tab.is_focused(slider)

  tab.press("r")
  tab.click("Skip to evening")
  expect tab.is_focused(slider)

  tab.press("r")
  tab.focus("Above")
  wait(6s)
  expect tab.is_focused("Above")

  tab.press_in(slider, "r")
  tab.click(css("h2"))
  tab.press("r")
  expect not tab.is_focused(slider)

  tab.press_in(slider, "r")
  tab.click("Open Bed")
  expect tab.is_focused("Open Bed")
}

test "a slider that a pin turned off has the focus again, unless the player has put it elsewhere" {
  set_time_limit(120s)
  slider = each("Turn", "Tilt")
  tab = open_tab("/")
  wait_for_goal(tab)
  tab.focus(slider)

  // Measuring moves the test to Chromium, whose way with a disabled control is what matters here.
  expect tab.bounding_box(slider).width > 0.0
  for keys in ["p p", "p control+z", "p r r p", "p w", "s s", "r w r w"] {
    for key in keys.words() {
      tab.press(key)
      wait(50ms)
    }

    expect tab.is_focused(slider) and tab.is_enabled(slider)
  }

  tab.press("p")
  tab.focus("Above")
  tab.press("p")
  expect tab.is_focused("Above")
}
