import random
import test_tabs { BrowserTab, css, open_tab, wait }
import ../helpers {
  Unmeasured, arrange, column, fills, first_spiral, is_pin_pressed, pins_shown, posed, poses_shown,
  progress_with, promised, readings, run_day, save_progress, saved_plant, saved_text, see_answer,
  selected_leaf, set_leaf, stars, start_day, toggle_pin, top, untouched, wait_for_goal,
  wait_for_hint, worth,
}
import ../rules/leaf { Pose }
import ../views/layout { Layout }

with test_tabs, Layout = Unmeasured {}

test "a pinned leaf has a pin in each view and in its row, no knobs, and its sliders are off" {
  set_time_limit(120s)
  tab = open_tab("/")
  set_leaf(tab, 2, 90, 0)
  expect pins_shown(tab).is_empty() and tab.count(css(".knob")) == 2
  tab.click("Pin")
  for viewpoint in ["Garden", "Close", "Above", "Sun's eye"] {
    tab.click(viewpoint)
    expect pins_shown(tab) == [2] and tab.count(css(".knob")) == 0
  }

  expect tab.is_disabled("Turn") and tab.is_disabled("Tilt")
  expect tab.name_of(css(".ledger .pin")) == "Pinned"
  expect tab.attribute("Select leaf 2", "aria-description") == "Pinned"
  expect tab.attribute("Select leaf 1", "aria-description") is none
  tab.click("Select leaf 1")
  expect tab.is_enabled("Turn") and tab.count(css(".knob")) == 2 and not is_pin_pressed(tab)
  see_answer(tab)
  expect pins_shown(tab).is_empty() and tab.is_disabled("Pin")
}

test "a pinned leaf catches light as before, and pins leave a day's figures and tints current" {
  set_time_limit(120s)
  tab = open_tab("/")
  set_leaf(tab, 2, 90, 0)
  tab.click("Pin")
  untinted = fills(tab)
  run_day(tab)
  expect column(tab, 2)[2] == 575 and tab.is_visible("Your best is 3,967.")
  tinted = fills(tab)
  tab.press("p")
  expect pins_shown(tab).is_empty() and tab.count(css(".outdated")) == 0
  expect fills(tab) == tinted and tinted != untinted
  tab.type("Turn", "100")
  expect readings(tab) == ["Leaf 2", "100° E", "flat"] and tab.count(css(".outdated")) > 0
}

test "Start over leaves a pinned leaf, and Undo unpins it before it takes back its move" {
  set_time_limit(120s)
  tab = open_tab("/")
  set_leaf(tab, 2, 90, 0)
  tab.click("Pin")
  set_leaf(tab, 3, 180, 0)
  tab.click("Select leaf 2")
  for _ in 0..2 {
    tab.click("Start over")
    expect poses_shown(tab) == posed([(290, 0), (90, 0), (40, 0), (315, 0)]) and is_pin_pressed(tab)
  }

  for (button, second, third, is_pinned) in [
    ("Undo", 90, 180, true),
    ("Undo", 90, 40, true),
    ("Undo", 90, 40, false),
    ("Undo", 345, 40, false),
    ("Redo", 90, 40, false),
    ("Redo", 90, 40, true),
  ] {
    tab.click(button)
    expect poses_shown(tab) == posed([(290, 0), (second, 0), (third, 0), (315, 0)])
    expect is_pin_pressed(tab) == is_pinned and tab.is_disabled("Undo") == (second == 345)
  }
}

test "the spiral is shown whole, but starting from it sets only the free leaves" {
  set_time_limit(120s)
  tab = open_tab("/")
  wait_for_goal(tab)
  set_leaf(tab, 3, 170, -10)
  tab.click("Pin")
  tab.click("Spiral")
  expect poses_shown(tab) == first_spiral
  expect tab.texts(css(".totals td"))[1] == "4,270"
  expect tab.is_disabled("Pin") and not is_pin_pressed(tab) and pins_shown(tab).is_empty()
  tab.press("p")
  tab.click("Start from this spiral")
  expect poses_shown(tab) == posed([(300, 0), (78, 0), (170, -10), (353, 0)])

  start_day(tab)
  tab.press("p")
  expect tab.is_disabled("Pin") and is_pin_pressed(tab) and pins_shown(tab) == [3]
  tab.click("Skip to evening")
  expect tab.texts(css(".total strong")) == ["4,407"] and stars(tab, "First Leaves") == 1
  expect tab.texts(css(".mark"))[1] == "Goal 4,442" and is_pin_pressed(tab)
}

test "Go back to it sets only the free leaves, and the best day stays as it was" {
  set_time_limit(120s)
  tab = open_tab("/")
  arrange(tab, top)
  run_day(tab)
  tab.click("Start over")
  toggle_pin(tab, 4)
  tab.click("Go back to it")
  expect poses_shown(tab) == posed([(150, 0), (255, -15), (45, 15), (315, 0)])
  run_day(tab)
  expect tab.texts(css(".total strong")) == ["4,506"] and tab.is_visible("Your best is 4,527.")
  tab.click("Pin")
  tab.click("Go back to it")
  expect poses_shown(tab) == top
}

test "P pins once if it's held, and what a pin stops is no step of Undo and leaves Redo" {
  set_time_limit(120s)
  tab = open_tab("/")
  tab.type("Turn", "90")
  tab.focus("The garden")
  tab.key_down("p")
  tab.key_repeat("p")
  tab.key_up("p")
  for key in ["p", "control+z", "left", "up"] { tab.press(key) }
  tab.click("Start over")
  expect is_pin_pressed(tab) and readings(tab) == ["Leaf 1", "90° E", "flat"]
  expect tab.is_enabled("Redo")
  tab.click("Undo")
  expect not is_pin_pressed(tab) and readings(tab) == ["Leaf 1", "90° E", "flat"]
}

test "pins belong to one plot in one tab, and go when another tab moves a leaf or at a reload" {
  set_time_limit(120s)
  tab = open_tab("/")
  tab.click("Pin")
  expect saved_text(tab) is none
  tab.click("Open Bed")
  expect pins_shown(tab).is_empty() and tab.is_disabled("Undo")
  tab.click("First Leaves")
  other = open_tab("/")
  expect pins_shown(other).is_empty()

  // None of this moves a leaf in First Leaves.
  toggle_pin(other, 2)
  run_day(other)
  other.click("Open Bed")
  other.press_in("The garden", "right")
  other.click("First Leaves")
  wait(100ms)
  expect pins_shown(tab) == [1]

  set_leaf(other, 1, 100, 0)
  wait(100ms)
  expect readings(tab) == ["Leaf 1", "100° E", "flat"] and pins_shown(tab).is_empty()
  expect pins_shown(other) == [2]
  tab.click("Pin")
  expect pins_shown(tab) == [1]
  tab.reload()
  expect readings(tab) == ["Leaf 1", "100° E", "flat"] and pins_shown(tab).is_empty()
}

test "pins that have gone don't come back when another tab undoes its move, even by Undo" {
  set_time_limit(120s)
  (tab, other) = (open_tab("/"), open_tab("/"))
  for _ in 0..each(1, 2) { tab.click("Pin") }
  tab.click(each("First Leaves", "Open Bed"))
  other.press_in("The garden", "right")
  wait(100ms)
  other.click("Undo")
  wait(100ms)
  tab.click("First Leaves")
  expect readings(tab)[1] == "290° W" and pins_shown(tab).is_empty() and tab.is_disabled("Undo")
}

test "a tab that missed another's move loses its pins as it shows that move" {
  set_time_limit(120s)
  tab = open_tab("/")
  save_progress(tab, progress_with(:sprout, List.filled(4, Pose { turn: 77 })), is_heard: false)
  for key in ["p", "w", "right"] { tab.press_in("The garden", key) }
  expect poses_shown(tab) == List.filled(4, Pose { turn: 77 }) and pins_shown(tab).is_empty()
}

test "pins alone don't make sowing ask, and the new seedling has none" {
  set_time_limit(120s)
  tab = open_tab("/")
  tab.click("Wild Patch")
  for button in ["Pin", "Undo", "Redo", "Start over"] { tab.click(button) }
  expect pins_shown(tab) == [1]
  sower = if each(false, true) { open_tab("/") } else { tab }
  sower.click("Sow another")
  wait(100ms)
  expect not sower.is_visible("Dig up this seedling?")
  expect pins_shown(tab).is_empty() and tab.is_disabled("Undo")
}

// A plain model of one tab's First Leaves: each state that Undo or Redo can reach, and which it's
// at.
data Scene { poses: List<Pose>, pins: List<Int> = [] }
data Model { scenes: List<Scene>, at: Int = 0 }

fn Model.now(self) -> Scene { @scenes[@at] }

fn Model.step_to(edit self, next: Scene) {
  if next == @now() { return }
  @scenes = @scenes[..@at + 1] + [next]
  @at += 1
}

fn Model.ask_for(edit self, wanted: [Pose]) {
  var next = @now()
  for i, pose in wanted {
    if not next.pins.has(i + 1) { next.poses[i] = pose }
  }

  @step_to(next)
}

type Step = pin | nudge | start_over | copy_spiral | undo | redo | hint

// Steps are drawn from this, so those that it repeats come more often.
const steps: List<Step> = [
  :pin, :pin, :pin, :nudge, :start_over, :copy_spiral, :undo, :undo, :redo, :hint, :hint, :hint,
]

fn take_a_step(tab: BrowserTab, edit model: Model, step: Step) {
  (leaf, now) = (selected_leaf(tab), model.now())
  match step {
    :pin => {
      tab.press("p")
      pins = [1, 2, 3, 4].filter(it => now.pins.has(it) != (it == leaf))
      model.step_to(Scene { ..now, pins })
    }
    :nudge => {
      tab.press_in("The garden", "right")
      var wanted = copy now.poses
      wanted[leaf - 1] = wanted[leaf - 1].moved(turn: 5)
      model.ask_for(wanted)
    }
    :start_over => {
      tab.click("Start over")
      model.ask_for(untouched)
    }
    :copy_spiral => {
      for button in ["Spiral", "Start from this spiral"] { tab.click(button) }
      model.ask_for(first_spiral)
    }
    :undo => if model.at > 0 {
      tab.press("control+z")
      model.at -= 1
    }
    :redo => if model.at < model.scenes.size - 1 {
      tab.press("control+shift+z")
      model.at += 1
    }
    :hint => if promised(tab) is some(promise) {
      if tab.is_visible("Show me") { tab.click("Show me") }
      tab.click("Move it")
      expect worth(saved_plant(tab)) == promise
      model.ask_for(saved_plant(tab))
    } else {
      tab.click("Hint")
      wait_for_hint(tab)
    }
  }
}

test "whatever two tabs do, a pinned leaf stays still, Undo follows the model and hints are true" {
  set_time_limit(400s)
  var rng = random.new(each(0..4))
  tabs = [open_tab("/"), open_tab("/")]
  for tab in tabs { wait_for_goal(tab) }
  var models = List.filled(2, Model { scenes: [Scene { poses: untouched }] })
  var who = 0, moves_beside_pins = 0
  for _ in 0..70 {
    if rng.below(10) == 0 { who = 1 - who }
    (tab, before) = (tabs[who], saved_plant(tabs[who]))
    pins_before = tabs.map(pins_shown)

    // Moves alone are kept for as long as the other tab might put the leaves back.
    var own = copy models[who]
    if own.now().poses != before { own = Model { scenes: [Scene { poses: before }] } }
    at_first = copy own
    if rng.below(2) == 0 { tab.press("w") }
    take_a_step(tab, edit own, steps[rng.below(steps.size)])
    if own != at_first { models[who] = own }
    wait(10ms)

    after = saved_plant(tab)
    if after != before and models[1 - who].scenes.any(scene => not scene.pins.is_empty()) {
      models[1 - who] = Model { scenes: [Scene { poses: after }] }
    }

    expect Scene { poses: after, pins: pins_shown(tab) } == own.now()
    expect tab.is_enabled("Undo") == (own.at > 0)
    expect tab.is_enabled("Redo") == (own.at < own.scenes.size - 1)
    expect pins_shown(tabs[1 - who]) == if after == before { pins_before[1 - who] } else { [] }
    for leaf in pins_before[who] + pins_shown(tab) { expect after[leaf - 1] == before[leaf - 1] }
    for either in tabs {
      if promised(either) is some(promise) { expect promise > worth(after) }
    }

    if after != before and not pins_before[who].is_empty() { moves_beside_pins += 1 }
  }

  expect moves_beside_pins > 0
}
