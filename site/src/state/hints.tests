import json
import random
import test_tabs { BrowserTab, css, open_tab, wait }
import ../helpers {
  Unmeasured, after_the_trade, arrange, hint_words, needs_a_trade, posed, promised, readings,
  run_day, save_progress, save_text, saved_plant, saved_progress, see_answer, start_day, take_hint,
  toggle_pin, top, untouched, wait_for_goal, wait_for_hint, worth,
}
import ../rules/leaf { Pose }
import ../views/layout { Layout }

with test_tabs, Layout = Unmeasured {}

const first_hint = "Leaf 2 has a better place. The plant could catch 4,103 rays."
const helped = posed([(290, 0), (165, -15), (40, 0), (315, 0)])

fn offered(tab: BrowserTab) -> Text { tab.name_of(css(".hint button")) }

fn has_no_hint(tab: BrowserTab) -> Bool {
  hint_words(tab).is_empty() and offered(tab) == "Hint" and tab.count(css(".outline")) == 0
}

test "a hint names a leaf, then its place, and then moves it, and the best day counts it" {
  set_time_limit(120s)
  tab = open_tab("/")
  take_hint(tab)
  expect hint_words(tab) == [first_hint] and readings(tab) == ["Leaf 2", "345° N", "flat"]
  expect tab.is_focused("Show me")
  tab.click("Show me")
  expect hint_words(tab) == [first_hint, "Put leaf 2 at 165° S, 15° down."]
  expect tab.is_focused("Move it") and saved_plant(tab) == untouched
  tab.click("Move it")
  expect has_no_hint(tab) and tab.is_focused("Hint")
  expect saved_plant(tab) == helped and tab.is_visible("Ready for a day")
  tab.click("Undo")
  expect saved_plant(tab) == untouched and tab.is_disabled("Undo") and has_no_hint(tab)

  tab.click("Redo")
  run_day(tab)
  expect tab.is_visible("Your best is 4,103, with 1 hint.")
  take_hint(tab)
  expect hint_words(tab) == ["Leaf 1 has a better place. The plant could catch 4,358 rays."]
  expect readings(tab)[0] == "Leaf 1" and tab.is_visible("Your best is 4,103, with 1 hint.")
  run_day(tab)
  expect tab.is_visible("Your best is 4,103, with 1 hint.")
  tab.reload()
  expect tab.is_visible("Your best is 4,103, with 1 hint.") and has_no_hint(tab)
}

test "H presses each step, just once if it's held, and leaves the focus where it is" {
  set_time_limit(120s)
  tab = open_tab("/")
  wait_for_goal(tab)
  tab.click("Spiral")
  tab.click("Start from this spiral")
  tab.focus("The garden")
  tab.key_down("h")
  wait_for_hint(tab)
  tab.key_repeat("h")
  tab.key_up("h")
  expect hint_words(tab) == ["Leaf 3 has a better place. The plant could catch 4,400 rays."]
  for key in ["h", "h"] { tab.press(key) }
  expect saved_plant(tab) == posed([(300, 0), (78, 0), (180, -15), (353, 0)])
  expect tab.is_focused("The garden")
}

test "a trade moves both leaves, as one step of Undo" {
  set_time_limit(120s)
  tab = open_tab("/")
  arrange(tab, needs_a_trade)
  tab.click("Next leaf down")
  take_hint(tab)
  expect readings(tab)[0] == "Leaf 1"
  tab.click("Show me")
  expect hint_words(tab) == [
    "Leaves 1 and 2 have better places. The plant could catch 4,473 rays.",
    "Put leaf 1 at 180° S, 15° down, and leaf 2 at 285° W, flat.",
  ]
  tab.click("Move it")
  expect saved_plant(tab) == after_the_trade
  tab.click("Undo")
  expect saved_plant(tab) == needs_a_trade
}

test "being told that nothing helps isn't counted, and lasts until a leaf moves" {
  set_time_limit(120s)
  tab = open_tab("/")
  arrange(tab, top)
  take_hint(tab)
  expect hint_words(tab) == ["No single move or trade helps. Try a fresh start."]
  run_day(tab)
  expect tab.is_visible("Your best is 4,527.")
  see_answer(tab)
  expect tab.is_visible("Your best is 4,527.")
  tab.click("Yours")
  tab.click("Start over")
  expect has_no_hint(tab)
}

test "hints in two tabs add up" {
  set_time_limit(120s)
  (first, second) = (open_tab("/"), open_tab("/"))
  for tab in [first, second] { tab.click("Hint") }
  for tab in [first, second] { wait_for_hint(tab) }
  run_day(first)
  expect first.is_visible("Your best is 3,546, with 2 hints.")
}

test "while a day plays or another plant is shown, the hint is hidden and its steps are off" {
  set_time_limit(120s)
  tab = open_tab("/")
  wait_for_goal(tab)
  take_hint(tab)
  tab.click("Show me")
  given = hint_words(tab)
  for (away, back) in [("Run the day", "Skip to evening"), ("Spiral", "Yours")] {
    tab.click(away)
    expect hint_words(tab).is_empty() and tab.is_disabled("Move it")
    expect tab.count(css(".outline")) == 0
    tab.press("h")
    tab.click(back)
    expect hint_words(tab) == given and saved_plant(tab) == untouched
    expect tab.count(css(".outline")) == 1
  }
}

test "a hint still comes when the count is the largest that could be saved" {
  set_time_limit(120s)
  tab = open_tab("/")
  save_text(tab, json.fill(`{"help_taken":{"sprout":{"hints":?}}}`, Int.max_value()))
  tab.reload()
  take_hint(tab)
  expect hint_words(tab) == [first_hint] and saved_progress(tab).help(:sprout).hints > 1_000_000
}

test "a hint stays while its own leaf moves, until that catches as much as it promised" {
  set_time_limit(120s)
  tab = open_tab("/")
  take_hint(tab)
  tab.type("Turn", "90")
  run_day(tab)
  expect hint_words(tab) == [first_hint] and tab.texts(css(".total")) == ["Yours 3,967 rays"]
  for step in ["Show me", "Move it"] { tab.click(step) }
  expect has_no_hint(tab)
  run_day(tab)
  expect tab.texts(css(".total")) == ["Yours 4,103 rays"]

  tab.click("Start over")
  take_hint(tab)
  tab.type("Turn", "155")
  expect hint_words(tab) == [first_hint]
  tab.type("Tilt", "-10")
  expect hint_words(tab) == ["You found it."] and offered(tab) == "Hint"
  run_day(tab)
  expect tab.is_visible("Your best is 4,112, with 2 hints.")
  tab.click("Undo")
  expect has_no_hint(tab)
}

// Drags Tilt's thumb, and doesn't let go.
fn hold_tilt_at(tab: BrowserTab, degrees: Int) {
  box = tab.bounding_box("Tilt")
  tab.point_at("Tilt", box.width / 2.0, box.height / 2.0)
  tab.pointer_down()
  tab.point_at("Tilt", box.width / 2.0 + (box.width - 16.0) * F64(degrees) / 90.0, box.height / 2.0)
  expect tab.value("Tilt") == "{degrees}"
}

test "a better move is found once it's finished, and a step in the middle of it doesn't spoil it" {
  set_time_limit(120s)
  tab = open_tab("/")
  take_hint(tab)
  tab.click("Show me")
  tab.type("Turn", "155")
  hold_tilt_at(tab, -10)
  expect offered(tab) == "Move it"
  if each(true, false) { tab.pointer_up() } else { tab.press("h") }
  expect hint_words(tab) == ["You found it."]
    and saved_plant(tab)[1] == Pose { turn: 155, tilt: -10 }
  expect saved_progress(tab).help(:sprout).hints == 1
}

test "a trade's hint stays while either leaf moves, and still leads to the same plant" {
  set_time_limit(120s)
  tab = open_tab("/")
  arrange(tab, needs_a_trade)
  take_hint(tab)
  arrange(tab, posed([(10, 5), (20, 30)]))
  for step in ["Show me", "Move it"] { tab.click(step) }
  expect saved_plant(tab) == after_the_trade
}

type Upset =
  | slider
  | canceled_drag
  | key
  | undo
  | start_over
  | spiral
  | other_tab
  | other_plot
  | reload

test "whatever moves another leaf or leaves the plot ends a hint, silently and for good" {
  set_time_limit(120s)
  upset = each(Upset.all)
  tab = open_tab("/")
  wait_for_goal(tab)
  tab.click("Select leaf 3")
  tab.type("Turn", "41")
  take_hint(tab)
  tab.click("Show me")
  tab.click("Select leaf 3")
  expect hint_words(tab)[1].starts_with("Put leaf 2 ")
  match upset {
    :slider => tab.type("Turn", "42")
    :canceled_drag => {
      tab.hover(css(".knob.tilt"))
      tab.pointer_down()
      tab.point_at(css(".scene"), -150.0, 100.0)
      tab.press("escape")
      tab.pointer_up()
    }
    :key => tab.press_in("The garden", "up")
    :undo => tab.click("Undo")
    :start_over => tab.click("Start over")
    :spiral => for button in ["Spiral", "Start from this spiral"] { tab.click(button) }
    :other_tab => {
      other = open_tab("/")
      other.click("Select leaf 3")
      other.type("Turn", "42")
      wait(100ms)
    }
    :other_plot => for plot in ["Open Bed", "First Leaves"] { tab.click(plot) }
    :reload => tab.reload()
  }

  expect has_no_hint(tab)
  tab.click("Select leaf 1")
  arrange(tab, posed([(290, 0), (345, 0), (41, 0), (315, 0)]))
  expect has_no_hint(tab) and saved_progress(tab).help(:sprout).hints == 1
}

// Saves another plant for First Leaves, as a second tab would.
fn move_elsewhere(tab: BrowserTab, leaf: Int, pose: Pose, is_heard: Bool) {
  var progress = saved_progress(tab), poses = saved_plant(tab)
  poses[leaf] = pose
  progress.arrangements["sprout"] = poses
  save_progress(tab, progress, is_heard: is_heard)
}

test "Move it allows for another tab's move, whether or not this one had heard of it" {
  set_time_limit(120s)
  is_heard = each(true, false)
  (leaf, pose, words) = each(
    (1, Pose { turn: 90 }, ""),
    (1, Pose { turn: 155, tilt: -10 }, "You found it."),
    (2, Pose { turn: 41 }, ""),
  )
  tab = open_tab("/")
  take_hint(tab)
  tab.click("Show me")
  move_elsewhere(tab, leaf, pose, is_heard)
  theirs = saved_plant(tab)
  wait(100ms)
  is_open = pose.turn == 90
  expect (offered(tab) == "Move it") == (is_open or not is_heard)
  if offered(tab) == "Move it" { tab.click("Move it") }
  expect hint_words(tab).join("") == words
    and saved_plant(tab) == if is_open { helped } else { theirs }
}

test "a hint is dropped uncounted if a leaf moves or the plot changes before it comes" {
  set_time_limit(120s)
  tab = open_tab("/")
  wait_for_goal(tab)
  tab.click("Select leaf 2")
  tab.click("Hint")
  expect hint_words(tab) == ["Looking for a better place…"]
  match each(0..3) {
    0 => tab.press_in("The garden", "right")
    1 => tab.click("Open Bed")
    else => move_elsewhere(tab, 1, Pose { turn: 90 }, false)
  }

  wait_for_hint(tab)
  wait(5s)
  expect has_no_hint(tab) and saved_progress(tab).help_taken.is_empty()
}

test "a hint that comes in the middle of a day waits for evening, and doesn't count for that day" {
  set_time_limit(120s)
  tab = open_tab("/")
  tab.set_frame_rate(4)
  wait_for_goal(tab)
  tab.click("Hint")
  start_day(tab)
  wait(2s)
  expect hint_words(tab).is_empty() and saved_progress(tab).help_taken.is_empty()
  tab.click("Skip to evening")
  wait_for_hint(tab)
  expect hint_words(tab) == [first_hint] and saved_progress(tab).help(:sprout).hints == 1
  expect tab.is_visible("Your best is 3,546.")
}

test "a hint works around a pinned leaf, and keeps its promise" {
  set_time_limit(120s)
  tab = open_tab("/")
  toggle_pin(tab, 2)
  take_hint(tab)
  promise = promised(tab) else panic("there's no hint")
  expect readings(tab)[0] != "Leaf 2" and 3546 < promise < 4103
  for step in ["Show me", "Move it"] { tab.click(step) }
  run_day(tab)
  expect saved_plant(tab)[1] == untouched[1]
  expect tab.is_visible("Your best is {promise.with_commas()}, with 1 hint.")
}

test "pinning a hint's own leaf ends it for good, and other pins leave it alone" {
  set_time_limit(120s)
  tab = open_tab("/")
  for _ in 0..2 { toggle_pin(tab, 2) }
  take_hint(tab)
  tab.click("Show me")
  for _ in 0..2 {
    toggle_pin(tab, 3)
    expect hint_words(tab)[0] == first_hint and offered(tab) == "Move it"
  }

  if each(false, true) {
    toggle_pin(tab, 2)
  } else {
    for _ in 0..3 { tab.click("Undo") }
  }

  expect has_no_hint(tab)
  toggle_pin(tab, 2)
  expect has_no_hint(tab)
    and saved_plant(tab) == untouched
    and saved_progress(tab).help(:sprout).hints == 1
}

test "half of a trade can be done and pinned, and Move it does the rest" {
  set_time_limit(120s)
  tab = open_tab("/")
  arrange(tab, needs_a_trade)
  take_hint(tab)
  arrange(tab, posed([(180, -15)]))
  toggle_pin(tab, 1)
  for step in ["Show me", "Move it"] { tab.click(step) }
  expect saved_plant(tab) == after_the_trade
}

test "a leaf that's pinned in a place as good as the hint's has been found" {
  set_time_limit(120s)
  tab = open_tab("/")
  take_hint(tab)
  tab.type("Turn", "155")
  tab.type("Tilt", "-10")
  for _ in 0..2 {
    tab.press("p")
    expect hint_words(tab) == ["You found it."]
  }
}

test "when pins leave nothing that helps, the page says so until one of them is unpinned" {
  set_time_limit(120s)
  tab = open_tab("/")
  for leaf in 1..=4 { toggle_pin(tab, leaf) }
  take_hint(tab)
  expect hint_words(tab)
    == ["No single move or trade helps. Try a fresh start.", "Pinned leaves weren't tried."]
  expect saved_progress(tab).help_taken.is_empty()
  for _ in 0..2 {
    tab.click("Pin")
    expect has_no_hint(tab)
  }
}

test "a pin that's set or pulled while the page is looking is allowed for" {
  set_time_limit(120s)
  tab = open_tab("/")
  wait_for_goal(tab)
  tab.click("Select leaf 2")
  is_pinning = each(true, false)
  if not is_pinning { tab.click("Pin") }
  tab.click("Hint")
  tab.click("Pin")
  expect hint_words(tab) == ["Looking for a better place…"]
  wait_for_hint(tab)
  expect offered(tab) == "Show me" and (hint_words(tab) == [first_hint]) != is_pinning
  expect saved_progress(tab).help(:sprout).hints == 1
}

test "whatever two tabs do, a hint keeps its promise and a best day shows the help before it" {
  set_time_limit(400s)
  var rng = random.new(each(0..3))
  tabs = [open_tab("/"), open_tab("/")]
  for tab in tabs { wait_for_goal(tab) }
  var hints_given = 0, hints_followed = 0, best = 0, hints_before_best = 0
  for _ in 0..50 {
    tab = tabs[rng.below(2)]
    match rng.below(10) {
      0 => tab.type("Turn", "{rng.below(360)}")
      1 => tab.press("w")
      2 => tab.press("control+z")
      3 => tab.click("Start over")
      4 => {
        run_day(tab)
        if worth(saved_plant(tab)) > best {
          (best, hints_before_best) = (worth(saved_plant(tab)), hints_given)
        }
      }
      else => {
        (label, promise) = (offered(tab), promised(tab))
        tab.click(label)
        wait_for_hint(tab)
        if label == "Hint" and promised(tab) is not none { hints_given += 1 }
        if label == "Move it" {
          expect promise == worth(saved_plant(tab))
          hints_followed += 1
        }
      }
    }

    wait(10ms)
    for either in tabs {
      if promised(either) is some(promise) { expect promise > worth(saved_plant(either)) }
      if best > 0 {
        help = if hints_before_best == 0 {
          ""
        } else {
          ", with {hints_before_best.with_noun("hint", "hints")}"
        }

        expect either.texts(css(".record")) == ["Your best is {best.with_commas()}{help}."]
      }
    }
  }

  expect hints_followed > 0
    and best > 0
    and saved_progress(tabs[0]).help(:sprout).hints == hints_given
}
