import test_tabs { BrowserTab, css, open_tab }
import ../helpers {
  arrange, blade, first_spiral, middle_of, north, open_desktop, pins_shown, point_in, poses_shown,
  readings, saved_text, untouched, wait_for_goal, whole_page,
}
import ../rules/levels
import ../rules/outline { Spot }

with test_tabs

const scene = css(".scene")

// The stem is at (0, 0), with north below it and east to the left.
// Leaf 2 points south, by itself, and leaf 1 is selected.
fn open_from_above() -> BrowserTab {
  tab = open_tab("/")
  tab.click("Above")
  tab.click("Next leaf up")
  tab.type("Turn", "180")
  tab.click("Next leaf down")
  tab
}

test "dragging a leaf selects it and turns it with the pointer, as one step" {
  tab = open_from_above()
  tab.point_at(scene, 0.0, -120.0)
  tab.pointer_down()
  tab.point_at(scene, -150.0, -150.0)
  expect readings(tab) == ["Leaf 2", "135° SE", "flat"]
  tab.point_at(scene, -200.0, 0.0)
  tab.pointer_up()
  tab.point_at(scene, 0.0, 200.0)
  expect readings(tab) == ["Leaf 2", "90° E", "flat"]
  tab.click("Undo")
  expect readings(tab)[1] == "180° S"
}

test "a click on a leaf selects it, and leaves it where it is" {
  tab = open_from_above()
  tab.point_at(scene, 20.0, -120.0)
  tab.pointer_down()
  tab.pointer_up()
  expect readings(tab) == ["Leaf 2", "180° S", "flat"]
}

test "the tilt knob raises a leaf as far as it can go, and the turn knob turns it" {
  tab = open_from_above()
  tab.hover(css(".knob.tilt"))
  tab.pointer_down()
  tab.point_at(scene, 0.0, -200.0)
  tab.pointer_up()
  expect readings(tab) == ["Leaf 1", "290° W", "45° up"]

  tab.hover(css(".knob.turn"))
  tab.pointer_down()
  tab.point_at(scene, -200.0, 0.0)
  tab.pointer_up()
  expect readings(tab)[1].ends_with("° E") and readings(tab)[2] == "45° up"
}

test "a touch that's interrupted puts the leaf back, and a second finger does nothing" {
  tab = open_from_above()
  tab.finger_down(scene, 0.0, -120.0)
  tab.finger_move(scene, -200.0, 0.0)
  tab.finger_down(scene, 0.0, 100.0, finger: 2)
  tab.finger_move(scene, 0.0, -120.0, finger: 2)
  expect readings(tab) == ["Leaf 2", "90° E", "flat"]
  tab.cancel_touch()
  expect readings(tab) == ["Leaf 2", "180° S", "flat"]
}

test "dragging the ground walks around the plant, and Garden goes back" {
  tab = open_tab("/")
  at_first = blade(tab, 1)
  tab.point_at(scene, -300.0, 100.0)
  tab.pointer_down()
  tab.point_at(scene, -100.0, 100.0)
  tab.pointer_up()
  expect blade(tab, 1) != at_first and tab.is_disabled("Undo")
  tab.click("Garden")
  expect blade(tab, 1) == at_first
}

test "Escape ends a drag of the ground, and leaves the view where that has taken it" {
  set_time_limit(120s)
  tab = open_desktop()
  at_first = north(tab)
  ground = point_in(tab, tab.bounding_box(scene), across: 0.1, down: 0.7)
  tab.point_at(whole_page, ground.x, ground.y)
  tab.pointer_down()
  tab.point_at(whole_page, ground.x + 100.0, ground.y)
  walked = north(tab)
  tab.press("escape")
  expect walked != at_first and north(tab) == walked
  tab.point_at(whole_page, ground.x + 200.0, ground.y)
  tab.pointer_up()
  expect north(tab) == walked
}

test "dragging a rival's leaf selects it and walks around the plant, and moves no leaf" {
  set_time_limit(120s)
  tab = open_desktop()
  wait_for_goal(tab)
  tab.click("Spiral")
  (at_first, number) = (north(tab), middle_of(tab, css("[data-leaf='4'] .tag")))
  tab.point_at(whole_page, number.x, number.y)
  tab.pointer_down()
  tab.point_at(whole_page, number.x + 200.0, number.y)
  tab.pointer_up()
  expect north(tab) != at_first and readings(tab)[0] == "Leaf 4"
  expect poses_shown(tab) == first_spiral
  tab.click("Yours")
  expect poses_shown(tab) == untouched and tab.is_disabled("Undo") and saved_text(tab) is none
}

test "a key in the middle of a drag ends it, and no other leaf follows the pointer" {
  set_time_limit(120s)
  (key, leaf, turn) = each(
    ("escape", "Leaf 2", "180° S"),
    ("control+z", "Leaf 2", "180° S"),
    ("w", "Leaf 3", "40° NE"),
  )
  tab = open_from_above()
  tab.point_at(scene, 0.0, -120.0)
  tab.pointer_down()
  tab.point_at(scene, -200.0, 0.0)
  tab.press(key)
  tab.point_at(scene, 200.0, 0.0)
  tab.pointer_up()
  expect readings(tab) == [leaf, turn, "flat"]
}

test "a drag selects a pinned leaf, and moves neither it nor the view, and nor do the arrows" {
  set_time_limit(120s)
  tab = open_tab("/")
  tab.click("Next leaf up")
  tab.type("Turn", "90")
  tab.click("Pin")
  tab.click("Next leaf down")
  is_by_blade = each(false, true)
  if is_by_blade { tab.click("Above") }
  before = blade(tab, 2)
  if is_by_blade { tab.point_at(scene, -110.0, -15.0) } else { tab.hover(css(".pinned-tag text")) }
  expect tab.count(css("[data-leaf='2']:hover")) == if is_by_blade { 1 } else { 0 }
  tab.pointer_down()
  tab.point_at(scene, 200.0, 100.0)
  expect blade(tab, 2) == before
  tab.pointer_up()
  for key in ["right", "up"] { tab.press_in("The garden", key) }
  expect readings(tab) == ["Leaf 2", "90° E", "flat"] and blade(tab, 2) == before
}

// Leaf 3 lies over leaf 2's number in the first two views.
test "no leaf hides a pin, in any view" {
  set_time_limit(120s)
  tab = open_tab("/")
  tab.click("Next leaf up")
  tab.type("Turn", "90")
  tab.click("Pin")
  for viewpoint in ["Garden", "Close", "Above", "Sun's eye"] {
    tab.click(viewpoint)
    tab.hover(css(".scene .pin"))
    expect tab.count(css(".scene .pin:hover")) == 1
  }
}

test "a drag of a knob ends as usual, though a pin has taken the knob away" {
  set_time_limit(120s)
  tab = open_from_above()
  tab.hover(css(".knob.tilt"))
  tab.pointer_down()
  tab.point_at(scene, 0.0, -200.0)
  tab.press("p")
  tab.point_at(scene, 0.0, 200.0)
  tab.pointer_up()
  expect readings(tab) == ["Leaf 1", "290° W", "45° up"] and tab.count(css(".dragging")) == 0
}

test "pinning in the middle of a drag finishes the move, and Escape doesn't take it back" {
  set_time_limit(120s)
  tab = open_from_above()
  tab.point_at(scene, 0.0, -120.0)
  tab.pointer_down()
  tab.point_at(scene, -200.0, 0.0)
  tab.press("p")
  tab.point_at(scene, 200.0, 0.0)
  if each(false, true) { tab.press("escape") }
  tab.pointer_up()
  expect readings(tab) == ["Leaf 2", "90° E", "flat"] and pins_shown(tab) == [2]
  tab.click("Undo")
  expect readings(tab)[1] == "90° E" and pins_shown(tab).is_empty()
  tab.click("Undo")
  expect readings(tab)[1] == "180° S"
}

// Poses the top leaf, which is selected, and drags a spot on it to where a turn would take that.
fn drag_top_leaf(tab: BrowserTab, pose: Pose, spot: Spot, turn: Int) {
  tab.type("Turn", "{pose.turn}")
  tab.type("Tilt", "{pose.tilt}")
  plot = levels.plot_for(:sprout, 1)
  eye = camera.wide_shot(plot, camera.home.bearing)
  from = eye.project(plot.leaves[3].placed(pose).point_at(spot))
  to = eye.project(plot.leaves[3].placed(pose.moved(turn: turn)).point_at(spot))
  tab.point_at(scene, from.x, from.y)
  tab.pointer_down()
  tab.point_at(scene, to.x, to.y)
  tab.pointer_up()
}

test "a raised leaf that's held near its base turns the way that it's dragged" {
  tab = open_tab("/")
  tab.click("Next leaf down")
  drag_top_leaf(tab, Pose { turn: 160, tilt: 45 }, Spot { along: 0.05, across: 0.0 }, 20)
  expect readings(tab) == ["Leaf 4", "180° S", "45° up"]
}

test "wherever a leaf is held, and however it's posed, that spot stays under the pointer" {
  set_time_limit(400s)
  tab = open_tab("/")

  // The lower leaves droop, so that they never hide the top one.
  arrange(tab, List.filled(3, Pose { turn: 340, tilt: -45 }))
  tilt = each(-45, -15, 20, 45)
  for turn in [0, 90, 160, 230] {
    for (along, across, by) in [(0.1, 0.0, 30), (0.4, 0.6, -70), (0.8, -0.2, 150)] {
      pose = Pose { turn, tilt }
      drag_top_leaf(tab, pose, Spot { along, across }, by)
      expect tab.value("Turn") == "{pose.moved(turn: by).turn}"
    }
  }
}
