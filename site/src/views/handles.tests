import random { Rng }
import test_tabs { BoundingBox, BrowserTab, css, open_tab, wait }
import ../helpers {
  middle_of, open_desktop, open_phone, open_window, points_of, progress_with, readings,
  save_progress, set_leaf, toggle_pin, wait_for_goal, whole_page,
}
import ../picture/camera { Point }
import ../rules/leaf { Pose }
import ../state/viewpoint { Viewpoint }

with test_tabs

fn holds(outer: BoundingBox, inner: BoundingBox) -> Bool {
  outer.x <= inner.x
    and inner.x + inner.width <= outer.x + outer.width
    and outer.y <= inner.y
    and inner.y + inner.height <= outer.y + outer.height
}

// Whether this is wholly in the picture, and clear of all that a knob mustn't meet.
fn is_clear(tab: BrowserTab, box: BoundingBox) -> Bool {
  holds(tab.bounding_box(css(".scene")), box)
    and not tab.bounding_boxes(css(".overlay > *, .pinned-tag circle"))
      .any(other => other.overlaps(box))
}

fn expect_clear_knobs(tab: BrowserTab) {
  wait(50ms)
  knobs = tab.bounding_boxes(css(".knob"))
  expect knobs.size == 2 and knobs.all(knob => is_clear(tab, knob))
}

// Drags with the mouse, straight down from an element's middle.
fn drag_down(tab: BrowserTab, target: Str, pixels: F64) {
  tab.hover(css(".scene"))
  at = middle_of(tab, target)
  tab.point_at(whole_page, at.x, at.y)
  tab.pointer_down()
  tab.point_at(whole_page, at.x, at.y + pixels)
  tab.pointer_up()
}

test "in the Close view, a fully tilted leaf's knobs show, and can drag it back" {
  set_time_limit(120s)
  (is_phone, leaf, turn, tilt) = each((false, 1, 340, -45), (false, 4, 150, 45), (true, 1, 30, -45))
  tab = if is_phone { open_phone() } else { open_desktop() }
  tab.click("Close")
  set_leaf(tab, leaf, turn, tilt)
  expect_clear_knobs(tab)
  drag_down(tab, css(".knob.tilt"), F64(tilt))
  expect tab.value("Turn") == "{turn}" and (tab.value("Tilt").to_int() else tilt).abs() < 30
}

test "the knobs keep off a pinned leaf's number, so a drag from there tilts nothing" {
  set_time_limit(120s)
  tab = open_phone()
  tab.click("Open Bed")
  toggle_pin(tab, 1)
  tab.click("Select leaf 4")
  expect_clear_knobs(tab)
  drag_down(tab, css(".pinned-tag text"), -30.0)
  expect readings(tab) == ["Leaf 1", "290° W", "flat"]
  tab.click("Select leaf 4")
  expect readings(tab) == ["Leaf 4", "315° NW", "flat"]
}

fn points_in(tab: BrowserTab, selector: Str, attribute: Str) -> List<Point> {
  text = tab.attribute(css(selector), attribute) else panic("it isn't drawn")
  points_of(text.replace("translate(", "").replace(")", ""))
}

// How many pixels the knobs would have to move to be just beyond a leaf's tip. Its stalk starts at
// the stem, and its first vein runs most of the way to the tip.
fn way_to_tip(tab: BrowserTab, leaf: Int) -> Point {
  joint = points_in(tab, "[data-leaf='{leaf}'] .stalk", "d")[0]
  midrib = points_in(tab, "[data-leaf='{leaf}'] .veins", "d")
  tip = midrib[0] + (midrib[1] - midrib[0]) / 0.93
  outward = (tip - joint) / (tip - joint).length()
  beyond = tip + Point { x: 40.0 * outward.x, y: 24.0 * outward.y }
  scene = tab.bounding_box(css(".scene"))
  scale = min(scene.width / 760.0, scene.height / 640.0)
  (beyond - points_in(tab, ".knobs", "transform")[0]) * scale
}

// The knobs have to be clear, and by the tip if they'd have a few pixels to spare there. This gives
// whether they've left it.
fn check_knobs(tab: BrowserTab, leaf: Int) -> Bool {
  expect_clear_knobs(tab)
  (knobs, way) = (tab.bounding_box(css(".knobs")), way_to_tip(tab, leaf))
  by_tip = BoundingBox {
    x: knobs.x + way.x - 5.0,
    y: knobs.y + way.y - 5.0,
    width: knobs.width + 10.0,
    height: knobs.height + 10.0,
  }

  has_left = way.length() > 1.0
  expect not (has_left and is_clear(tab, by_tip))
  has_left
}

// A third of the leaves are tilted fully up, and a third fully down.
fn random_pose(edit rng: Rng) -> Pose {
  Pose { turn: 0 }.moved(turn: rng.below(360), tilt: rng.below(271) - 135)
}

// The knobs are larger up to 560 px, and the tints' scale takes a row of its own at 360.
test "whatever the window, view, side, pose and pins, the knobs are clear, and by the tip if they can be" {
  set_time_limit(400s)
  (width, height, has_touch) = each(
    (360, 560, true),
    (390, 800, true),
    (560, 800, false),
    (561, 600, false),
    (1024, 768, true),
    (1700, 700, false),
  )
  var rng = random.new(width), moved = 0, stayed = 0
  tab = open_window(width, height, has_touch: has_touch)
  tab.click("Open Bed")
  wait_for_goal(tab)
  for viewpoint in Viewpoint.all[..] + [Viewpoint.close, :close] {
    save_progress(tab, progress_with(:open_bed, List.filled_by(8, _ => random_pose(edit rng))))
    tab.click(viewpoint.label)

    // A day brings up the tints' scale.
    if rng.below(3) > 0 {
      for key in ["r", "r"] { tab.press(key) }
    }

    // The pins pile up until the next plant takes them away.
    for leaf in 1..=8 {
      if check_knobs(tab, leaf) { moved += 1 } else { stayed += 1 }
      if rng.below(3) > 0 { tab.press("p") }
      for key in ["w", ["q", "q", "a", "d"][rng.below(4)]] { tab.press(key) }
    }
  }

  expect moved > 0 and stayed > 0
}
