import test_tabs { BoundingBox, BrowserTab, css, open_tab, wait }
import ../helpers { open_phone, set_leaf }

with test_tabs

fn holds(outer: BoundingBox, inner: BoundingBox) -> Bool {
  outer.x <= inner.x
    and inner.x + inner.width <= outer.x + outer.width
    and outer.y <= inner.y
    and inner.y + inner.height <= outer.y + outer.height
}

// Whether this is wholly in the picture, and clear of all that a knob mustn't meet.
fn is_clear(tab: BrowserTab, box: BoundingBox) -> Bool {
  holds(tab.bounding_box(css(".scene")), box)
    and not tab.bounding_boxes(css(".overlay > *")).any(other => other.overlaps(box))
}

fn expect_clear_knobs(tab: BrowserTab) {
  wait(50ms)
  knobs = tab.bounding_boxes(css(".knob"))
  expect knobs.size == 2 and knobs.all(knob => is_clear(tab, knob))
}

// Drags with the mouse, straight down from an element's middle.
fn drag_down(tab: BrowserTab, target: Str, pixels: F64) {
  (box, page) = (tab.bounding_box(target), tab.bounding_box(css("html")))
  (x, y) = (box.x + box.width / 2.0, box.y + box.height / 2.0 - page.y)
  tab.point_at(css("html"), x, y)
  tab.pointer_down()
  tab.point_at(css("html"), x, y + pixels)
  tab.pointer_up()
}

test "in the Close view, a fully tilted leaf's knobs show, and can drag it back" {
  set_time_limit(120s)
  (is_phone, leaf, turn, tilt) = each((false, 1, 340, -45), (false, 4, 150, 45), (true, 1, 30, -45))
  tab = if is_phone { open_phone() } else { open_tab("/") }
  if not is_phone { tab.resize(1280, 900) }
  tab.click("Close")
  set_leaf(tab, leaf, turn, tilt)
  expect_clear_knobs(tab)
  drag_down(tab, css(".knob.tilt"), F64(tilt))
  expect tab.value("Turn") == "{turn}" and (tab.value("Tilt").to_int() else tilt).abs() < 30
}
