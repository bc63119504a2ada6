import random
import test_tabs { BrowserTab, css, open_tab }
import ../helpers { Unmeasured, points_of, sun_at }
import ../picture/camera { Point }
import ../rules/levels { Level }
import ./layout { Layout }

with test_tabs, Layout = Unmeasured {}

// The disc's radius, with its outline and half of a board's.
const reach = 25.0

fn outlines(path: Str) -> List<List<Point>> {
  path.split('M').list().map(part => points_of(part)).filter(points => not points.is_empty())
}

fn distance_to_side(point: Point, from: Point, to: Point) -> F64 {
  (side, offset) = (to - from, point - from)
  share = (side.x * offset.x + side.y * offset.y) / max(side.length().powi(2), 0.000001)
  (offset - side * share.clamp(0.0, 1.0)).length()
}

fn touches_disc(outline: [Point], sun: Point) -> Bool {
  var is_inside = false, from = outline[outline.size - 1]
  for to in outline {
    if distance_to_side(sun, from, to) < reach { return true }
    if (from.y > sun.y) != (to.y > sun.y)
        and sun.x < from.x + (to.x - from.x) * (sun.y - from.y) / (to.y - from.y) {
      is_inside = not is_inside
    }

    from = to
  }

  is_inside
}

// Whether a fence or a neighbor is painted on the sun's disc, after the sun is.
fn is_sun_covered(tab: BrowserTab) -> Bool {
  sun = sun_at(tab)
  for kind in [":not(.in-front)", ".in-front"] {
    layer = ":is(.sun, :has(> .sun)) ~ .scenery{kind}"
    if tab.count(css("{layer}[clip-path='url(#around-sun)']")) == 1 {
      expect tab.attribute(css("#around-sun path"), "transform") == "translate({sun.text()})"
      continue
    }

    for fixture in 1..=tab.count(css("{layer} > g")) {
      parts = "{layer} > g:nth-child({fixture}) > path"
      for part in 1..=tab.count(css(parts)) {
        path = tab.attribute(css("{parts}:nth-child({part})"), "d") else ""
        if outlines(path).any(outline => touches_disc(outline, sun)) { return true }
      }
    }
  }

  false
}

test "no fence covers the sun while Low Sun and The Alley are lit" {
  set_time_limit(120s)
  (plot, hour) = each(("Low Sun", "10"), ("Low Sun", "12"), ("The Alley", "10"))
  tab = open_tab("/")
  tab.click(plot)
  tab.type("Hour", hour)
  expect not is_sun_covered(tab)
}

test "in any plot, from any side and at any hour, nothing covers the sun" {
  set_time_limit(300s)
  level = each(Level.all)
  tab = open_tab("/")
  tab.click(level.title)
  var rng = random.new(Int(level))
  for viewpoint in ["Garden", "Close", "Above"] {
    tab.click(viewpoint)
    for _ in 0..3 {
      tab.type("Hour", "{7 + rng.below(11)}")
      expect not is_sun_covered(tab)
      if viewpoint != "Above" {
        for _ in 0..rng.below(8) { tab.press("q") }
      }
    }
  }
}
