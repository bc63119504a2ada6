import random
import test_tabs { BrowserTab, css, open_tab }
import ../helpers {
  arrange, middle_of, open_desktop, open_phone, point_in, posed, progress_with, readings, run_day,
  save_progress, selected_leaf, toggle_pin, wait_for_goal, whole_page,
}
import ../picture/camera { Point }
import ../rules/beam { Beam, Crossing }
import ../rules/leaf { Pose }
import ../rules/levels
import ../rules/light
import ../rules/space { Heading }
import ../state/viewpoint { Viewpoint }
import ../rules/plot { Plot }
import ../rules/outline { Spot }

with test_tabs

test "where two leaves cut through each other, each is on top where it's nearer the sun" {
  set_time_limit(120s)
  tab = open_tab("/")
  poses = posed([(0, 0), (0, 0), (180, 15), (180, -15)])
  arrange(tab, poses)
  tab.click("Sun's eye")
  tab.type("Hour", "12")

  // Both spots are on leaf 4, and the second is under leaf 3's tip.
  plot = levels.plot_for(:sprout, 1)
  eye = camera.close_up(plot.season.sun_at(12.0))
  for (along, leaf) in [(0.1, "Leaf 4"), (0.85, "Leaf 3")] {
    at = eye.project(plot.placed(poses)[3].point_at(Spot { along, across: 0.0 }))
    tab.point_at(css(".scene"), at.x, at.y)
    tab.pointer_down()
    tab.pointer_up()
    expect readings(tab)[0] == leaf
  }

  expect tab.texts(css(".clock span")) == ["396 rays caught"]
  run_day(tab)
  expect tab.texts(css(".total strong")) == ["3,207"]
}

// For each leaf that's seen in front of another, one such point and that leaf. The lines of sight
// are followed as the sun's rays are, and those that pass near an edge are left out.
fn overlaps(leaves: [Placed], eye: Camera) -> List<(Point, Int)> {
  sight = Beam { frame: eye.frame, spacing: 4.5 }
  crossings = leaves.map(placed => sight.crossings(placed.blade()))
  hits = light.first_hits(crossings)
  var found = Map<(Int, Int), (Point, Int)>()
  for back, met in crossings {
    for crossing in met {
      front = hits[crossing.ray]?.surface else panic("a ray went through a leaf")
      is_clear =
        [-97, -96, -95, -1, 1, 95, 96, 97].all(by => hits[crossing.ray + by]?.surface == front)
      if front != back and is_clear {
        found[(front, back)] = (eye.project(sight.point_at(crossing)), front)
      }
    }
  }

  found.values()
}

table camera_for(viewpoint: Viewpoint, plot: Plot) -> Camera {
  :garden | _ => camera.wide_shot(plot, camera.home.bearing)
  :close  | _ => camera.close_up(camera.home, zoom: 1.9)
  :above  | _ => camera.close_up(Heading { bearing: 0.0, rise: 90.0 })
  :sun    | _ => camera.close_up(plot.season.sun_at(10.0))
}

test "in every view of twelve tangled leaves, the pointer finds the one that's nearest the eye" {
  set_time_limit(300s)
  viewpoint = each(Viewpoint.all)
  var rng = random.new(Int(viewpoint))

  // The lower leaves rise through the upper ones, which droop.
  poses = List.filled_by(
    12,
    i => Pose { turn: 300, tilt: 30 }.moved(turn: rng.below(90), tilt: rng.below(20) - 7 * i),
  )
  tab = open_tab("/")
  save_progress(tab, progress_with(:corner, poses))
  tab.reload()
  tab.click(viewpoint.label)

  plot = levels.plot_for(:corner, 1)
  var checked = 0
  for (at, nearest) in overlaps(plot.placed(poses), camera_for(viewpoint, plot)) {
    tab.point_at(css(".scene"), at.x, at.y)

    // A knob or a leaf's number may be drawn there instead.
    if tab.count(css(".knob:hover, .tag:hover")) > 0 { continue }
    expect tab.attribute(css(".leaf:hover"), "data-leaf") == "{nearest + 1}"
    checked += 1
  }

  expect checked >= 15
}

test "where two pinned numbers overlap, the selected leaf's shows and takes a press" {
  set_time_limit(120s)
  tab = open_desktop()
  tab.click("Crowded Corner")
  wait_for_goal(tab)
  toggle_pin(tab, 1)
  for button in ["Spiral", "Start from this spiral"] { tab.click(button) }
  toggle_pin(tab, 9)
  tab.click("Above")
  for (leaf, tilt) in [(1, "flat"), (9, "15° up")] {
    tab.click("Select leaf {leaf}")
    for part in [".pin", "text"] {
      tab.hover(css("[data-pinned='{leaf}'] {part}"))
      expect tab.attribute(css(".pinned-tag:hover"), "data-pinned") == "{leaf}"
    }

    tab.pointer_down()
    tab.pointer_up()
    expect readings(tab) == ["Leaf {leaf}", "290° W", tilt]
  }
}

// The pinned leaf whose number or pin is painted last at a point of the page. It's none if that's
// too near an edge to tell.
fn painted_last(tab: BrowserTab, at: Point) -> Text? {
  numbers = tab.texts(css(".pinned-tag text"))
  for i, circle in reverse tab.bounding_boxes(css(".pinned-tag circle")) {
    radius = circle.width / 2.0
    distance = (point_in(tab, circle) - at).length()
    if distance < radius - 1.5 { return numbers[i / 2] }
    if distance < radius + 1.5 { return none }
  }

  none
}

test "in a heap of pinned numbers, the selected leaf's is on top, and a press takes what shows" {
  set_time_limit(400s)
  is_phone = each(false, true)
  var rng = random.new(5), presses = 0
  heaped = List.filled_by(12, _ => Pose { turn: 270 + rng.below(40) })
  tab = if is_phone { open_phone() } else { open_tab("/") }
  save_progress(tab, progress_with(:corner, heaped))
  tab.reload()
  for _ in 0..12 {
    for key in ["p", "w"] { tab.press(key) }
  }

  for viewpoint in Viewpoint.all {
    tab.click(viewpoint.label)
    for _ in 0..8 {
      tab.press("w")
      leaf = selected_leaf(tab)
      for part in [".tag > circle", ".pin circle"] {
        expect painted_last(tab, middle_of(tab, css("[data-pinned='{leaf}'] {part}"))) == "{leaf}"
      }

      at = middle_of(tab, css("[data-pinned='{1 + rng.below(12)}'] .tag > circle"))
      showing = painted_last(tab, at) else continue
      tab.focus("Hour")
      if is_phone {
        tab.finger_down(whole_page, at.x, at.y)
        tab.finger_up()
      } else {
        tab.point_at(whole_page, at.x, at.y)
        tab.pointer_down()
        tab.pointer_up()
      }

      expect readings(tab)[0] == "Leaf {showing}" and tab.is_focused("The garden")
      presses += 1
    }
  }

  expect presses >= 12
}
