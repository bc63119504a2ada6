import test_tabs { BrowserTab, css, open_tab }
import ../picture/camera { Point }
import ../rules/levels

with test_tabs

// The corners of a path that has only straight lines.
fn corners(tab: BrowserTab, selector: Str) -> List<Point> {
  path = tab.attribute(css(selector), "d") else panic("there's no such path")
  numbers = path
    .replace("M", " ")
    .replace("L", " ")
    .replace("Z", " ")
    .words()
    .list()
    .filter_map(word => word.to_float())
  List.filled_by(numbers.size / 2, i => Point { x: numbers[2 * i], y: numbers[2 * i + 1] })
}

fn furthest(points: [Point]) -> Point {
  points.max_by(point => point.length().ordered_bits()) else Point {}
}

// From above, the stem is at (0, 0), with north below it and east to the left.
test "a leaf is drawn where it points, and looks shorter from above once it's tilted" {
  tab = open_tab("/")
  tab.click("Above")
  tab.type("Turn", "90")
  reach = 1.45 * levels.plot_for(:sprout, 1).leaves[0].reach()
  expect (furthest(corners(tab, "[data-leaf='1'] .blade")) - Point { x: -reach }).length() < 0.2

  tab.type("Turn", "0")
  tab.type("Tilt", "45")
  expect (furthest(corners(tab, "[data-leaf='1'] .blade")) - Point { y: 0.7071 * reach }).length()
    < 0.2
  expect corners(tab, ".selection") == corners(tab, "[data-leaf='1'] .blade")
}

test "shadows fall to the west in the morning, and to the east in the evening" {
  tab = open_tab("/")
  tab.click("Above")
  tab.type("Hour", "7")
  expect corners(tab, ".ground-shadows > :first-child").all(corner => corner.x > 0.0)
  tab.type("Hour", "17")
  expect corners(tab, ".ground-shadows > :first-child").all(corner => corner.x < 0.0)
}

test "a shadow is drawn on a lower leaf, and none on the top one" {
  tab = open_tab("/")
  expect not corners(tab, "[data-leaf='2'] .shade").is_empty()
  expect corners(tab, "[data-leaf='4'] .shade").is_empty()
}

test "the selected leaf's size and height are given in centimeters" {
  tab = open_tab("/")
  expect tab.texts(css(".leaf-controls header p")) == ["heart, 111 cm², 13 cm up"]
}
