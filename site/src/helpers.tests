// Steps and readings that the page tests share.
import colors { Color }
import json
import page { Rect }
import test_tabs { BoundingBox, BrowserTab, becomes_true, css, open_blank_tab, wait }
import ./picture/camera { Point }
import ./rules/day
import ./rules/leaf { Pose }
import ./rules/levels { Level }
import ./rules/progress { Help, Progress, Record }
import ./views/layout { Layout }

// With this, the page measures nothing, so a test can stay in the simulated browser.
pub data Unmeasured {}

pub Unmeasured is Layout {
  fn rect(self, _selector: Str) -> Rect? { none }
  fn number(self, _selector: Str, _property: Str) -> F64? { none }
}

pub fn posed(angles: [(Int, Int)]) -> List<Pose> {
  angles.map(((turn, tilt)) => Pose { turn, tilt })
}

// How First Leaves starts.
pub const untouched = posed([(290, 0), (345, 0), (40, 0), (315, 0)])

// In First Leaves, these score 4,204 for no stars, and 4,527 for three.
pub const cross = posed([(0, 0), (90, 0), (180, 0), (270, 0)])
pub const top = posed([(150, 0), (255, -15), (45, 15), (300, 0)])

// In First Leaves, no single move helps this plant, but leaves 1 and 2 can trade poses.
pub const needs_a_trade = posed([(285, 0), (180, -15), (105, 0), (0, 15)])
pub const after_the_trade = posed([(180, -15), (285, 0), (105, 0), (0, 15)])

// The spiral in First Leaves.
pub const first_spiral = posed([(300, 0), (78, 0), (215, 0), (353, 0)])

// What a day scores in First Leaves.
pub fn worth(poses: List<Pose>) -> Int { day.run(levels.plot_for(:sprout, 1), poses).score.total }

pub fn open_window(width: Int, height: Int, has_touch: Bool = false) -> BrowserTab {
  tab = open_blank_tab()
  if has_touch { tab.add_touch_screen() }
  tab.visit("/")
  tab.resize(width, height)
  tab
}

pub fn open_phone() -> BrowserTab { open_window(390, 800, has_touch: true) }
pub fn open_desktop() -> BrowserTab { open_window(1280, 900) }

pub fn saved_text(tab: BrowserTab) -> Text? { tab.stored(:local, "progress") }

pub fn saved_progress(tab: BrowserTab) -> Progress {
  text = saved_text(tab) else return Progress {}
  json.try_decode<Progress>(text) else panic("it can't be read")
}

// First Leaves, as it's saved.
pub fn saved_plant(tab: BrowserTab) -> List<Pose> {
  saved_progress(tab).arrangement(:sprout) else untouched
}

// These replace all that's saved, as another tab or a hand edit might. A tab that's frozen doesn't
// hear of it.
pub fn save_text(tab: BrowserTab, text: Str?, is_heard: Bool = true) {
  tab.store(:local, "progress", text, is_heard: is_heard)
}

pub fn save_progress(tab: BrowserTab, progress: Progress, is_heard: Bool = true) {
  save_text(tab, json.encode(progress), is_heard: is_heard)
}

// The progress of a player who has opened one plot and arranged it.
pub fn progress_with(level: Level, poses: List<Pose>) -> Progress {
  var progress = Progress { last_level: level.name }
  progress.arrangements[level.name] = poses
  progress
}

// Every plot has an arrangement, some help and a record, and no two plots have the same.
pub fn full_progress() -> Progress {
  var progress = Progress { last_level: "alley", wild_seed: 7 }
  for i, level in Level.all {
    poses = List.filled(levels.plot_for(level, 7).leaves.size, Pose { turn: i, tilt: -i })
    progress.arrange(level, 7, none, poses)
    progress.add_help(level, 7, Help { hints: i + 1, has_seen_answer: i % 2 == 0 })
    progress.offer_record(level, 7, Record { poses, total: 1000 + i, stars: i % 4 })
  }

  progress
}

// Poses every leaf with the sliders. The lowest has to be selected, and is again afterward.
pub fn arrange(tab: BrowserTab, poses: [Pose]) {
  for pose in poses {
    tab.type("Turn", "{pose.turn}")
    tab.type("Tilt", "{pose.tilt}")
    tab.click("Next leaf up")
  }
}

// The selected leaf, its turn and its tilt.
pub fn readings(tab: BrowserTab) -> List<Text> { tab.texts(css(".leaf-controls h3, .reading")) }

// Each leaf's pose as the sliders give it, from the lowest up. The same leaf is selected afterward.
pub fn poses_shown(tab: BrowserTab) -> List<Pose> {
  var poses = List.filled(tab.count(css(".scene .leaf")), Pose { turn: 0 })
  for _ in 0..poses.size {
    (turn, tilt) = (number_in(tab.value("Turn")), number_in(tab.value("Tilt")))
    poses[selected_leaf(tab) - 1] = Pose { turn, tilt }
    tab.press("w")
  }

  poses
}

fn number_in(text: Str) -> Int { text.to_int() else panic("it isn't a number") }

// This counts from 1.
pub fn selected_leaf(tab: BrowserTab) -> Int { number_in(readings(tab)[0].replace("Leaf ", "")) }

// Selects a leaf, counting from 1, and pins or unpins it.
pub fn toggle_pin(tab: BrowserTab, leaf: Int) {
  tab.click("Select leaf {leaf}")
  tab.click("Pin")
}

// Selects a leaf, counting from 1, and poses it with the sliders.
pub fn set_leaf(tab: BrowserTab, leaf: Int, turn: Int, tilt: Int) {
  tab.click("Select leaf {leaf}")
  tab.type("Turn", "{turn}")
  tab.type("Tilt", "{tilt}")
}

pub fn is_pin_pressed(tab: BrowserTab) -> Bool { tab.attribute("Pin", "aria-pressed") == "true" }

// The leaves that have a pin in the picture, counting from 1. The table has to agree.
pub fn pins_shown(tab: BrowserTab) -> List<Int> {
  leaves = List.filled_by(tab.count(css(".scene .leaf")), i => i + 1)
  drawn = leaves.filter(leaf => tab.count(css("[data-pinned='{leaf}'] .pin")) == 1)
  expect drawn
    == leaves.filter(leaf => tab.count(css("[aria-label='Select leaf {leaf}'] + .pin")) == 1)
  drawn
}

// The stars that a plot has in the bar.
pub fn stars(tab: BrowserTab, plot: Str) -> Int { tab.count(css("nav [aria-label='{plot}'] .won")) }

// The outline that's drawn for a leaf, counting from 1.
pub fn blade(tab: BrowserTab, leaf: Int) -> Text {
  tab.attribute(css("[data-leaf='{leaf}'] .blade"), "d") else panic("the leaf isn't drawn")
}

// A day can't start until the page has found its goal.
pub fn start_day(tab: BrowserTab) {
  wait_for_goal(tab)
  tab.click("Run the day")
}

pub fn wait_for_goal(tab: BrowserTab) {
  expect becomes_true(30s, () => tab.count(css(".searching")) == 0)
}

pub fn run_day(tab: BrowserTab) {
  start_day(tab)
  tab.click("Skip to evening")
}

// The first look in a plot has to be agreed to.
pub fn see_answer(tab: BrowserTab) {
  wait_for_goal(tab)
  tab.click("Page's best")
  tab.click("Show it")
}

// What the hint says, a paragraph at a time.
pub fn hint_words(tab: BrowserTab) -> List<Text> { tab.texts(css(".hint [role=status] p")) }

// The total in a hint's words, if one is shown.
pub fn promised(tab: BrowserTab) -> Int? {
  rest = try (try hint_words(tab).first()).cut_text("could catch ").1
  rest.cut(' ').0.replace(",", "").to_int()
}

pub fn wait_for_hint(tab: BrowserTab) {
  expect becomes_true(30s, () => hint_words(tab) != ["Looking for a better place…"])
}

pub fn take_hint(tab: BrowserTab) {
  tab.click("Hint")
  wait_for_hint(tab)
}

// The color of each leaf, from the lowest up.
pub fn fills(tab: BrowserTab) -> List<Color> {
  List.filled_by(tab.count(css(".scene .leaf")), i => {
    fill = tab.attribute(css("[data-leaf='{i + 1}'] .blade"), "fill") else ""
    colors.parse(fill) else panic("the leaf has no color")
  })
}

// The numbers in one of the table's columns, counting from 1. The last is the whole plant's.
pub fn column(tab: BrowserTab, place: Int) -> List<Int> {
  tab.texts(css(".ledger td:nth-child({place})")).filter_map(cell => cell.replace(",", "").to_int())
}

// The points in a path that has only straight lines.
pub fn points_of(path: Str) -> List<Point> {
  numbers = path
    .replace("M", " ")
    .replace("L", " ")
    .replace("Z", " ")
    .words()
    .list()
    .filter_map(word => word.to_float())
  List.filled_by(numbers.size / 2, i => Point { x: numbers[2 * i], y: numbers[2 * i + 1] })
}

// Where the compass's N is drawn, which tells the side that the plant is seen from.
pub fn north(tab: BrowserTab) -> Text {
  tab.attribute(css(".compass", text: "N"), "x") else panic("the compass isn't drawn")
}

// Where the middle of the sun is drawn.
pub fn sun_at(tab: BrowserTab) -> Point {
  transform = tab.attribute(css(".sun"), "transform") else panic("the sun has no place")
  points_of(transform["translate(".size..transform.size - 1])[0]
}

pub fn sun_x(tab: BrowserTab) -> F64 { sun_at(tab).x }

// A step that's aimed at the whole page reaches whatever is there, as a real pointer would.
pub const whole_page = css("html")

// The point of the whole page that's some share of the way across a box, and down it.
pub fn point_in(tab: BrowserTab, box: BoundingBox, across: F64 = 0.5, down: F64 = 0.5) -> Point {
  page_top = tab.bounding_box(whole_page).y
  Point { x: box.x + across * box.width, y: box.y + down * box.height - page_top }
}

pub fn middle_of(tab: BrowserTab, target: Str) -> Point { point_in(tab, tab.bounding_box(target)) }

// As the page is scrolled now, a window this tall shows the picture, all that moves or runs it, and
// anything in `also`.
pub fn expect_one_screen(tab: BrowserTab, height: Int, also: List<Text> = []) {
  wait(500ms)
  for target in also + [css(".scene"), "Pin", "Turn", "Tilt", "Run the day"] {
    box = tab.bounding_box(target)
    expect box.y >= 0.0 and box.y + box.height <= F64(height)
  }
}
