import json
import test_tabs { BrowserTab, becomes_true, css, open_tab, wait }
import ../helpers {
  Unmeasured, arrange, cross, run_day, save_progress, save_text, saved_progress, stars, start_day,
  top, wait_for_goal,
}
import ../rules/progress { Help, Progress, Record }
import ../views/layout { Layout }

with test_tabs, Layout = Unmeasured {}

// What the page says of the best day in First Leaves, and that plot's stars in the bar.
fn best(tab: BrowserTab) -> (Text, Int) {
  (tab.texts(css(".record")).join(""), stars(tab, "First Leaves"))
}

fn reload(tab: BrowserTab) {
  tab.reload()
  wait_for_goal(tab)
}

test "a day counts though the page is reloaded in the middle of it" {
  set_time_limit(120s)
  tab = open_tab("/")
  tab.set_frame_rate(4)
  arrange(tab, top)
  start_day(tab)
  wait(2s)
  reload(tab)
  expect best(tab) == ("Your best is 4,527.", 3)
}

test "a new best isn't given away before evening, and the old one isn't offered" {
  set_time_limit(120s)
  tab = open_tab("/")
  tab.set_frame_rate(4)
  arrange(tab, cross)
  run_day(tab)
  arrange(tab, top)
  expect tab.is_visible("Go back to it")
  start_day(tab)
  wait(1s)
  expect best(tab) == ("Your best is 4,204.", 0) and not tab.is_visible("Go back to it")
  wait(5s)
  expect best(tab) == ("Your best is 4,527.", 3)

  arrange(tab, cross)
  start_day(tab)
  reload(tab)
  expect best(tab) == ("Your best is 4,527.", 3)
}

type Ending = evening | skip | rival | other_plot | reload | close

// Ends the day that's playing, and gives a tab that has First Leaves open.
fn end_day(tab: BrowserTab, ending: Ending) -> BrowserTab {
  match ending {
    :evening => wait(6s)
    :skip => tab.click("Skip to evening")
    :rival => for plant in ["Spiral", "Yours"] { tab.click(plant) }
    :other_plot => for plot in ["Open Bed", "First Leaves"] { tab.click(plot) }
    :reload => tab.reload()
    :close => {
      tab.close()
      return open_tab("/")
    }
  }

  tab
}

test "however a day ends, the best is that of all the days that were started" {
  set_time_limit(300s)
  ending = each(Ending.all)
  var tab = open_tab("/")
  other = open_tab("/")
  var before = ("Each mark that you pass earns a star.", 0)
  for (poses, after) in [
    (cross, ("Your best is 4,204.", 0)),
    (top, ("Your best is 4,527.", 3)),
    (cross, ("Your best is 4,527.", 3)),
  ] {
    tab.set_frame_rate(4)
    arrange(tab, poses)
    start_day(tab)
    wait(100ms)

    // Only the tab that plays the day keeps the player in suspense.
    expect best(other) == after
    expect best(tab) == before and not tab.is_visible("Go back to it")

    tab = end_day(tab, ending)
    wait_for_goal(tab)
    expect best(tab) == after and best(other) == after
    expect tab.is_visible("Go back to it") == (poses == cross and after.1 == 3)
    before = after
  }
}

// Saves a record for First Leaves, as a hand edit or another release might.
fn plant_record(tab: BrowserTab, record: Record, is_heard: Bool = true) {
  var progress = saved_progress(tab)
  progress.records["sprout"] = record
  save_progress(tab, progress, is_heard: is_heard)
}

test "a record that claims too much is scored again, and doesn't keep out a real day" {
  set_time_limit(120s)
  tab = open_tab("/")
  plant_record(tab, Record { poses: cross, total: 9999, stars: 3 })
  reload(tab)
  expect best(tab) == ("Your best is 4,204.", 0)
  arrange(tab, top)
  run_day(tab)
  expect best(tab) == ("Your best is 4,527.", 3)
}

test "a record that claims too little gets its true total and stars" {
  set_time_limit(120s)
  tab = open_tab("/")
  plant_record(tab, Record { poses: top, total: 10, stars: 0 })
  reload(tab)
  expect best(tab) == ("Your best is 4,527.", 3)
}

// Each false record, and what it should be. One has only its stars wrong.
const false_records = [
  (Record { poses: cross, total: 9999, stars: 3 }, Record { poses: cross, total: 4204, stars: 0 }),
  (Record { poses: top, total: 10, stars: 0 }, Record { poses: top, total: 4527, stars: 3 }),
  (Record { poses: cross, total: 4204, stars: 2 }, Record { poses: cross, total: 4204, stars: 0 }),
]

type Arrival = before_loading | while_open | before_a_glance | after_leaving

test "however a false record arrives, a plot that's been opened shows and saves the true one" {
  set_time_limit(300s)
  arrival = each(Arrival.all)
  tab = open_tab("/")
  for (planted, real) in false_records {
    if arrival is :before_a_glance | :after_leaving { tab.click("Open Bed") }
    if arrival == :before_a_glance { tab.reload() }
    wait_for_goal(tab)
    plant_record(tab, planted, is_heard: arrival != :before_loading)
    if arrival == :before_loading { tab.reload() }
    if arrival == :before_a_glance { tab.click("First Leaves") }

    // The stars may have to wait for the goal, but nothing false is shown meanwhile.
    if arrival != :after_leaving {
      (words, lit) = best(tab)
      expect words == "Your best is {real.total.with_commas()}." and (lit == 0 or lit == real.stars)
    }

    if arrival == :before_a_glance { tab.click("Open Bed") }
    expect becomes_true(1s, () => saved_progress(tab).record(:sprout) == real)
    expect stars(tab, "First Leaves") == real.stars
  }
}

test "a day is measured against the true worth of a record that this tab hasn't heard of" {
  set_time_limit(120s)
  (planted, _) = each(false_records[0], false_records[1])
  tab = open_tab("/")
  arrange(tab, if planted.poses == cross { top } else { cross })
  wait_for_goal(tab)
  plant_record(tab, planted, is_heard: false)
  run_day(tab)
  expect best(tab) == ("Your best is 4,527.", 3)
    and saved_progress(tab).record(:sprout)?.poses == top
}

test "when two tabs play days at once, the better is kept, whichever starts or ends first" {
  set_time_limit(120s)
  (earlier, later) = each((cross, top), (top, cross))
  (first, second) = (open_tab("/"), open_tab("/"))
  for (tab, poses) in [(first, earlier), (second, later)] {
    tab.set_frame_rate(4)
    arrange(tab, poses)
    start_day(tab)
    wait(100ms)
  }

  for tab in each([first, second], [second, first]) { tab.click("Skip to evening") }
  for tab in [first, second] { expect best(tab) == ("Your best is 4,527.", 3) }
}

test "progress from before there were hints opens with no help" {
  set_time_limit(120s)
  tab = open_tab("/")
  save_text(tab, json.fill(`{"records":{"sprout":{"poses":?,"total":4204,"stars":0}}}`, cross))
  reload(tab)
  expect best(tab) == ("Your best is 4,204.", 0)
  arrange(tab, top)
  run_day(tab)
  expect best(tab) == ("Your best is 4,527.", 3)
}

test "a record keeps its own help when it's scored again" {
  set_time_limit(120s)
  tab = open_tab("/")
  var progress = Progress {}
  progress.records["sprout"] = Record { poses: top, total: 10, stars: 0, help: Help { hints: 2 } }
  progress.help_taken["sprout"] = Help { hints: 5, has_seen_answer: true }
  save_progress(tab, progress)
  reload(tab)
  expect becomes_true(1s, () => saved_progress(tab).record(:sprout)?.total == 4527)
  expect best(tab) == ("Your best is 4,527, with 2 hints.", 3)
}

test "a day has the help that this tab hadn't heard of, but shows the old best's until evening" {
  set_time_limit(120s)
  tab = open_tab("/")
  save_text(tab, `{"help_taken":{"sprout":{"hints":1}}}`)
  run_day(tab)
  arrange(tab, top)
  var progress = saved_progress(tab)
  progress.add_help(:sprout, 1, Help { hints: 2 })
  save_progress(tab, progress, is_heard: false)
  start_day(tab)
  expect best(tab) == ("Your best is 3,546, with 1 hint.", 0)
  tab.click("Skip to evening")
  expect best(tab) == ("Your best is 4,527, with 3 hints.", 3)
}
