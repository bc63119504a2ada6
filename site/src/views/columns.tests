import test_tabs { BrowserTab, css, open_tab }
import ../helpers { open_phone, open_window, pins_shown, run_day, see_answer, toggle_pin }
import ../rules/levels { Level }

with test_tabs

// Nothing is cut off or has to be scrolled to, and no pin reaches under the next cell.
fn expect_whole_columns(tab: BrowserTab) {
  expect not tab.overflows_horizontally(css("html, .ledger, #leaf-table"))
  frame = tab.bounding_box(css("#leaf-table"))
  for box in tab.bounding_boxes(css("#leaf-table :is(th, td, .table-sort > *, .leaf-name > *)")) {
    expect frame.x <= box.x and box.x + box.width <= frame.x + frame.width
  }

  if tab.count(css("#leaf-table .pin")) == 0 { return }
  next_column = tab.bounding_box(css("#leaf-table th:nth-child(2)"))
  for pin in tab.bounding_boxes(css("#leaf-table .pin")) {
    expect pin.x + pin.width <= next_column.x + 0.1
  }
}

test "Crowded Corner's table shows all its digits in a narrow column, with pins or without" {
  set_time_limit(120s)
  (width, height) = each((360, 640), (950, 700), (1024, 768))
  tab = open_window(width, height)
  tab.click("Crowded Corner")
  run_day(tab)
  expect_whole_columns(tab)
  for leaf in [10, 11, 12] { toggle_pin(tab, leaf) }
  expect pins_shown(tab) == [10, 11, 12]
  expect_whole_columns(tab)
  expect tab.texts(css("#leaf-table th")) == ["Leaf", "Caught", "Stolen", "Blocked"]
  expect tab.texts(css("tr:has([aria-label='Select leaf 1']) td"))[1..] == ["355", "139", "254"]
  expect tab.texts(css(".totals td"))[1..] == ["3,319", "4,166", "973"]
}

// The table is narrowest at the start of each of the page's layouts, and in a short window, where
// it and the notebook both have scroll bars.
const windows = [(360, 640), (390, 800), (561, 800), (941, 600), (1151, 600), (1700, 1100)]

fn expect_whole_in_any_window(tab: BrowserTab) {
  for (width, height) in windows {
    tab.resize(width, height)
    expect_whole_columns(tab)
  }
}

test "every plot's columns show whole from 360 px up, with every leaf pinned and for the best" {
  set_time_limit(400s)

  // A touch screen has larger text.
  tab = if each(false, true) { open_phone() } else { open_tab("/") }
  for level in Level.all {
    tab.click(level.title)
    run_day(tab)
    for _ in 0..tab.count(css(".scene .leaf")) {
      for key in ["p", "w"] { tab.press(key) }
    }

    expect_whole_in_any_window(tab)
    see_answer(tab)
    expect_whole_in_any_window(tab)
  }
}
