import test_tabs { BrowserTab, css, open_tab, wait }
import ../helpers { open_window, readings }

with test_tabs

// Whether a leaf's row is wholly between the table's header and its totals, which stay put.
fn is_in_view(tab: BrowserTab, leaf: Int) -> Bool {
  row = tab.bounding_box(css("tr:has([aria-label='Select leaf {leaf}'])"))
  header = tab.bounding_box(css(".ledger th:first-child"))
  totals = tab.bounding_box(css(".totals td:first-child"))
  row.y > header.y + header.height - 1.0 and row.y + row.height < totals.y + 1.0
}

test "Crowded Corner's table shows the selected leaf's row" {
  set_time_limit(120s)
  tab = open_window(1280, 800)
  tab.click("Crowded Corner")
  expect is_in_view(tab, 1)
  tab.press("s")
  expect readings(tab)[0] == "Leaf 12" and is_in_view(tab, 12)
}

// The note under the table has to count the rows that are out of view at each end.
fn expect_true_note(tab: BrowserTab, leaf_count: Int) {
  shown = List.filled_by(leaf_count, i => is_in_view(tab, leaf_count - i))
  (over, under) = (shown.find(true) else 0, shown.reversed().find(true) else 0)
  expect tab.texts(css(".more-rows span"))
    == [(over, "above"), (under, "below")]
      .filter(((rows, _)) => rows > 0)
      .map(((rows, side)) => "{rows.with_noun("more row", "more rows")} {side}")
}

test "in any window, however a leaf is selected, its row is in view and the page stays still" {
  set_time_limit(300s)
  (width, height) = each((1280, 800), (1000, 640), (1600, 1100), (390, 800))
  tab = open_window(width, height)
  for (plot, leaf_count) in [("Crowded Corner", 12), ("Open Bed", 8), ("Morning Fence", 7)] {
    tab.click(plot)
    heading = tab.bounding_box(css("h2"))
    expect is_in_view(tab, 1)
    expect_true_note(tab, leaf_count)
    for (key, leaf) in [("s", leaf_count), ("s", leaf_count - 1), ("w", leaf_count), ("w", 1)] {
      tab.press(key)
      expect is_in_view(tab, leaf) and tab.bounding_box(css("h2")) == heading
    }
  }
}

test "the table can be scrolled from the selected row, until that's selected again" {
  set_time_limit(120s)
  tab = open_tab("/")
  tab.click("Crowded Corner")
  tab.reload()
  expect is_in_view(tab, 1)
  for again in [css("[data-leaf='1'] .tag"), "Crowded Corner"] {
    tab.scroll_by(css(".ledger th:first-child"), 0.0, -60.0)
    wait(500ms)
    expect not is_in_view(tab, 1)
    expect_true_note(tab, 12)
    tab.click(again)
    expect is_in_view(tab, 1)
  }

  tab.resize(1280, 700)
  wait(500ms)
  expect is_in_view(tab, 1)
  expect_true_note(tab, 12)
}
