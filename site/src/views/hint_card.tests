import test_tabs { BrowserTab, css, open_blank_tab, open_tab, wait }
import ../helpers { arrange, hint_words, needs_a_trade, run_day, take_hint, wait_for_hint }

with test_tabs

fn expect_one_screen(tab: BrowserTab) {
  wait(500ms)
  for target in [css(".scene"), "Pin", "Turn", "Tilt", "Run the day", css(".hint")] {
    box = tab.bounding_box(target)
    expect box.y >= 0.0 and box.y + box.height <= 800.0
  }

  expect not tab.overflows_horizontally(css("html, .hint"))
}

test "on a phone, H brings a hint onto the screen with the picture, and sowing clears it" {
  set_time_limit(300s)
  tab = open_tab("/")
  tab.resize(390, 800)
  tab.click("Crowded Corner")
  tab.press("h")
  wait_for_hint(tab)
  tab.press("h")
  expect hint_words(tab) == [
    "Leaf 5 has a better place. The plant could catch 3,953 rays.",
    "Put leaf 5 at 165° S, 15° down.",
  ]
  expect_one_screen(tab)

  tab.click("Wild Patch")
  take_hint(tab)
  expect hint_words(tab)[0].ends_with("The plant could catch 3,078 rays.")
  tab.click("Sow another")
  expect tab.is_visible("Dig up this seedling?")
  tab.click("Dig it up")
  expect hint_words(tab).is_empty() and tab.is_enabled("Hint")
  run_day(tab)
  expect tab.texts(css(".record")) == ["Your best is {tab.texts(css(".total strong"))[0]}."]
}

test "a trade's longer words fit a phone too, though a touch screen has larger controls" {
  set_time_limit(120s)
  tab = open_blank_tab()
  if each(false, true) { tab.add_touch_screen() }
  tab.visit("/")
  tab.resize(390, 800)
  arrange(tab, needs_a_trade)
  take_hint(tab)
  tab.click("Show me")
  expect hint_words(tab)[0].starts_with("Leaves 1 and 2")
  expect_one_screen(tab)
}

test "so does the news that pinned leaves weren't tried" {
  set_time_limit(120s)
  tab = open_blank_tab()
  tab.add_touch_screen()
  tab.visit("/")
  tab.resize(390, 800)
  for key in "p w p w p w p h".words() { tab.press(key) }
  wait_for_hint(tab)
  expect hint_words(tab)[1] == "Pinned leaves weren't tried."
  expect_one_screen(tab)
}
