import test_tabs { BrowserTab, css, open_blank_tab, open_tab, wait }
import ../helpers {
  arrange, expect_one_screen, hint_words, needs_a_trade, open_phone, open_window, run_day,
  take_hint, wait_for_hint,
}

with test_tabs

fn expect_hint_fits(tab: BrowserTab) {
  expect_one_screen(tab, 800, also: [css(".hint")])
  expect not tab.overflows_horizontally(css("html, .hint"))
}

test "on a phone, H brings a hint onto the screen with the picture, and sowing clears it" {
  set_time_limit(300s)
  tab = open_window(390, 800)
  tab.click("Crowded Corner")
  tab.press("h")
  wait_for_hint(tab)
  tab.press("h")
  expect hint_words(tab) == [
    "Leaf 5 has a better place. The plant could catch 3,953 rays.",
    "Put leaf 5 at 165° S, 15° down.",
  ]
  expect_hint_fits(tab)

  tab.click("Wild Patch")
  take_hint(tab)
  expect hint_words(tab)[0].ends_with("The plant could catch 3,078 rays.")
  tab.click("Sow another")
  expect tab.is_visible("Dig up this seedling?")
  tab.click("Dig it up")
  expect hint_words(tab).is_empty() and tab.is_enabled("Hint")
  run_day(tab)
  expect tab.texts(css(".record")) == ["Your best is {tab.texts(css(".total strong"))[0]}."]
}

test "a trade's longer words fit a phone too, though a touch screen has larger controls" {
  set_time_limit(120s)
  tab = open_window(390, 800, has_touch: each(false, true))
  arrange(tab, needs_a_trade)
  take_hint(tab)
  tab.click("Show me")
  expect hint_words(tab)[0].starts_with("Leaves 1 and 2")
  expect_hint_fits(tab)
}

test "so does the news that pinned leaves weren't tried" {
  set_time_limit(120s)
  tab = open_phone()
  for key in "p w p w p w p h".words() { tab.press(key) }
  wait_for_hint(tab)
  expect hint_words(tab)[1] == "Pinned leaves weren't tried."
  expect_hint_fits(tab)
}
