import test_tabs { css, open_tab }

with test_tabs

test "each plot shows its own seedling" {
  tab = open_tab("/")
  expect tab.count(css(".scene .leaf")) == 4
  tab.click("Crowded Corner")
  expect tab.count(css(".scene .leaf")) == 12
  expect tab.texts(css("nav [aria-current=true]")) == ["Crowded Corner"]
}
