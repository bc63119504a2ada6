import colors
import test_tabs { css, open_tab, wait }
import ../helpers { Unmeasured, column, fills, open_desktop, readings, run_day, start_day }
import ../rules/day
import ../rules/levels
import ../rules/seedling
import ./layout { Layout }

with test_tabs, Layout = Unmeasured {}

test "the table has each leaf's figures, from the top leaf down, and their sums" {
  set_time_limit(120s)
  tab = open_tab("/")
  tab.click("Morning Fence")
  run_day(tab)
  known = day.run(levels.plot_for(:fence, 1), seedling.huddle(7))
  (stolen, blocked) =
    (known.losses.map(it => it.to_leaves.sum()), known.losses.map(it => it.to_scenery))
  expect column(tab, 2) == known.score.by_leaf.reversed() + [known.score.by_leaf.sum()]
  expect column(tab, 3) == stolen.reversed() + [stolen.sum()]
  expect column(tab, 4) == blocked.reversed() + [blocked.sum()]
  expect tab.texts(css(".total strong")) == [known.score.by_leaf.sum().with_commas()]
}

test "in the middle of a day the leaves add up to the score so far, and no losses are given" {
  tab = open_tab("/")
  tab.set_frame_rate(10)
  hours = day.run(levels.plot_for(:sprout, 1), seedling.huddle(4)).hours
  so_far = List.filled_by(4, i => hours[0].by_leaf[i] + hours[1].by_leaf[i])
  start_day(tab)
  wait(700ms)
  expect column(tab, 2) == so_far.reversed() + [so_far.sum()] and column(tab, 3).is_empty()
  expect tab.texts(css(".total strong")) == [so_far.sum().with_commas()]
}

test "a heading sorts the leaves either way, and the plant's row stays last" {
  set_time_limit(120s)
  tab = open_desktop()
  run_day(tab)
  for (leaves, caught) in [
    (["2", "3", "4", "1"], [205, 866, 1216, 1259, 3546]),
    (["1", "4", "3", "2"], [1259, 1216, 866, 205, 3546]),
  ] {
    tab.click("Caught")
    names = tab.texts(css(".ledger td:first-child"))
    expect names[..4].map(name => name.cut(' ').0) == leaves and names[4..] == ["Your plant"]
    expect column(tab, 2) == caught and tab.count(css(".outdated")) == 0
  }
}

test "an open plot has nothing blocked, and no figures before its first day" {
  tab = open_tab("/")
  expect tab.texts(css(".totals td")) == ["Your plant", "–", "–"]
}

test "a row selects its leaf, and the page says who shaded it" {
  tab = open_tab("/")
  run_day(tab)
  tab.click("Select leaf 2")
  losses = day.run(levels.plot_for(:sprout, 1), seedling.huddle(4)).losses
  expect readings(tab)[0] == "Leaf 2"
  expect tab.texts(css(".thief")) == ["It lost most to leaf 4: {losses[1].to_leaves[3]} rays."]
  tab.click("Select leaf 4")
  expect tab.texts(css(".thief")) == ["Nothing shaded it all day."]
}

test "a row's swatch has its leaf's color" {
  tab = open_tab("/")
  run_day(tab)
  for i, fill in fills(tab) {
    style = tab.attribute(css("[aria-label='Select leaf {i + 1}'] .swatch"), "style") else ""
    expect colors.parse(style.replace("background-color: ", "").replace(";", "")) == fill
  }
}
