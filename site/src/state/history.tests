import random
import test_tabs { css, open_tab, wait }
import ../helpers { Unmeasured, readings, save_text }
import ../views/layout { Layout }

with test_tabs, Layout = Unmeasured {}

test "starting over can still be undone after a look at another plot, in this tab or another" {
  set_time_limit(120s)
  (tab, other) = (open_tab("/"), open_tab("/"))
  tab.type("Turn", "77")
  tab.click("Start over")
  looker = each(other, tab)
  looker.click("Open Bed")
  looker.click("First Leaves")
  wait(100ms)
  expect tab.is_enabled("Undo")
  tab.click("Undo")
  expect readings(tab)[1] == "77° E"
}

// The turns that one tab has given to a plot's lowest leaf, and which of them it left the leaf at.
data Versions { turns: List<Int>, at: Int = 0 }

test "each tab can undo and redo all its moves in a plot, whenever that's as the tab left it" {
  set_time_limit(400s)
  var rng = random.new(each(0..3))
  (tabs, plots) = ([open_tab("/"), open_tab("/")], ["First Leaves", "Open Bed"])
  var open_plots = [0, 0], turns = [290, 290], known = Map<(Int, Int), Versions>()
  for _ in 0..60 {
    who = rng.below(2)
    tab = tabs[who]
    if rng.below(5) == 0 {
      open_plots[who] = 1 - open_plots[who]
      tab.click(plots[open_plots[who]])
    }

    here = open_plots[who]
    var own = known.get((who, here)) else Versions { turns: [290] }
    if own.turns[own.at] != turns[here] { own = Versions { turns: [turns[here]] } }
    (has_earlier, has_later) = (own.at > 0, own.at < own.turns.size - 1)
    expect tab.value("Turn") == "{turns[here]}"
    expect tab.is_enabled("Undo") == has_earlier and tab.is_enabled("Redo") == has_later

    match rng.below(6) {
      0 | 1 if has_earlier => {
        tab.click("Undo")
        own.at -= 1
      }
      2 | 3 if has_later => {
        tab.click("Redo")
        own.at += 1
      }
      4 if turns[here] != 290 => {
        tab.click("Start over")
        own = own.followed_by(290)
      }
      else => {
        tab.press_in("The garden", "right")
        own = own.followed_by((turns[here] + 5) % 360)
      }
    }

    turns[here] = own.turns[own.at]
    known[(who, here)] = own
    wait(10ms)
  }
}

fn Versions.followed_by(self, turn: Int) -> Versions {
  Versions { turns: @turns[..@at + 1] + [turn], at: @at + 1 }
}

// Both seedlings have as many leaves, and both are huddled, so the poses can't tell them apart.
test "neither Undo nor a move that's under way carries over to a seedling that another tab sows" {
  set_time_limit(120s)
  size = levels.plot_for(:wild, 1).leaves.size
  seed = (List
      .filled_by(50, i => i + 2)
      .first_where(it => levels.plot_for(:wild, it).leaves.size == size))
    else panic("there's no such seedling")
  tab = open_tab("/")
  tab.click("Wild Patch")
  tab.type("Turn", "10")
  tab.click("Start over")
  tab.type("Turn", "20")
  save_text(tab, "\{\"wild_seed\":{seed}\}")
  wait(100ms)
  expect readings(tab)[1] == "290° W" and tab.is_disabled("Undo")
}
