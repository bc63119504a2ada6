import ../rules/day
import ../rules/leaf { Leaf, Pose }

fn lightness(color: Color) -> F64 { color.to_oklab().0 }

test "more light always gives a lighter color" {
  percent = F64(each(0..20)) * 5.0
  expect lightness(of_share(percent / 100.0)) < lightness(of_share((percent + 5.0) / 100.0))
}

test "a leaf of any size is gold if it lies flat in the open, and dark under another" {
  length = each(70.0, 130.0)
  top = Leaf { outline: :oval, height: 200.0, stalk: 20.0, length, width: 0.7 * length }
  plot = Plot { leaves: [Leaf { ..top, height: 199.0 }, top], season: each(Season.all) }
  tints = of_leaves(plot, day.run(plot, [Pose { turn: 30 }, Pose { turn: 30 }]).score)
  expect lightness(tints[1]) > lightness(of_share(0.95))
  expect lightness(tints[0]) < lightness(of_share(0.1))
}
