// How angles and scores are put into words.
import ../rules/challenge { Challenge }
import ../rules/day { Loss }
import ../rules/hint { Hint }
import ../rules/leaf { Tilt, Turn }
import ../rules/progress { Help }

const compass_points = ["N", "NE", "E", "SE", "S", "SW", "W", "NW"]

pub fn turn(degrees: Turn) -> Text { "{degrees}° {compass_points[(degrees + 22) / 45 % 8]}" }

pub fn tilt(degrees: Tilt) -> Text {
  if degrees == 0 { return "flat" }
  if degrees > 0 { "{degrees}° up" } else { "{-degrees}° down" }
}

pub fn rays(count: Int) -> Text {
  "{count.with_commas()} {if count == 1 { "ray" } else { "rays" }}"
}

pub fn change(gain: Int) -> Text {
  if gain == 0 { return "the same as the day before" }
  "{gain.abs().with_commas()} {if gain > 0 { "more" } else { "fewer" }} than the day before"
}

pub fn against_spiral(total: Int, spiral: Int) -> Text {
  if total == spiral { return "Just as much light as the spiral" }
  (gap, way) = ((total - spiral).abs(), if total > spiral { "more" } else { "less" })
  percent = 100.0 * F64(gap) / F64(max(spiral, 1))
  if percent < 0.1 { return "{rays(gap)} {way} than the spiral" }
  "{percent.to_fixed(1)}% {way} light than the spiral"
}

pub fn verdict(total: Int, challenge: Challenge) -> Text {
  best = challenge.best.score.total
  compared = against_spiral(total, challenge.spiral.score.total)
  match challenge.stars_for(total) {
    3 if total > best => "You beat the page's best by {rays(total - best)}! {compared}."
    3 => "You matched the page's best! {compared}."
    2 => "Goal reached! {compared}, and {rays(best - total)} short of the page's best."
    else => "{compared}, and {rays(challenge.goal - total)} short of the goal."
  }
}

pub fn best_day(total: Int, help: Help) -> Text {
  start = "Your best is {total.with_commas()}"
  if help.has_seen_answer { return "{start}, after seeing the answer." }
  if help.hints > 0 { "{start}, with {help.hints.with_noun("hint", "hints")}." } else { "{start}." }
}

pub fn promise(hint: Hint) -> Text {
  numbers = hint.leaves.map(leaf => "{leaf + 1}").join(" and ")
  news = if hint.leaves.size == 1 {
    "Leaf {numbers} has a better place."
  } else {
    "Leaves {numbers} have better places."
  }

  "{news} The plant could catch {rays(hint.total)}."
}

pub fn places(hint: Hint) -> Text {
  parts = hint.leaves.map(leaf => {
    pose = hint.poses[leaf]
    "leaf {leaf + 1} at {turn(pose.turn)}, {tilt(pose.tilt)}"
  })

  "Put {parts.join(", and ")}."
}

pub fn hour(time: Int, caught: Int?, spiral: Int?) -> Text {
  ours = caught.map(count => ", {rays(count)}") else ""
  theirs = spiral.map(count => ", spiral {count.with_commas()}") else ""
  "{time}:00{ours}{theirs}"
}

// Names whatever took the most from a leaf.
pub fn worst_loss(loss: Loss) -> Text {
  most = loss.to_leaves.max() else 0
  if loss.to_scenery > most {
    return "It lost most to the surroundings: {rays(loss.to_scenery)}."
  }

  if most > 0 and loss.to_leaves.find(most) is some(thief) {
    return "It lost most to leaf {thief + 1}: {rays(most)}."
  }

  "Nothing shaded it all day."
}
