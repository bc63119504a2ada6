// How angles are put into words.
import ../rules/leaf { Tilt, Turn }

const compass_points = ["N", "NE", "E", "SE", "S", "SW", "W", "NW"]

pub fn turn(degrees: Turn) -> Text { "{degrees}° {compass_points[(degrees + 22) / 45 % 8]}" }

pub fn tilt(degrees: Tilt) -> Text {
  if degrees == 0 { return "flat" }
  if degrees > 0 { "{degrees}° up" } else { "{-degrees}° down" }
}

expect turn(22) == "22° N" and turn(23) == "23° NE" and turn(270) == "270° W"
expect turn(337) == "337° NW" and turn(338) == "338° N"
expect tilt(0) == "flat" and tilt(5) == "5° up" and tilt(-5) == "5° down"
