// SVG paints one whole shape over another, so this works out which parts of the seedling go first,
// and where a leaf needs a hole for an earlier one to show through.
import ../rules/beam { Beam }
import ../rules/leaf { Placed }
import ../rules/space { Frame, Surface, Vector }
import ./shadows

// A leaf, or the length of stem that's just below it. The last length goes on up to the bud.
pub type Part = leaf(Int) | stem(Int)

const bud_gap = 22.0

// The two ends of a length of stem.
pub fn stem_ends(leaves: [Placed], index: Int) -> (Vector, Vector) {
  bottom = if index == 0 { Vector {} } else { leaves[index - 1].joint }
  (bottom, leaves.get(index)?.joint else (bottom + Vector { z: bud_gap }))
}

// Each part comes after those that it hides. Where leaves cut through each other no order is right,
// and this picks one that leaves little for `holes` to put right.
pub fn back_to_front(leaves: [Placed], eye_frame: Frame) -> List<Part> {
  var parts: List<Part> = [:stem(0)]
  for i in 0..leaves.size { parts += [:leaf(i), :stem(i + 1)] }

  hides = overlaps(parts.map(part => surface_of(part, leaves, eye_frame)), eye_frame)
  var waiting = List.filled_by(parts.size, i => i), ordered = List<Part>()
  while waiting.min_by(part => waiting.sum(other => hides[part][other])) is some(next) {
    ordered.push(parts[next])
    waiting.retain(part => part != next)
  }

  ordered
}

// For each pair of leaves, the hole that the first needs for the second to show through, which may
// be empty. It's as much of the second as is nearer the eye, if that's painted earlier. So nothing
// is painted over the nearest leaf, whatever the order.
pub fn holes(leaves: [Placed], order: [Part], eye_frame: Frame) -> List<List<List<Vector>>> {
  blades = leaves.map(placed => placed.blade())
  var outlines = List.filled(leaves.size, List.filled(leaves.size, List<Vector>()))
  var painted = List<Int>()
  for part in order {
    :leaf(i) = part else continue
    ways = [leaves[i].frame.toward, leaves[i].frame.right]
    with_stalk = blades[i].corners + [leaves[i].joint]
    for earlier in painted {
      // What hides a leaf is what would shade it, if the sun were where the eye is.
      outline = shadows.cast(blades[earlier], blades[i], eye_frame.toward)

      // A hole is slow to draw, and many would miss the leaf.
      if ways.any(way => are_apart(outline, with_stalk, way)) { continue }
      outlines[i][earlier] = outline
    }

    painted.push(i)
  }

  outlines
}

// Whether there's a gap between two shapes, as you go in some direction.
fn are_apart(one: [Vector], other: [Vector], direction: Vector) -> Bool {
  (ones, others) = (one.map(it => it.dot(direction)), other.map(it => it.dot(direction)))
  (some(low), some(high)) = (others.min(), others.max()) else return true
  ones.all(it => it < low) or ones.all(it => it > high)
}

// A length of stem counts as a strip that faces the eye.
fn surface_of(part: Part, leaves: [Placed], eye_frame: Frame) -> Surface {
  match part {
    :leaf(i) => leaves[i].blade()
    :stem(i) => {
      (bottom, top) = stem_ends(leaves, i)
      half = eye_frame.right * 6.0
      Surface {
        corners: [bottom - half, bottom + half, top + half, top - half],
        normal: eye_frame.right.cross(Vector { z: 1.0 }),
      }
    }
  }
}

// For each pair of surfaces, on how many lines of sight the first is in front of the second.
fn overlaps(surfaces: [Surface], eye_frame: Frame) -> List<List<Int>> {
  sight = Beam { frame: eye_frame, spacing: 4.5 }
  var hides = List.filled(surfaces.size, List.filled(surfaces.size, 0))
  var met = Map<Int, List<(Int, Int)>>()
  for i, surface in surfaces {
    for crossing in sight.crossings(surface) {
      edit on_line = met.get_or_insert(crossing.ray, [])
      for (other, distance) in on_line {
        if crossing.distance < distance { hides[i][other] += 1 } else { hides[other][i] += 1 }
      }

      on_line.push((i, crossing.distance))
    }
  }

  hides
}
