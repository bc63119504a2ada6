// SVG paints one whole shape over another, so this works out which parts of the seedling go first.
import ../rules/beam { Beam }
import ../rules/leaf { Placed }
import ../rules/space { Frame, Surface, Vector }

// A leaf, or the length of stem that's just below it. The last length goes on up to the bud.
pub type Part = leaf(Int) | stem(Int)

const bud_gap = 22.0

// The two ends of a length of stem.
pub fn stem_ends(leaves: [Placed], index: Int) -> (Vector, Vector) {
  bottom = if index == 0 { Vector {} } else { leaves[index - 1].joint }
  (bottom, leaves.get(index)?.joint else (bottom + Vector { z: bud_gap }))
}

// Each part comes after those that it hides. Where leaves cut through each other no order is right,
// and this picks one that's wrong over a small area.
pub fn back_to_front(leaves: [Placed], eye: Frame) -> List<Part> {
  var parts: List<Part> = [:stem(0)]
  for i in 0..leaves.size { parts += [:leaf(i), :stem(i + 1)] }

  hides = overlaps(parts.map(part => surface_of(part, leaves, eye)), eye)
  var waiting = List.filled_by(parts.size, i => i), ordered = List<Part>()
  while waiting.min_by(part => waiting.sum(other => hides[part][other])) is some(next) {
    ordered.push(parts[next])
    waiting.retain(part => part != next)
  }

  ordered
}

// A length of stem counts as a strip that faces the eye.
fn surface_of(part: Part, leaves: [Placed], eye: Frame) -> Surface {
  match part {
    :leaf(i) => leaves[i].blade()
    :stem(i) => {
      (bottom, top) = stem_ends(leaves, i)
      half = eye.right * 6.0
      Surface {
        corners: [bottom - half, bottom + half, top + half, top - half],
        normal: eye.right.cross(Vector { z: 1.0 }),
      }
    }
  }
}

// For each pair of surfaces, on how many lines of sight the first is in front of the second.
fn overlaps(surfaces: [Surface], eye: Frame) -> List<List<Int>> {
  sight = Beam { frame: eye, spacing: 4.5 }
  var hides = List.filled(surfaces.size, List.filled(surfaces.size, 0))
  var met = Map<Int, List<(Int, Int)>>()
  for i, surface in surfaces {
    for crossing in sight.crossings(surface) {
      edit on_line = met.get_or_insert(crossing.ray, [])
      for (other, distance) in on_line {
        if crossing.distance < distance { hides[i][other] += 1 } else { hides[other][i] += 1 }
      }

      on_line.push((i, crossing.distance))
    }
  }

  hides
}
