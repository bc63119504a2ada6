// Who gets each ray, and how the rays add up. Surfaces are numbered with the plant's own leaves
// first, and then whatever else stands in the garden.
import ./beam { Crossing, ray_count }

// Where a ray ends.
pub data Hit { surface: Size, distance: Int }

// The rule itself, which doesn't mention hits. A ray ends on a surface if it meets no other sooner,
// and meets none that's listed earlier in the same place.
pub spec fn ends_on(crossings: [List<Crossing>], ray: Int, surface: Int) -> Bool {
  0 <= surface < crossings.size and any crossing in crossings[surface] {
    crossing.ray == ray and every other, met in crossings {
      every rival in met {
        if rival.ray == ray { (crossing.distance, surface) <= (rival.distance, other) }
      }
    }
  }
}

pub spec fn rays_caught(crossings: [List<Crossing>], leaf: Int) -> Int {
  range_list(0, ray_count).count(ray => ends_on(crossings, ray, leaf))
}

pub proof fn no_ray_feeds_two_leaves(crossings: [List<Crossing>], ray: Int, one: Int, other: Int) {
  claim if ends_on(crossings, ray, one) and ends_on(crossings, ray, other) { one == other }
}

// Whether each ray ends on the first surface that it meets, and nowhere if it meets none.
pub spec fn are_first_hits(hits: [Hit?], crossings: [List<Crossing>]) -> Bool {
  hits.size == ray_count and are_real(hits, crossings) and every surface, met in crossings {
    every crossing in met { is_stopped_by(hits, surface, crossing) }
  }
}

// A ray only ends on a surface that it really meets, and at the place where it meets it.
spec fn are_real(hits: [Hit?], crossings: [List<Crossing>]) -> Bool {
  every ray, end in hits {
    if end is some(hit) {
      hit.surface < crossings.size and any crossing in crossings[hit.surface] {
        crossing.ray == ray and crossing.distance == hit.distance
      }
    }
  }
}

// The crossing's ray ends there, or sooner. In a dead heat, the surface that's listed first wins.
spec fn is_stopped_by(hits: [Hit?], surface: Int, crossing: Crossing) -> Bool {
  hits[crossing.ray] is some(hit)
    and hit.distance <= crossing.distance
    and if hit.distance == crossing.distance { hit.surface <= surface }
}

// `crossings` has a list for each surface.
pub fn first_hits(crossings: [List<Crossing>]) -> List<Hit?> {
  claim are_first_hits(result, crossings)

  var hits = List<Hit?>.filled(ray_count, none)
  for surface, met in crossings {
    for crossing in met {
      if hits[crossing.ray] is some(hit) and hit.distance <= crossing.distance { continue }
      hits[crossing.ray] = Hit { surface, distance: crossing.distance }
    }
  }

  hits
}

pub proof fn hits_follow_the_rule(hits: [Hit?], crossings: [List<Crossing>], surface: Int) {
  require are_first_hits(hits, crossings)
  claim every ray, end in hits {
    ends_on(crossings, ray, surface) == (end is some(hit) and hit.surface == surface)
  }

  claim rays_caught(crossings, surface)
    == hits.count(end => end is some(hit) and hit.surface == surface)
}

// The rays that a leaf catches can be counted among its own crossings, since none is there twice.
pub proof fn caught_among_crossings(crossings: [List<Crossing>], leaf: Int) {
  require 0 <= leaf < crossings.size and beam.are_in_order(crossings[leaf])
  claim rays_caught(crossings, leaf)
    == crossings[leaf].count(it => ends_on(crossings, it.ray, leaf))

  count_by_ray(crossings[leaf], ray => ends_on(crossings, ray, leaf))
}

proof fn count_by_ray(met: [Crossing], is_counted: fn(Int) -> Bool) {
  require beam.are_in_order(met)
  claim met.count(it => is_counted(it.ray))
    == range_list(0, ray_count).count(ray => is_counted(ray) and met.any(it => it.ray == ray))

  last = met.last() else return
  rest = met[..met.size - 1]
  count_by_ray(rest, is_counted)
  count_differs_at(
    range_list(0, ray_count),
    last.ray,
    ray => is_counted(ray) and met.any(it => it.ray == ray),
    ray => is_counted(ray) and rest.any(it => it.ray == ray),
  )
}

// The light that a plant caught, at one point for each ray.
pub type Score { pub readonly by_leaf: List<Int>, pub readonly total: Int }
  // The leaves' scores add up exactly to the plant's.
  claim @total == @by_leaf.sum()
  claim every points in @by_leaf { points >= 0 }

pub fn Score.zero(leaf_count: Size) -> Score {
  claim result.total == 0 and result.by_leaf == List.filled(leaf_count, 0)

  Score { by_leaf: List.filled(leaf_count, 0), total: 0 }
}

// Whether each leaf scores just the rays that end on it. So no ray is counted twice, and none that
// ends on a fence or a neighbor is counted at all.
pub spec fn is_score_of(score: Score, hits: [Hit?]) -> Bool {
  score.total == hits.count(end => end is some(hit) and hit.surface < score.by_leaf.size)
    and every leaf, points in score.by_leaf {
      points == hits.count(end => end is some(hit) and hit.surface == leaf)
    }
}

pub fn Score.of(hits: [Hit?], leaf_count: Size) -> Score {
  claim result.by_leaf.size == leaf_count and is_score_of(result, hits)

  var by_leaf = List.filled(leaf_count, 0), total = 0
  for end in hits {
    if end is some(hit) and hit.surface < leaf_count {
      by_leaf[hit.surface] += 1
      total += 1
    }
  }

  Score { by_leaf, total }
}

pub fn Score.plus(self, other: Score) -> Score {
  require other.by_leaf.size == @by_leaf.size
  claim result.total == @total + other.total and result.by_leaf.size == @by_leaf.size
  claim every leaf, points in result.by_leaf { points == @by_leaf[leaf] + other.by_leaf[leaf] }

  var by_leaf = List<Int>()
  for leaf, points in @by_leaf { by_leaf.push(points + other.by_leaf[leaf]) }
  Score { by_leaf, total: @total + other.total }
}
