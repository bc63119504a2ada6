// What's kept between visits.
import json { Json }
import ./challenge { Stars }
import ./leaf { Pose }
import ./levels { Level }

// A player's best day in a plot.
pub data Record { poses: List<Pose>, total: Int, stars: Stars }
pub Record is Json

// The maps go by a level's name.
pub data Progress {
  last_level: Text = "",
  wild_seed: Int = 1,
  arrangements: Map<Text, List<Pose>> = Map(),
  records: Map<Text, Record> = Map(),
}

pub Progress is Json

// What's saved may have come from another version of the page, with other seedlings. Unless it has
// a pose for each leaf, it's treated as if it weren't there.
fn leaf_count(level: Level, seed: Int) -> Size { levels.plot_for(level, seed).leaves.size }

pub fn Progress.arrangement(self, level: Level) -> List<Pose>? {
  claim match @arrangements.get(level.name) {
    some(poses) if poses.size == levels.plot_for(level, @wild_seed).leaves.size => result == poses
    else => result is none
  }

  poses = try @arrangements.get(level.name)
  if poses.size == leaf_count(level, @wild_seed) { poses } else { none }
}

pub fn Progress.record(self, level: Level) -> Record? {
  claim match @records.get(level.name) {
    some(kept) if kept.poses.size == levels.plot_for(level, @wild_seed).leaves.size => result == kept
    else => result is none
  }

  kept = try @records.get(level.name)
  if kept.poses.size == leaf_count(level, @wild_seed) { kept } else { none }
}

pub fn Progress.offer_record(edit self, level: Level, record: Record) {
  // A worse day never replaces a better one, and only a record that's shown can keep a day out.
  claim match (old self).record(level) {
    some(before) if before.total >= record.total => identical(self, old self)
    else => @records.get(level.name) == record
  }

  // No other plot's record is touched, and nor is anything else.
  claim every other, before in old @records { other == level.name or @records.get(other) == before }
  claim every other, _ in @records { other == level.name or (old @records).has(other) }
  claim identical(self, Progress { ..old self, records: @records })

  if @record(level) is some(best) and best.total >= record.total { return }
  @records[level.name] = record
}

// What was done with the old seedling would mean nothing on the new one.
pub fn Progress.sow(edit self, seed: Int) {
  claim @wild_seed == seed and @arrangement(:wild) is none and @record(:wild) is none
  claim every level: Level {
    if level != :wild {
      @arrangements.get(level.name) == (old @arrangements).get(level.name)
        and @records.get(level.name) == (old @records).get(level.name)
    }
  }

  @wild_seed = seed
  _ = @arrangements.swap_remove(Level.wild.name)
  _ = @records.swap_remove(Level.wild.name)
}
