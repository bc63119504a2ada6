// What's kept between visits.
import json { Json }
import ./challenge { Stars }
import ./leaf { Pose }
import ./levels { Level }

// A player's best day in a plot.
pub data Record { poses: List<Pose>, total: Int, stars: Stars }
pub Record is Json

// The maps go by a level's name.
pub data Progress {
  last_level: Text = "",
  wild_seed: Int = 1,
  arrangements: Map<Text, List<Pose>> = Map(),
  records: Map<Text, Record> = Map(),
}

pub Progress is Json

pub fn Progress.offer_record(edit self, level: Str, record: Record) {
  // A worse day never replaces a better one, and no other plot's record is touched.
  claim match (old @records).get(level) {
    some(before) if before.total >= record.total => @records.get(level) == before
    else => @records.get(level) == record
  }

  claim every other, before in old @records { other == level or @records.get(other) == before }

  if @records.get(level) is some(best) and best.total >= record.total { return }
  @records[level] = record
}

// What was done with the old seedling would mean nothing on the new one.
pub fn Progress.sow(edit self, seed: Int) {
  @wild_seed = seed
  _ = @arrangements.swap_remove(Level.wild.name)
  _ = @records.swap_remove(Level.wild.name)
}
