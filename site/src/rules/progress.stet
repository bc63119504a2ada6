// What's kept between visits, and the rules for changing it.
import json { Json }
import ./challenge { Challenge, Stars }
import ./day { Day }
import ./leaf { Pose }
import ./levels { Level }

pub type HintCount = Int where it >= 0

// The help that a player has had in a plot. The answer is the best arrangement that the page found.
pub data Help { hints: HintCount = 0, has_seen_answer: Bool = false }
pub Help is Json

// A player's best day in a plot, and the help that had been taken when it started.
pub data Record { poses: List<Pose>, total: Int, stars: Stars, help: Help = Help {} }
pub Record is Json

pub fn Record.of(played: Day, challenge: Challenge) -> Record {
  claim result.poses == played.poses and result.total == played.score.total
  claim result.stars == challenge.stars_for(result.total)

  total = played.score.total
  Record { poses: played.poses, total, stars: challenge.stars_for(total) }
}

// The maps go by a level's name.
pub data Progress {
  last_level: Text = "",
  wild_seed: Int = 1,
  arrangements: Map<Text, List<Pose>> = Map(),
  records: Map<Text, Record> = Map(),
  help_taken: Map<Text, Help> = Map(),
}

pub Progress is Json

// What's saved may have come from another version of the page, with other seedlings. Unless it has
// a pose for each leaf, it's treated as if it weren't there.
fn leaf_count(level: Level, seed: Int) -> Size { levels.plot_for(level, seed).leaves.size }

pub fn Progress.arrangement(self, level: Level) -> List<Pose>? {
  claim match @arrangements.get(level.name) {
    some(poses) if poses.size == levels.plot_for(level, @wild_seed).leaves.size => result == poses
    else => result is none
  }

  poses = try @arrangements.get(level.name)
  if poses.size == leaf_count(level, @wild_seed) { poses } else { none }
}

pub fn Progress.record(self, level: Level) -> Record? {
  claim match @records.get(level.name) {
    some(kept) if kept.poses.size == levels.plot_for(level, @wild_seed).leaves.size =>
      result == kept
    else => result is none
  }

  kept = try @records.get(level.name)
  if kept.poses.size == leaf_count(level, @wild_seed) { kept } else { none }
}

pub fn Progress.help(self, level: Level) -> Help {
  claim match @help_taken.get(level.name) {
    some(taken) => result == taken
    none => result.hints == 0 and not result.has_seen_answer
  }

  @help_taken.get(level.name) else Help {}
}

// Here and below, `seed` is the wild seed that the player saw. Another tab may have sown since.
fn Progress.has_dug_up(self, level: Level, seed: Int) -> Bool {
  level == :wild and seed != @wild_seed
}

// `seen` is the saved arrangement that the player moved from. Another tab may have moved since.
pub fn Progress.arrange(edit self, level: Level, seed: Int, seen: List<Pose>?, poses: List<Pose>) {
  // Work that the player hasn't seen is never replaced, and any other move is saved.
  claim match (old self).arrangement(level) {
    _ if level == :wild and seed != old @wild_seed => identical(self, old self)
    some(work) if seen != work => identical(self, old self)
    else => @arrangements.get(level.name) == poses
  }

  claim every other: Text {
    other == level.name or @arrangements.get(other) == (old @arrangements).get(other)
  }

  claim identical(self, Progress { ..old self, arrangements: @arrangements })

  if @has_dug_up(level, seed) { return }
  if @arrangement(level) is some(work) and seen != work { return }
  @arrangements[level.name] = poses
}

// `more` is added to whatever help is saved, which may have been taken in another tab.
pub fn Progress.add_help(edit self, level: Level, seed: Int, more: Help) {
  spec before = (old self).help(level)
  claim if level == :wild and seed != old @wild_seed {
    identical(self, old self)
  } else {
    @help(level).hints == min(before.hints + more.hints, Int.max_value())
      and @help(level).has_seen_answer == (before.has_seen_answer or more.has_seen_answer)
  }

  // Later help changes no best day, and nor does it touch another plot.
  claim identical(self, Progress { ..old self, help_taken: @help_taken })
  claim every other: Text {
    other == level.name or @help_taken.get(other) == (old @help_taken).get(other)
  }

  if @has_dug_up(level, seed) { return }
  taken = @help(level)
  @help_taken[level.name] = Help {
    // Only a hand edit could leave a count that's too large to add to.
    hints: taken.hints.checked_add(more.hints) else Int.max_value(),
    has_seen_answer: taken.has_seen_answer or more.has_seen_answer,
  }
}

// What an arrangement really scores, whatever total was saved with it.
spec fn worth(level: Level, seed: Int, poses: List<Pose>) -> Int {
  day.run(levels.plot_for(level, seed), poses).score.total
}

// The day gets the help that's saved, since the tab that ran it may not have heard of it all.
pub fn Progress.offer_record(edit self, level: Level, seed: Int, record: Record) {
  // A worse day never replaces a better one, and only a record that's shown can keep a day out.
  claim match (old self).record(level) {
    _ if level == :wild and seed != old @wild_seed => identical(self, old self)
    some(before) if worth(level, @wild_seed, before.poses) >= record.total =>
      identical(self, old self)
    else => @records.get(level.name) == Record { ..record, help: (old self).help(level) }
  }

  // A day never becomes the best with less help than had been taken.
  claim if @record(level) is some(kept) and (old self).record(level) != kept {
    kept.help.hints >= (old self).help(level).hints
      and (kept.help.has_seen_answer or not (old self).help(level).has_seen_answer)
  }

  // Whatever was saved, a real day leaves an arrangement that's as good as both it and the old one.
  claim if (level != :wild or seed == @wild_seed)
      and record.poses.size == leaf_count(level, @wild_seed)
      and record.total == worth(level, @wild_seed, record.poses) {
    @record(level) is some(kept)
      and worth(level, @wild_seed, kept.poses) >= record.total
      and if (old self).record(level) is some(before) {
        worth(level, @wild_seed, kept.poses) >= worth(level, @wild_seed, before.poses)
      }
  }

  // No other plot's record is touched, and nor is anything else.
  claim every other: Text {
    other == level.name or @records.get(other) == (old @records).get(other)
  }

  claim identical(self, Progress { ..old self, records: @records })

  if @has_dug_up(level, seed) { return }
  if @replay(level) is some(best) and best.score.total >= record.total { return }
  @records[level.name] = Record { ..record, help: @help(level) }
}

// The day that a record's arrangement really has.
fn Progress.replay(self, level: Level) -> Day? {
  day.run(levels.plot_for(level, @wild_seed), (try @record(level)).poses)
}

// `challenge` has to be this plot's.
pub fn Progress.score_again(edit self, level: Level, seed: Int, challenge: Challenge) {
  // A record keeps its poses and its help, and gets its true total and stars, higher or lower.
  claim match (old self).record(level) {
    some(before) if level != :wild or seed == old @wild_seed => @record(level) is some(kept)
      and kept.poses == before.poses
      and kept.help == before.help
      and kept.total == worth(level, @wild_seed, before.poses)
      and kept.stars == challenge.stars_for(kept.total)
    else => identical(self, old self)
  }

  claim every other: Text {
    other == level.name or @records.get(other) == (old @records).get(other)
  }

  claim identical(self, Progress { ..old self, records: @records })

  if @has_dug_up(level, seed) { return }
  if @record(level) is some(saved) and @replay(level) is some(best) {
    @records[level.name] = Record { ..Record.of(best, challenge), help: saved.help }
  }
}

// What was done with the old seedling would mean nothing on the new one.
pub fn Progress.sow(edit self, seed: Int, next_seed: Int) {
  // Only the seedling that the player chose to dig up is ever dug up.
  claim if seed == old @wild_seed {
    @wild_seed == next_seed
      and @arrangement(:wild) is none
      and @record(:wild) is none
      and @help(:wild) == Help {}
  } else {
    identical(self, old self)
  }

  claim every level: Level {
    if level != :wild {
      @arrangements.get(level.name) == (old @arrangements).get(level.name)
        and @records.get(level.name) == (old @records).get(level.name)
        and @help_taken.get(level.name) == (old @help_taken).get(level.name)
    }
  }

  if @has_dug_up(:wild, seed) { return }
  @wild_seed = next_seed
  @clear_wild_patch()
}

// Forgets all that was done with the wild seedling.
pub fn Progress.clear_wild_patch(edit self) {
  _ = @arrangements.swap_remove(Level.wild.name)
  _ = @records.swap_remove(Level.wild.name)
  _ = @help_taken.swap_remove(Level.wild.name)
}
