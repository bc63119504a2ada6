// The player's progress, which is saved in the browser and shared by its tabs.
import storage
import ../rules/challenge { Challenge }
import ../rules/leaf { Pose }
import ../rules/levels { Level }
import ../rules/progress { Help, Progress, Record }
import ../rules/salvage

live slot = storage.slot("progress", Progress {}, from_text: salvage.from_text)

pub live last_level = Level.from_name(@slot.value.last_level) else Level.sprout
pub live wild_seed = @slot.value.wild_seed

pub fn arrangement(level: Level) -> List<Pose>? { @slot.value.arrangement(level) }
pub fn record(level: Level) -> Record? { @slot.value.record(level) }
pub fn help(level: Level) -> Help { @slot.value.help(level) }

// A tab that was frozen may not have heard what the others saved.
pub fn catch_up() { @slot.read_again() }

pub fn visit(level: Level) { @slot.change(it => it.last_level = level.name) }

pub fn set_arrangement(level: Level, poses: List<Pose>) {
  (seed, seen) = (@wild_seed, arrangement(level))
  @slot.change(it => it.arrange(level, seed, seen, poses))
}

pub fn offer_record(level: Level, day: Record) {
  seed = @wild_seed
  @slot.change(it => it.offer_record(level, seed, day))
}

// Nothing is written unless the record is false, since a write could cross with another tab's.
pub fn score_again(level: Level, challenge: Challenge) {
  var mended = copy @slot.value
  mended.score_again(level, @wild_seed, challenge)
  if mended == @slot.value { return }

  seed = @wild_seed
  @slot.change(it => it.score_again(level, seed, challenge))
}

pub fn add_help(level: Level, seed: Int, more: Help) {
  @slot.change(it => it.add_help(level, seed, more))
}

pub fn sow(seed: Int, next_seed: Int) { @slot.change(it => it.sow(seed, next_seed)) }
