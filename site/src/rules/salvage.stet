// Reading saved progress, from text that may be damaged.
import json { Json, RawJson }
import ./leaf { Pose }
import ./levels { Level }
import ./progress { Help, Progress, Record }

// Saved progress whose parts haven't been read yet, so that a bad one can't spoil the rest.
data Parts {
  last_level: RawJson?,
  wild_seed: RawJson?,
  arrangements: RawJson?,
  records: RawJson?,
  help_taken: RawJson?,
}

Parts is Json

// Reads what was saved, and leaves out only the values that can't be read.
pub fn from_text(text: Str) -> Progress? {
  claim match json.try_decode<Progress>(text) {
    some(whole) => identical(result, some(whole))
    none => if json.try_decode<Parts>(text) is some(parts) {
      identical(result, some(salvage(parts)))
    }
  }

  if json.try_decode<Progress>(text) is some(whole) { return whole }
  salvage(try json.try_decode<Parts>(text))
}

fn salvage(parts: Parts) -> Progress {
  // Whatever else is damaged, each plot's arrangement, record and help is kept if it can be read.
  claim every level: Level {
    if level != :wild or parts.wild_seed is none or value_of<Int>(parts.wild_seed) is not none {
      result.arrangements.get(level.name)
          == value_of<List<Pose>>(members(parts.arrangements).get(level.name))
        and result.records.get(level.name)
          == value_of<Record>(members(parts.records).get(level.name))
        and result.help_taken.get(level.name)
          == value_of<Help>(members(parts.help_taken).get(level.name))
    }
  }

  // A wild record is never kept for another seedling than its own.
  claim match value_of<Int>(parts.wild_seed) {
    some(seed) => result.wild_seed == seed
    none => parts.wild_seed is none
      or (result.record(:wild) is none
        and result.arrangement(:wild) is none
        and result.help(:wild) == Help {})
  }

  var kept = Progress {
    arrangements: readable<List<Pose>>(parts.arrangements),
    records: readable<Record>(parts.records),
    help_taken: readable<Help>(parts.help_taken),
  }

  if value_of<Text>(parts.last_level) is some(name) { kept.last_level = name }
  if value_of<Int>(parts.wild_seed) is some(seed) {
    kept.wild_seed = seed
  } else if parts.wild_seed is not none {
    // The wild seedling can't be grown again without its seed.
    kept.clear_wild_patch()
  }

  kept
}

fn value_of<T: Json + Owned>(part: RawJson?) -> T? { json.try_decode<T>((try part).text()) }

fn members(part: RawJson?) -> Map<Text, RawJson> { value_of<Map<Text, RawJson>>(part) else Map() }

fn readable<T: Json + Owned>(part: RawJson?) -> Map<Text, T> {
  claim every name: Text {
    identical(result.get(name), value_of<T>(members(part).get(name)))
  }

  var values = Map<Text, T>()
  for name, member in members(part) {
    if value_of<T>(member) is some(value) { values[name] = value }
  }

  values
}
