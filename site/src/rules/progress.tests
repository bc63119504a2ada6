import ./seedling

// Every plot has an arrangement, some help and a record, and no two plots have the same.
fn full() -> Progress {
  var progress = Progress { last_level: "alley", wild_seed: 7 }
  for i, level in Level.all {
    poses = List.filled(leaf_count(level, 7), Pose { turn: i, tilt: -i })
    progress.arrange(level, 7, none, poses)
    progress.add_help(level, 7, Help { hints: i + 1, has_seen_answer: i % 2 == 0 })
    progress.offer_record(level, 7, Record { poses, total: 1000 + i, stars: i % 4 })
  }

  progress
}

// Reads the full progress back, after one of its values has been replaced.
fn read_with(path: [Str], value: Str) -> Progress? {
  var tree = json.parse(json.encode(full())).tree()
  expect tree.put_at(path, json.parse(value).tree())
  from_text(tree.json())
}

test "progress reads back as it was saved" (progress: Progress) {
  expect from_text(json.encode(progress)) == progress
}

test "a bad arrangement is all that's lost" {
  level = each(Level.all)
  bad = each(`[{"turn":999}]`, `[{"turn":1,"tilt":46}]`, `[{"turn":1.5}]`, `[{}]`, `"x"`, "null")
  var rest = full()
  _ = rest.arrangements.swap_remove(level.name)
  expect read_with(["arrangements", level.name], bad) == rest
}

test "a bad record is all that's lost" {
  level = each(Level.all)
  (field, bad) = each(
    ("stars", "4"),
    ("total", "1e99"),
    ("total", "null"),
    ("poses", `[{"turn":-1}]`),
    ("help", `{"hints":-1}`),
  )
  var rest = full()
  _ = rest.records.swap_remove(level.name)
  expect read_with(["records", level.name, field], bad) == rest
}

test "a plot's bad help is all that's lost" {
  level = each(Level.all)
  bad = each(`{"hints":-1}`, `{"hints":1.5}`, `{"has_seen_answer":3}`, `"x"`)
  var rest = full()
  _ = rest.help_taken.swap_remove(level.name)
  expect read_with(["help_taken", level.name], bad) == rest
}

test "a bad part at the top leaves the others" {
  bad = each("5", "[1]", "true")
  expect read_with(["last_level"], bad) == Progress { ..full(), last_level: "" }
  expect read_with(["arrangements"], bad) == Progress { ..full(), arrangements: Map() }
  expect read_with(["records"], bad) == Progress { ..full(), records: Map() }
  expect read_with(["help_taken"], bad) == Progress { ..full(), help_taken: Map() }
}

test "a bad seed takes the wild patch's arrangement, record and help with it, and no other's" {
  var rest = Progress { ..full(), wild_seed: 1 }
  _ = rest.arrangements.swap_remove("wild")
  _ = rest.records.swap_remove("wild")
  _ = rest.help_taken.swap_remove("wild")
  expect read_with(["wild_seed"], each(`"x"`, "1.5", "null")) == rest
}

expect from_text(each("", "not JSON", "[]", `{"records":{`)) is none

test "a tie keeps the first record, and one more ray replaces it" {
  first = Record { poses: seedling.huddle(4), total: 3546, stars: 0 }
  var progress = Progress {}
  progress.offer_record(:sprout, 1, first)
  progress.offer_record(:sprout, 1, Record { ..first, poses: first.poses.reversed() })
  expect progress.record(:sprout) == first
  progress.offer_record(:sprout, 1, Record { ..first, total: 3547 })
  expect progress.record(:sprout)?.total == 3547
}

test "a best day has the help from before it, and none from later or from an equal day" {
  first = Record { poses: seedling.huddle(4), total: 3546, stars: 0 }
  var progress = Progress {}
  progress.add_help(:sprout, 1, Help { hints: 1 })
  progress.offer_record(:sprout, 1, first)
  progress.add_help(:sprout, 1, Help { has_seen_answer: true })
  progress.add_help(:sprout, 1, Help { hints: 1 })
  progress.offer_record(:sprout, 1, first)
  expect progress.record(:sprout)?.help == Help { hints: 1 }
  progress.offer_record(:sprout, 1, Record { ..first, total: 3547 })
  expect progress.record(:sprout)?.help == Help { hints: 2, has_seen_answer: true }
  expect progress.help(:open_bed) == Help {}
}

test "digging up the wild seedling clears its help, and help that comes late isn't the next one's" {
  var progress = full()
  progress.sow(7, 8)
  progress.add_help(:wild, 7, Help { hints: 1, has_seen_answer: true })
  expect progress.help(:wild) == Help {} and progress.help(:corner) == full().help(:corner)
}
