import ../helpers { full_progress }

// Reads the full progress back, after one of its values has been replaced.
fn read_with(path: [Str], value: Str) -> Progress? {
  var tree = json.parse(json.encode(full_progress())).tree()
  expect tree.put_at(path, json.parse(value).tree())
  from_text(tree.json())
}

test "progress reads back as it was saved" (progress: Progress) {
  expect from_text(json.encode(progress)) == progress
}

test "a bad arrangement is all that's lost" {
  level = each(Level.all)
  bad = each(`[{"turn":999}]`, `[{"turn":1,"tilt":46}]`, `[{"turn":1.5}]`, `[{}]`, `"x"`, "null")
  var rest = full_progress()
  _ = rest.arrangements.swap_remove(level.name)
  expect read_with(["arrangements", level.name], bad) == rest
}

test "a bad record is all that's lost" {
  level = each(Level.all)
  (field, bad) = each(
    ("stars", "4"),
    ("total", "1e99"),
    ("total", "null"),
    ("poses", `[{"turn":-1}]`),
    ("help", `{"hints":-1}`),
  )
  var rest = full_progress()
  _ = rest.records.swap_remove(level.name)
  expect read_with(["records", level.name, field], bad) == rest
}

test "a plot's bad help is all that's lost" {
  level = each(Level.all)
  bad = each(`{"hints":-1}`, `{"hints":1.5}`, `{"has_seen_answer":3}`, `"x"`)
  var rest = full_progress()
  _ = rest.help_taken.swap_remove(level.name)
  expect read_with(["help_taken", level.name], bad) == rest
}

test "a bad part at the top leaves the others" {
  bad = each("5", "[1]", "true")
  expect read_with(["last_level"], bad) == Progress { ..full_progress(), last_level: "" }
  expect read_with(["arrangements"], bad) == Progress { ..full_progress(), arrangements: Map() }
  expect read_with(["records"], bad) == Progress { ..full_progress(), records: Map() }
  expect read_with(["help_taken"], bad) == Progress { ..full_progress(), help_taken: Map() }
}

test "a bad seed takes the wild patch's arrangement, record and help with it, and no other's" {
  var rest = Progress { ..full_progress(), wild_seed: 1 }
  _ = rest.arrangements.swap_remove("wild")
  _ = rest.records.swap_remove("wild")
  _ = rest.help_taken.swap_remove("wild")
  expect read_with(["wild_seed"], each(`"x"`, "1.5", "null")) == rest
}

expect from_text(each("", "not JSON", "[]", `{"records":{`)) is none
