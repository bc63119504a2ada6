import ../helpers { full_progress }
import ./seedling

test "a tie keeps the first record, and one more ray replaces it" {
  first = Record { poses: seedling.huddle(4), total: 3546, stars: 0 }
  var progress = Progress {}
  progress.offer_record(:sprout, 1, first)
  progress.offer_record(:sprout, 1, Record { ..first, poses: first.poses.reversed() })
  expect progress.record(:sprout) == first
  progress.offer_record(:sprout, 1, Record { ..first, total: 3547 })
  expect progress.record(:sprout)?.total == 3547
}

test "a best day has the help from before it, and none from later or from an equal day" {
  first = Record { poses: seedling.huddle(4), total: 3546, stars: 0 }
  var progress = Progress {}
  progress.add_help(:sprout, 1, Help { hints: 1 })
  progress.offer_record(:sprout, 1, first)
  progress.add_help(:sprout, 1, Help { has_seen_answer: true })
  progress.add_help(:sprout, 1, Help { hints: 1 })
  progress.offer_record(:sprout, 1, first)
  expect progress.record(:sprout)?.help == Help { hints: 1 }
  progress.offer_record(:sprout, 1, Record { ..first, total: 3547 })
  expect progress.record(:sprout)?.help == Help { hints: 2, has_seen_answer: true }
  expect progress.help(:open_bed) == Help {}
}

test "digging up the wild seedling clears its help, and help that comes late isn't the next one's" {
  var progress = full_progress()
  progress.sow(7, 8)
  progress.add_help(:wild, 7, Help { hints: 1, has_seen_answer: true })
  expect progress.help(:wild) == Help {} and progress.help(:corner) == full_progress().help(:corner)
}
