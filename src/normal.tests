// Each pair is a length, and the number of streaks that have it.
fn streaks_of(counts: [(Size, Int)]) -> Streaks {
  var streaks = Streaks.new()
  for (length, count) in counts {
    for _ in 0..count { streaks.add(length) }
  }

  streaks
}

test "the normal length covers a tail that thins out gradually" {
  expect streaks_of([(1, 500), (2, 200), (3, 80), (5, 20), (9, 6), (20, 1)]).normal(1) == 9
}

test "many long faults don't become normal" {
  expect streaks_of([(1, 500), (30, 100), (5_000, 10)]).normal(1) == 1
}

test "a few faults of rising lengths don't become normal" {
  expect streaks_of([(1, 30), (3, 1), (9, 1), (25, 1)]).normal(1) == 1
}

test "in a long survey, rare short faults don't become normal" {
  expect streaks_of([(1, 10_000), (3, 20)]).normal(1) == 1
  expect streaks_of([(1, 10_000), (3, 21)]).normal(1) == 3
}

test "the typical length is the upper quartile of at least ten streaks" {
  expect streaks_of([(7, 9)]).typical() is none
  expect streaks_of([(1, 8), (7, 1), (900, 3)]).typical() == 7
}

test "nothing beyond the ceiling is normal" {
  expect streaks_of([(900, 50)]).typical() == 288
  expect streaks_of([(900, 50)]).normal(288) == 288
}
