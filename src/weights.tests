const no_gaps = Gaps { distance: 0, height: 0, days: 0 }

test "time spent looking counts, with diminishing returns" {
  expect weigh(no_gaps, 20, true, :trail) == ideal_hour / 2
  expect weigh(no_gaps, 60, true, :trail) == ideal_hour
  expect weigh(no_gaps, 180, true, :trail) == ideal_hour * 3 / 2
}

test "each gap of half the reach halves the weight" {
  expect weigh(Gaps { ..no_gaps, distance: 2_500 }, 60, true, :slope) == ideal_hour / 2
  expect weigh(Gaps { ..no_gaps, height: 100 }, 60, true, :slope) == ideal_hour / 2
  expect weigh(Gaps { ..no_gaps, days: 15 }, 60, true, :slope) == ideal_hour / 2
  expect weigh(Gaps { distance: 2_500, height: 100, days: 15 }, 60, true, :slope) == ideal_hour / 8
}

test "an incomplete checklist counts for a quarter" {
  expect weigh(no_gaps, 60, false, :trail) == ideal_hour / 4
}

test "even the widest search stops at 500 m of climbing" {
  expect weigh(Gaps { distance: 99_999, height: 499, days: 183 }, 1, false, :region) == 1
  expect weigh(Gaps { ..no_gaps, height: 500 }, 60, true, :region) == 0
}
