import ./phone { complete, evidence_of }

fn incomplete(species: [Species]) -> Report { Report { ..complete(species), is_complete: false } }

test "a species' chance is its share of the weight" {
  evidence = evidence_of([complete([1, 2]), complete([1]), complete([1, 3], ideal_hour / 2)])
  expect evidence.chance(1) == 9_616  // 2.5 / 2.6
  expect evidence.chance(2) == 3_847  // 1 / 2.6
  expect evidence.chance(3) == 1_924  // 0.5 / 2.6
  expect evidence.chance(4) == 0
}

test "an incomplete outing raises the chances of its own species, and leaves the others alone" {
  before = evidence_of([complete([1]), complete([2])])
  after = evidence_of([complete([1]), complete([2]), incomplete([2])])
  expect after.chance(1) == before.chance(1)
  expect after.chance(2) > before.chance(2)
}

test "one faint record gives a small chance" {
  expect evidence_of([complete([1], 1)]).chance(1) == 1
}

test "enough evidence takes 20 complete outings, which are worth two ideal hours" {
  expect evidence_of(List.filled(20, complete([], ideal_hour / 10))).is_enough()
  expect not evidence_of(List.filled(20, complete([], ideal_hour / 10 - 1))).is_enough()
  expect not evidence_of(List.filled(19, complete([])) + List.filled(99, incomplete([1])))
    .is_enough()
}
