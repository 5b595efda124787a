import ./phone

test "a shared outing has everyone's species, and the weight of one checklist" {
  merged = phone.merge([
    Report { outing: 1, weight: 40, is_complete: true, species: [1, 2] },
    Report { outing: 2, weight: 10, is_complete: true, species: [1] },
    Report { outing: 1, weight: 30, is_complete: true, species: [2, 3] },
  ]).by_id
  expect merged.size == 2
  expect merged[1].species() == Set.of([1, 2, 3])
  expect merged[1].presence == 40 and merged[1].absence == 40
}

test "an incomplete checklist adds nothing against a species, even on a shared outing" {
  merged = phone.merge([
    Report { outing: 1, weight: 50, is_complete: false, species: [1] },
    Report { outing: 2, weight: 50, is_complete: false, species: [1] },
    Report { outing: 2, weight: 20, is_complete: true, species: [] },
  ]).by_id
  expect merged[1].absence == 0
  expect merged[2] == Outing { reported: [1], presence: 50, absence: 20 }
}
