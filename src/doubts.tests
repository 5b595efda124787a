import ./phone

// The first outing has species 1 and 2, and the others have only 1.
fn doubted(complete_outings: Size, birds: [Species]) -> List<(Species, Chance)> {
  outings = List.filled_by(complete_outings, i => phone.complete(if i == 0 { [1, 2] } else { [1] }))
  flagged(phone.evidence_of(outings), birds).map(doubt => (doubt.species, doubt.chance))
}

test "the least likely come first, ties go by number, and none comes twice" {
  expect doubted(60, [4, 2, 1, 3, 4]) == [(3, 0), (4, 0), (2, 167)]
}

test "a bird is doubtful under 2%, and not at it" {
  expect doubted(50, [2]) == []  // 1 / 50.1 is rounded up to 2%.
  expect doubted(51, [2]) == [(2, 196)]
}

test "with too few checklists, no bird is doubtful" { expect doubted(19, [3]) == [] }
