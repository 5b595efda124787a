import ./phone

fn suggested(seen: [Species], count: Count) -> List<Species> {
  lists: List<List<Species>> = [[5, 4, 3, 1], [3, 4, 5], [4]]
  evidence = phone.evidence_of(lists.map(list => phone.complete(list)))
  likeliest(evidence, seen, count).map(suggestion => suggestion.species)
}

test "the likeliest come first, and ties go by number" { expect suggested([], 30) == [4, 3, 5, 1] }

test "birds that were seen make room for others" {
  expect suggested([], 2) == [4, 3]
  expect suggested([4, 9], 2) == [3, 5]
  expect suggested([5, 1, 4, 3], 2) == []
}
