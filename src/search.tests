import ./phone { Draft, monteverde, repeated }

fn search_among(drafts: [Draft]) -> Search {
  search(phone.state_with(drafts), phone.catalog(), monteverde)
}

const uphill = Visit { ..monteverde, elevation: 1_720 }

test "with enough checklists close by, those further up the mountain don't count" {
  found = search_among(
    repeated(20, Draft { species: [1] })
      + repeated(20, Draft { outing: 100, visit: uphill, species: [2] })
  )
  expect found.reach == :trail and found.evidence.recorded_species() == [1]
}

test "with too few, the search widens just until it has enough" {
  found = search_among(
    repeated(19, Draft { species: [1] })
      + repeated(20, Draft { outing: 100, visit: uphill, species: [2] })
  )
  expect found.reach == :mountain and found.evidence.complete_outings == 39
  expect found.evidence.chance(1) > found.evidence.chance(2) > 0
}

test "neither incomplete checklists nor one large party stop the search from widening" {
  drafts = each(
    repeated(50, Draft { is_complete: false, species: [1] }),
    List.filled_by(50, i => Draft { observer: u32(i), species: [1] }),
  )
  found = search_among(drafts)
  expect found.reach == :region and not found.evidence.is_enough()
}
