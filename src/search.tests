import time
import ./phone { Draft, monteverde, repeated }
import ./query { Sources }
import ./visit { Visit }

fn search_among(drafts: [Draft], sources: Sources = :all) -> Search {
  catalog = phone.catalog()
  search(phone.state_with(drafts), Query { here: monteverde, sources, catalog })
}

const uphill = Visit { ..monteverde, elevation: 1_720 }

test "with enough checklists close by, those further up the mountain don't count" {
  found = search_among(
    repeated(20, Draft { species: [1] })
      + repeated(20, Draft { outing: 100, visit: uphill, species: [2] })
  )
  expect found.reach == :trail and found.evidence.recorded_species() == [1]
}

test "with too few, the search widens just until it has enough" {
  found = search_among(
    repeated(19, Draft { species: [1] })
      + repeated(20, Draft { outing: 100, visit: uphill, species: [2] })
  )
  expect found.reach == :mountain and found.evidence.complete_outings == 39
  expect found.evidence.chance(1) > found.evidence.chance(2) > 0
}

test "neither incomplete checklists nor one large party stop the search from widening" {
  drafts = each(
    repeated(50, Draft { is_complete: false, species: [1] }),
    List.filled_by(50, i => Draft { observer: u32(i), species: [1] }),
  )
  found = search_among(drafts)
  expect found.reach == :region and not found.evidence.is_enough()
}

fn on(year: Int, month: Int, day: Int) -> Visit {
  Visit { ..monteverde, date: time.Date.of(year, month, day) else panic("that's a date") }
}

test "a search of earlier checklists leaves out the outing's own, and those of its day or later" {
  drafts = [
    Draft { outing: 1, visit: on(2020, 3, 14), species: [1] },
    Draft { outing: 2, visit: on(2019, 3, 16), species: [2] },
    Draft { outing: 3, visit: on(2020, 3, 15), species: [3] },
    Draft { outing: 4, visit: on(2021, 3, 14), species: [4] },
    Draft { outing: 5, visit: on(2020, 3, 14), species: [7] },
  ]
  found = search_among(drafts, :earlier(other_than: 5, before: monteverde.date))
  expect found.evidence.recorded_species().sorted() == [1, 2]
}

test "the checklists that a search leaves out don't stop it from widening" {
  drafts = repeated(20, Draft { visit: on(2020, 3, 14), species: [1] })
  expect search_among(drafts, :earlier(other_than: 21, before: monteverde.date)).reach == :trail
  expect search_among(drafts, :earlier(other_than: 20, before: monteverde.date)).reach == :region
}
