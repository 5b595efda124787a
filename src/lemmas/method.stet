// What the method's totals do and don't depend on.
part of method

// A sum doesn't depend on the order of its outings, or on those that add nothing.
pub proof fn sum_over_more_ids(few: [u64], many: [u64], term: fn(u64) -> Int) {
  require few.all_distinct(id => id), many.all_distinct(id => id)
  require every id in few { many.has(id) }
  require every id in many { few.has(id) or term(id) == 0 }
  decreases few.size

  claim few.sum(term) == many.sum(term)

  if few.last() is some(last) and many.find(last) is some(at) {
    sum_over_more_ids(few[..few.size - 1], many.without(at), term)
  }
}

pub proof fn same_reports_have_same_totals(a: [Report], b: [Report]) {
  require are_same_reports(a, b)

  claim have_same_totals(a, b)

  prove every id: u64 { heaviest(id, a) == heaviest(id, b) }
  prove every id: u64 {
    every species: Species { has_found(id, species, a) == has_found(id, species, b) }
  }

  same_sum(
    a,
    b,
    id => if heaviest_complete(id, a) > 0 { 1 } else { 0 },
    id => if heaviest_complete(id, b) > 0 { 1 } else { 0 },
  )
  same_sum(a, b, id => heaviest_complete(id, a), id => heaviest_complete(id, b))
  prove every species: Species { weight_for(species, a) == weight_for(species, b) } by {
    same_sum(
      a,
      b,
      id => if has_found(id, species, a) { heaviest(id, a) } else { 0 },
      id => if has_found(id, species, b) { heaviest(id, b) } else { 0 },
    )
  }

  prove every species: Species { weight_against(species, a) == weight_against(species, b) } by {
    same_sum(
      a,
      b,
      id => if has_found(id, species, a) { 0 } else { heaviest_complete(id, a) },
      id => if has_found(id, species, b) { 0 } else { heaviest_complete(id, b) },
    )
  }

  prove every species: Species { outings_with(species, a) == outings_with(species, b) } by {
    same_sum(
      a,
      b,
      id => if has_found(id, species, a) { 1 } else { 0 },
      id => if has_found(id, species, b) { 1 } else { 0 },
    )
  }
}

proof fn same_sum(a: [Report], b: [Report], term_a: fn(u64) -> Int, term_b: fn(u64) -> Int) {
  require are_same_reports(a, b)
  require every id: u64 { term_a(id) == term_b(id) }

  claim outing_ids(a).sum(term_a) == outing_ids(b).sum(term_b)

  sum_over_more_ids(outing_ids(a), outing_ids(b), term_b)
}

pub proof fn incomplete_reports_lower_no_chance(more: [Report], fewer: [Report]) {
  require adds_only_incomplete(more, fewer)

  claim has_no_lower_chances(more, fewer)

  prove every id: u64 { heaviest_complete(id, more) == heaviest_complete(id, fewer) }

  sum_over_more_ids(outing_ids(fewer), outing_ids(more), id => if heaviest_complete(id, fewer) > 0 {
    1
  } else {
    0
  })

  sum_over_more_ids(outing_ids(fewer), outing_ids(more), id => heaviest_complete(id, fewer))
  prove complete_outings(more) == complete_outings(fewer)
  prove every species: Species { chance(species, more) >= chance(species, fewer) } by {
    incomplete_reports_only_favor(species, more, fewer)
    share_grows(
      weight_for(species, fewer),
      weight_against(species, fewer),
      weight_for(species, more),
      weight_against(species, more),
    )
  }
}

proof fn incomplete_reports_only_favor(species: Species, more: [Report], fewer: [Report]) {
  require adds_only_incomplete(more, fewer)

  claim weight_for(species, more) >= weight_for(species, fewer)
  claim weight_against(species, more) <= weight_against(species, fewer)

  prove every id: u64 { heaviest(id, more) >= heaviest(id, fewer) }
  prove every id: u64 { heaviest_complete(id, more) == heaviest_complete(id, fewer) }
  prove every id: u64 {
    if has_found(id, species, fewer) { has_found(id, species, more) }
  }

  sum_over_more_ids(outing_ids(fewer), outing_ids(more), id => if has_found(id, species, fewer) {
    heaviest(id, fewer)
  } else {
    0
  })

  sum_over_more_ids(outing_ids(fewer), outing_ids(more), id => if has_found(id, species, fewer) {
    0
  } else {
    heaviest_complete(id, fewer)
  })
}

proof fn share_grows(found: Int, missed: Int, more_found: Int, fewer_missed: Int) {
  require 0 <= found <= more_found, 0 <= fewer_missed <= missed

  claim share(more_found, fewer_missed) >= share(found, missed)

  higher = share(more_found, fewer_missed)
  prove 0 <= higher <= 10_000
}
