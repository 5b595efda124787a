// What the method's totals do and don't depend on.
part of method

// A sum doesn't depend on the order of its outings, or on those that add nothing.
pub proof fn sum_over_more_ids(few: [u64], many: [u64], term: fn(u64) -> Int) {
  require few.all_distinct(id => id), many.all_distinct(id => id)
  require every id in few { many.has(id) }
  require every id in many { few.has(id) or term(id) == 0 }
  decreases few.size

  claim few.sum(term) == many.sum(term)

  if few.last() is some(last) and many.find(last) is some(at) {
    sum_without(many, at, term)
    sum_over_more_ids(few[..few.size - 1], many.without(at), term)
  }
}

pub proof fn same_reports_have_same_totals(a: [Report], b: [Report]) {
  require are_same_reports(a, b)

  claim have_same_totals(a, b)

  prove every id: u64 { heaviest(id, a) == heaviest(id, b) }
  prove every id: u64 { heaviest_complete(id, a) == heaviest_complete(id, b) }
  prove every id: u64 {
    every species: Species { has_found(id, species, a) == has_found(id, species, b) }
  }

  same_sum(
    a,
    b,
    id => if heaviest_complete(id, a) > 0 { 1 } else { 0 },
    id => if heaviest_complete(id, b) > 0 { 1 } else { 0 },
  )
  same_sum(a, b, id => heaviest_complete(id, a), id => heaviest_complete(id, b))
  prove every species: Species { weight_for(species, a) == weight_for(species, b) } by {
    same_sum(
      a,
      b,
      id => if has_found(id, species, a) { heaviest(id, a) } else { 0 },
      id => if has_found(id, species, b) { heaviest(id, b) } else { 0 },
    )
  }

  prove every species: Species { weight_against(species, a) == weight_against(species, b) } by {
    same_sum(
      a,
      b,
      id => if has_found(id, species, a) { 0 } else { heaviest_complete(id, a) },
      id => if has_found(id, species, b) { 0 } else { heaviest_complete(id, b) },
    )
  }

  prove every species: Species { outings_with(species, a) == outings_with(species, b) } by {
    same_sum(
      a,
      b,
      id => if has_found(id, species, a) { 1 } else { 0 },
      id => if has_found(id, species, b) { 1 } else { 0 },
    )
  }
}

proof fn same_sum(a: [Report], b: [Report], term_a: fn(u64) -> Int, term_b: fn(u64) -> Int) {
  require are_same_reports(a, b)
  require every id: u64 { term_a(id) == term_b(id) }

  claim outing_ids(a).sum(term_a) == outing_ids(b).sum(term_b)

  sum_over_more_ids(outing_ids(a), outing_ids(b), term_b)
  sum_same(outing_ids(a), term_a, term_b)
}
