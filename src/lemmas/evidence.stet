// Why the totals of the merged outings are the method's.
part of evidence

proof fn merged_totals(merged: Map<u64, Outing>, reports: [Report]) {
  require outings.is_merge_of(merged, reports)

  claim merged.values().count(outing => outing.absence > 0) == method.complete_outings(reports)
  claim merged.values().sum(outing => outing.absence) == method.complete_weight(reports)
  claim every species: Species {
    weight_for(species, merged.values()) == method.weight_for(species, reports)
  }

  claim every species: Species {
    weight_against(species, merged.values()) == method.weight_against(species, reports)
  }

  claim every species: Species {
    merged.values().count(outing => outing.has(species)) == method.outings_with(species, reports)
  }

  claim every species: Species {
    (any outing in merged.values() { outing.has(species) }) == method.is_recorded(species, reports)
  }

  sum_by_id(
    merged,
    reports,
    outing => if outing.absence > 0 { 1 } else { 0 },
    id => if method.heaviest_complete(id, reports) > 0 { 1 } else { 0 },
  )
  sum_by_id(merged, reports, outing => outing.absence, id => method.heaviest_complete(id, reports))
  prove every species: Species {
    weight_for(species, merged.values()) == method.weight_for(species, reports)
  } by {
    sum_by_id(
      merged,
      reports,
      outing => if outing.has(species) { outing.presence } else { 0 },
      id => if method.has_found(id, species, reports) { method.heaviest(id, reports) } else { 0 },
    )
  }

  prove every species: Species {
    weight_against(species, merged.values()) == method.weight_against(species, reports)
  } by {
    sum_by_id(
      merged,
      reports,
      outing => if outing.has(species) { 0 } else { outing.absence },
      id => if method.has_found(id, species, reports) {
        0
      } else {
        method.heaviest_complete(id, reports)
      },
    )
  }

  prove every species: Species {
    merged.values().count(outing => outing.has(species)) == method.outings_with(species, reports)
  } by {
    sum_by_id(
      merged,
      reports,
      outing => if outing.has(species) { 1 } else { 0 },
      id => if method.has_found(id, species, reports) { 1 } else { 0 },
    )
  }
}

proof fn sum_by_id(
  merged: Map<u64, Outing>,
  reports: [Report],
  of_outing: fn(Outing) -> Int,
  of_id: fn(u64) -> Int,
) {
  require outings.is_merge_of(merged, reports)
  require every id, outing in merged { of_outing(outing) == of_id(id) }

  claim merged.values().sum(of_outing) == method.outing_ids(reports).sum(of_id)

  method.sum_over_more_ids(merged.keys(), method.outing_ids(reports), of_id)

  // Each outing adds what its id does.
  prove merged.values().sum(of_outing) == merged.keys().sum(of_id)
}
