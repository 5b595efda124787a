// Merges the checklists of each shared outing, so that it counts once.
import ./checklist { Report }
import ./method
import ./species { Species }
import ./weights { Weight }

// Its weights are the greatest of its checklists', and never their sum.
pub data Outing {
  species: Set<Species> = Set(),  // what anyone on it reported
  presence: Weight = 0,  // how much it counts for those species
  absence: Weight = 0,  // how much it counts against the others: 0 without a complete checklist
}

spec fn has_heaviest(outing: Outing, id: u64, reports: [Report]) -> Bool {
  (every report in reports {
    if report.outing == id { report.weight <= outing.presence }
  }) and any report in reports { report.outing == id and report.weight == outing.presence }
}

spec fn has_heaviest_complete(outing: Outing, id: u64, reports: [Report]) -> Bool {
  (every report in reports {
    if report.outing == id and report.is_complete { report.weight <= outing.absence }
  })
    and (outing.absence == 0 or any report in reports {
      report.outing == id and report.is_complete and report.weight == outing.absence
    })
}

spec fn has_all_species(outing: Outing, id: u64, reports: [Report]) -> Bool {
  every species: Species {
    outing.species.has(species)
      == any report in reports { report.outing == id and report.species.has(species) }
  }
}

pub spec fn is_merge_of(outings: Map<u64, Outing>, reports: [Report]) -> Bool {
  (every report in reports { outings.has(report.outing) }) and every id, outing in outings {
    method.outing_ids(reports).has(id)
      and outing.presence == method.heaviest(id, reports)
      and outing.absence == method.heaviest_complete(id, reports)
      and every species: Species {
        outing.species.has(species) == method.has_found(id, species, reports)
      }
  }
}

pub fn merge(reports: [Report]) -> Map<u64, Outing> {
  claim is_merge_of(result, reports)
  claim every report in reports { result.has(report.outing) }

  // An outing counts as much as one of its checklists, however many it has.
  claim every id, outing in result { has_heaviest(outing, id, reports) }

  // Only a complete checklist counts against a species.
  claim every id, outing in result { has_heaviest_complete(outing, id, reports) }
  claim every id, outing in result { has_all_species(outing, id, reports) }

  var outings = Map<u64, Outing>()
  for done, report in reports {
    invariant every earlier in reports[..done] { outings.has(earlier.outing) }
    invariant every id, outing in outings { has_heaviest(outing, id, reports[..done]) }
    invariant every id, outing in outings { has_heaviest_complete(outing, id, reports[..done]) }
    invariant every id, outing in outings { has_all_species(outing, id, reports[..done]) }

    edit outing = outings.get_or_insert(report.outing, Outing {})
    outing.species.extend(report.species)
    outing.presence = max(outing.presence, report.weight)
    if report.is_complete { outing.absence = max(outing.absence, report.weight) }
  }

  outings
}
