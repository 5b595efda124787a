// Merges the checklists of each shared outing, so that it counts once.
import ./checklist { Report }
import ./method
import ./species { Species }
import ./weights { Weight }

// Its weights are the greatest of its checklists', and never their sum.
pub data Outing {
  // What anyone on it reported, with repeats. A question holds this for every nearby outing, and a
  // Set would take 20 times the memory.
  reported: List<u16> = [],
  presence: Weight = 0,  // how much it counts for those species
  absence: Weight = 0,   // how much it counts against the others: 0 without a complete checklist
}

pub spec fn Outing.has(self, species: Species) -> Bool { @reported.has(u16(species)) }

pub fn Outing.species(self) -> Set<Species> {
  claim every species: Species { result.has(species) == @has(species) }

  var found = Set<Species>()
  for number in @reported { found.add(Species(number)) }
  found
}

spec fn has_heaviest(outing: Outing, id: u64, reports: [Report]) -> Bool {
  (every report in reports {
    if report.outing == id { report.weight <= outing.presence }
  }) and any report in reports { report.outing == id and report.weight == outing.presence }
}

spec fn has_heaviest_complete(outing: Outing, id: u64, reports: [Report]) -> Bool {
  (every report in reports {
    if report.outing == id and report.is_complete { report.weight <= outing.absence }
  })
    and (outing.absence == 0 or any report in reports {
      report.outing == id and report.is_complete and report.weight == outing.absence
    })
}

spec fn has_all_species(outing: Outing, id: u64, reports: [Report]) -> Bool {
  every species: Species {
    outing.has(species)
      == any report in reports { report.outing == id and report.species.has(species) }
  }
}

pub spec fn is_merge_of(outings: Map<u64, Outing>, reports: [Report]) -> Bool {
  (every report in reports { outings.has(report.outing) }) and every id, outing in outings {
    method.outing_ids(reports).has(id)
      and outing.presence == method.heaviest(id, reports)
      and outing.absence == method.heaviest_complete(id, reports)
      and every species: Species {
        outing.has(species) == method.has_found(id, species, reports)
      }
  }
}

// The reports are merged as they're found, so that none has to be kept.
pub type Outings {
  pub readonly by_id: Map<u64, Outing> = Map(),
  pub readonly reports: ProofOnly<List<Report>> = proof_only([]),
}
  claim every report in @reports { @by_id.has(report.outing) }

  // An outing counts as much as one of its checklists, however many it has.
  claim every id, outing in @by_id { has_heaviest(outing, id, @reports) }

  // Only a complete checklist counts against a species.
  claim every id, outing in @by_id { has_heaviest_complete(outing, id, @reports) }
  claim every id, outing in @by_id { has_all_species(outing, id, @reports) }

pub fn Outings.new() -> Outings { Outings {} }

pub fn Outings.add(edit self, report: Report) {
  claim @reports == old @reports + [report]

  edit outing = @by_id.get_or_insert(report.outing, Outing {})
  outing.reported.append(report.species.map(species => u16(species)))
  outing.presence = max(outing.presence, report.weight)
  if report.is_complete { outing.absence = max(outing.absence, report.weight) }
  @reports = proof_only(@reports + [report])
}
