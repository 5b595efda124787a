// Gathers the evidence for a visit, and widens the search while there's too little.
import ./evidence { Evidence }
import ./outings
import ./species { Catalog, Species }
import ./state { State }
import ./visit { Visit }
import ./weights { Reach }

pub data Search { reach: Reach, evidence: Evidence }

pub spec fn has_nothing_hidden(evidence: Evidence, catalog: Catalog) -> Bool {
  every species: Species {
    if evidence.has_record_of(species) { catalog.may_show(species) }
  }
}

pub fn search(state: State, catalog: Catalog, here: Visit) -> Search {
  // It stops at the narrowest reach that has enough evidence, or else at the widest.
  claim identical(result.evidence, evidence_within(state, catalog, here, result.reach))
  claim result.evidence.is_enough() or Reach.all.all(reach => Int(reach) <= Int(result.reach))
  claim every reach: Reach {
    if Int(reach) < Int(result.reach) {
      not evidence_within(state, catalog, here, reach).is_enough()
    }
  }

  claim has_nothing_hidden(result.evidence, catalog)

  var reach = Reach.trail
  loop {
    evidence = evidence_within(state, catalog, here, reach)
    if evidence.is_enough() { return Search { reach, evidence } }
    reach = Reach.all.get(Int(reach) + 1) else return Search { reach, evidence }
  }
}

fn evidence_within(state: State, catalog: Catalog, here: Visit, reach: Reach) -> Evidence {
  claim has_nothing_hidden(result, catalog)

  Evidence.of(outings.merge(state.reports(here, reach, catalog)).values())
}
