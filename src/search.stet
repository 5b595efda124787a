// Gathers the evidence for a visit, and widens the search while there's too little.
import ./evidence { Evidence }
import ./method
import ./query { Query }
import ./species { Catalog, Species }
import ./state { State }
import ./weights { Reach }

pub data Search { reach: Reach, evidence: Evidence }

pub spec fn has_nothing_hidden(evidence: Evidence, catalog: Catalog) -> Bool {
  every species: Species {
    if evidence.has_record_of(species) { catalog.may_show(species) }
  }
}

// It's the narrowest reach that has enough evidence, or else the widest.
pub spec fn stops_at(reach: Reach, state: State, query: Query) -> Bool {
  (method.is_enough(state.all_reports(query, reach)) or reach is :region)
    and every narrower: Reach {
      if Int(narrower) < Int(reach) { not method.is_enough(state.all_reports(query, narrower)) }
    }
}

pub fn search(state: State, query: Query) -> Search {
  claim stops_at(result.reach, state, query)
  claim result.evidence.sums_up(state.all_reports(query, result.reach))
  claim has_nothing_hidden(result.evidence, query.catalog)

  var reach = Reach.trail
  loop {
    evidence = evidence_within(state, query, reach)
    if evidence.is_enough() { return Search { reach, evidence } }
    reach = Reach.all.get(Int(reach) + 1) else return Search { reach, evidence }
  }
}

fn evidence_within(state: State, query: Query, reach: Reach) -> Evidence {
  claim has_nothing_hidden(result, query.catalog)
  claim result.sums_up(state.all_reports(query, reach))

  nearby = state.outings(query, reach)
  proof method.same_reports_have_same_totals(nearby.reports, state.all_reports(query, reach))
  Evidence.of(nearby)
}
