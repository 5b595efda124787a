// Gathers the evidence for a visit, and widens the search while there's too little.
import ./evidence { Evidence }
import ./method
import ./sources { Sources }
import ./species { Catalog, Species }
import ./state { State }
import ./visit { Visit }
import ./weights { Reach }

pub data Search { reach: Reach, evidence: Evidence }

pub spec fn has_nothing_hidden(evidence: Evidence, catalog: Catalog) -> Bool {
  every species: Species {
    if evidence.has_record_of(species) { catalog.may_show(species) }
  }
}

// It's the narrowest reach that has enough evidence, or else the widest.
pub spec fn stops_at(
  reach: Reach,
  state: State,
  catalog: Catalog,
  here: Visit,
  sources: Sources,
) -> Bool {
  (method.is_enough(state.all_reports(here, reach, sources, catalog)) or reach is :region)
    and every narrower: Reach {
      if Int(narrower) < Int(reach) {
        not method.is_enough(state.all_reports(here, narrower, sources, catalog))
      }
    }
}

pub fn search(state: State, catalog: Catalog, here: Visit, sources: Sources) -> Search {
  claim stops_at(result.reach, state, catalog, here, sources)
  claim result.evidence.sums_up(state.all_reports(here, result.reach, sources, catalog))
  claim has_nothing_hidden(result.evidence, catalog)

  var reach = Reach.trail
  loop {
    evidence = evidence_within(state, catalog, here, reach, sources)
    if evidence.is_enough() { return Search { reach, evidence } }
    reach = Reach.all.get(Int(reach) + 1) else return Search { reach, evidence }
  }
}

fn evidence_within(
  state: State,
  catalog: Catalog,
  here: Visit,
  reach: Reach,
  sources: Sources,
) -> Evidence {
  claim has_nothing_hidden(result, catalog)
  claim result.sums_up(state.all_reports(here, reach, sources, catalog))

  nearby = state.outings(here, reach, sources, catalog)
  proof method.same_reports_have_same_totals(
    nearby.reports,
    state.all_reports(here, reach, sources, catalog),
  )
  Evidence.of(nearby)
}
