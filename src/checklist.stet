// One observer's list of the birds found on one outing. Its species are private to this module, and
// the only way to an answer is through a Report, which leaves out the sensitive ones.
import server/store
import ./species { Catalog, Species }
import ./visit { Visit }
import ./weights { Minutes, Reach, Weight }

// Everyone on a shared outing gives the same `outing`.
pub data ChecklistId { outing: u64, observer: u32 }

pub ChecklistId is Ordered

pub type Checklist {
  pub readonly revision: u16,  // An observer raises this to correct the checklist.
  pub readonly visit: Visit,
  minutes: Minutes,
  is_complete: Bool,  // whether it has every bird that the observer identified
  species: List<Species>,
}

pub Checklist is store.Row

pub fn Checklist.new(
  revision: u16,
  visit: Visit,
  minutes: Minutes,
  is_complete: Bool,
  take species: List<Species>,
) -> Checklist {
  Checklist { revision, visit, minutes, is_complete, species }
}

pub fn Checklist.has_unknown_species(self, catalog: Catalog) -> Bool {
  @species.any(species => not catalog.has(species))
}

// What a checklist adds to the answer for one visit.
pub data Report { outing: u64, weight: Weight, is_complete: Bool, species: List<Species> }

// Returns none if the checklist has nothing to add.
pub fn Checklist.report(self, outing: u64, here: Visit, reach: Reach, catalog: Catalog) -> Report? {
  spec gaps = visit.gaps_between(here, @visit)

  // An incomplete checklist of only sensitive species is as good as never sent.
  claim (result is not none)
    == (weights.is_within(gaps, reach)
      and (@is_complete or @species.any(species => catalog.may_show(species))))
  claim if result is some(report) {
    report.outing == outing
      and report.is_complete == @is_complete
      and report.weight == weights.weigh(gaps, @minutes, @is_complete, reach)
      and report.species == @species.filter(species => catalog.may_show(species))
  }

  weight = weights.weigh(visit.gaps_between(here, @visit), @minutes, @is_complete, reach)
  if weight == 0 { return none }
  shown = @species.filter(species => catalog.may_show(species))
  if shown.is_empty() and not @is_complete { return none }
  Report { outing, weight, is_complete: @is_complete, species: shown }
}

// Two checklists that differ only in their sensitive species can't be told apart by their reports.
pub proof fn sensitive_records_change_nothing(
  a: Checklist,
  b: Checklist,
  outing: u64,
  here: Visit,
  reach: Reach,
  catalog: Catalog,
) {
  require a.visit == b.visit, a.minutes == b.minutes, a.is_complete == b.is_complete
  require a.species.filter(species => catalog.may_show(species))
    == b.species.filter(species => catalog.may_show(species))

  claim a.report(outing, here, reach, catalog) == b.report(outing, here, reach, catalog)
}
