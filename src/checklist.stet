// One observer's list of the birds found on one outing.
import server/store
import ./species { Catalog, Species }
import ./visit { Visit }

pub type Minutes = Int where 1 <= it <= 24 * 60

// Everyone on a shared outing gives the same `outing`.
pub data ChecklistId { outing: u64, observer: u32 }

pub ChecklistId is Ordered

pub type Checklist {
  pub readonly revision: u16,  // An observer raises this to correct the checklist.
  pub readonly visit: Visit,
  pub readonly minutes: Minutes,
  pub readonly is_complete: Bool,  // whether it has every bird that the observer identified
  species: List<Species>,
}

pub Checklist is store.Row

pub fn Checklist.new(
  revision: u16,
  visit: Visit,
  minutes: Minutes,
  is_complete: Bool,
  take species: List<Species>,
) -> Checklist {
  Checklist { revision, visit, minutes, is_complete, species }
}

pub fn Checklist.has_unknown_species(self, catalog: Catalog) -> Bool {
  @species.any(species => not catalog.has(species))
}
