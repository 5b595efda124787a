// One observer's list of the birds found on one outing. Its species are private to this module, and
// reach a reply only through `shown_species`, `is_blank`, `report` and `supersedes`, which leave
// out the hidden ones. A species is hidden if it's sensitive or unlisted.
import server/store
import ./species { Catalog, Species }
import ./visit { Visit }
import ./weights { Minutes, Reach, Weight }

// Everyone on a shared outing gives the same `outing`.
pub data ChecklistId { outing: u64, observer: u32 }

pub ChecklistId is Ordered

pub type Checklist {
  pub readonly revision: u16,  // An observer raises this to correct the checklist.
  pub readonly visit: Visit,
  minutes: Minutes,
  is_complete: Bool,  // whether it has every bird that the observer identified
  species: List<Species>,
}

pub Checklist is store.Row

pub fn Checklist.new(
  revision: u16,
  visit: Visit,
  minutes: Minutes,
  is_complete: Bool,
  take species: List<Species>,
) -> Checklist {
  Checklist { revision, visit, minutes, is_complete, species }
}

pub spec fn Checklist.is_marked_complete(self) -> Bool { @is_complete }

pub spec fn Checklist.weighs_the_same_as(self, other: Checklist) -> Bool {
  @visit == other.visit and @minutes == other.minutes and @is_complete == other.is_complete
}

pub spec fn Checklist.is_all_listed(self, catalog: Catalog) -> Bool {
  every species in @species { catalog.has(species) }
}

pub fn Checklist.has_unknown_species(self, catalog: Catalog) -> Bool {
  @species.any(species => not catalog.has(species))
}

// ## What others may learn of it

// The proofs use these four, and not the code below, so that a slip there can't change the rule
// too.

pub spec fn Checklist.ordinary_species(self, catalog: Catalog) -> [Species] {
  @species.filter(species => catalog.may_show(species))
}

pub spec fn Checklist.shows_nothing(self, catalog: Catalog) -> Bool {
  every species in @species { not catalog.may_show(species) }
}

pub spec fn Checklist.shows_nothing_at_revision_0(self, catalog: Catalog) -> Bool {
  @revision == 0 and @shows_nothing(catalog)
}

pub spec fn Checklist.shows_the_same_as(self, other: Checklist, catalog: Catalog) -> Bool {
  @revision == other.revision
    and ((@shows_nothing(catalog) and other.shows_nothing(catalog))
      or (@visit == other.visit
        and @minutes == other.minutes
        and @is_complete == other.is_complete
        and @ordinary_species(catalog) == other.ordinary_species(catalog)))
}

pub fn Checklist.shown_species(self, catalog: Catalog) -> List<Species> {
  claim result == @ordinary_species(catalog)

  @species.filter(species => catalog.may_show(species))
}

// It has no species that may be shown, so it counts for nothing, even if it's complete.
pub fn Checklist.is_blank(self, catalog: Catalog) -> Bool {
  claim result == @shows_nothing(catalog)

  not @species.any(species => catalog.may_show(species))
}

// Without its hidden records, there would have been nothing to send. That isn't so of a blank
// correction, which takes back an earlier revision.
fn Checklist.is_blank_at_revision_0(self, catalog: Catalog) -> Bool {
  @revision == 0 and @is_blank(catalog)
}

// The two differ only in their hidden records. A blank checklist hides all but its revision.
fn Checklist.looks_like(self, other: Checklist, catalog: Catalog) -> Bool {
  if @revision != other.revision { return false }
  if @is_blank(catalog) and other.is_blank(catalog) { return true }
  @visit == other.visit
    and @minutes == other.minutes
    and @is_complete == other.is_complete
    and @shown_species(catalog) == other.shown_species(catalog)
}

// Whether this saved checklist makes the server refuse `sent`, which has the same id. The sender
// learns the result, so it mustn't depend on a hidden record.
pub fn Checklist.supersedes(self, sent: Checklist, catalog: Catalog) -> Bool {
  claim result
    == (not @shows_nothing_at_revision_0(catalog)
      and @revision >= sent.revision
      and not @shows_the_same_as(sent, catalog))

  not @is_blank_at_revision_0(catalog)
    and @revision >= sent.revision
    and not @looks_like(sent, catalog)
}

// ## Reports

// What a checklist adds to the answer for one visit.
pub data Report { outing: u64, weight: Weight, is_complete: Bool, species: List<Species> }

// Returns none if the checklist has nothing to add.
pub fn Checklist.report(self, outing: u64, here: Visit, reach: Reach, catalog: Catalog) -> Report? {
  spec gaps = visit.gaps_between(here, @visit)

  // With no ordinary species, it would show as an outing that found nothing, and so give away the
  // place of a sensitive one.
  claim (result is not none) == (weights.is_within(gaps, reach) and not @shows_nothing(catalog))
  claim if result is some(report) {
    report.outing == outing
      and report.is_complete == @is_complete
      and report.weight == weights.weigh(gaps, @minutes, @is_complete, reach)
      and report.species == @ordinary_species(catalog)
  }

  weight = weights.weigh(visit.gaps_between(here, @visit), @minutes, @is_complete, reach)
  if weight == 0 { return none }
  shown = @shown_species(catalog)
  if shown.is_empty() { return none }
  Report { outing, weight, is_complete: @is_complete, species: shown }
}
