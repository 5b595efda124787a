// Goes through the checklists that count, in the order that a reviewer gets them. Those of one
// outing, place and date are taken as one.
part of state

// The key of the index `day`. An outing has few checklists in a day, so it leaves out the place.
type OutingDay = (Int, u64)

fn day_of(at: OutingVisit) -> OutingDay { (at.visit.date.day_number(), at.outing) }

fn outing_visit(key: Key, checklist: Checklist) -> OutingVisit {
  OutingVisit { outing: key.0.outing, visit: checklist.visit }
}

// A checklist at `at` has this bird, which is neither hidden nor rejected.
pub spec fn State.counts(self, at: OutingVisit, species: Species, catalog: Catalog) -> Bool {
  catalog.may_show(species)
    and @rulings.decision_on(at.outing, species) is not :rejected
    and any key: Key {
      key.0.outing == at.outing
        and @checklists.row(key) is some(saved)
        and saved.visit == at.visit
        and saved.lists(species)
    }
}

pub spec fn State.all_birds_at(self, at: OutingVisit, catalog: Catalog) -> [Species] {
  claim every species: Species { result.has(species) == @counts(at, species, catalog) }

  range_list(1, 65_536)
    .filter_map(number => Species.of(number))
    .filter(species => @counts(at, species, catalog))
}

// `next` is the first after `after` that has a bird that counts, or none if none has.
pub spec fn State.is_next(self, next: OutingVisit?, after: OutingVisit, catalog: Catalog) -> Bool {
  (if next is some(at) {
    after.comes_before(at) and any species: Species { @counts(at, species, catalog) }
  })
    and every other: OutingVisit, species: Species {
      if after.comes_before(other) and @counts(other, species, catalog) {
        next is some(at) and not other.comes_before(at)
      }
    }
}

pub fn State.next_to_review(self, after: OutingVisit, catalog: Catalog) -> OutingVisit? {
  claim @is_next(result, after, catalog)

  var day = day_of(after)
  loop {
    if @first_on(day, after, catalog) is some(next) { return next }
    day = try @day_after(day)
  }
}

fn State.day_after(self, day: OutingDay) -> OutingDay? {
  key = try @checklists.all_by(it => it.day).after(day).limit(1).keys().first()
  day_of(outing_visit(key, @checklists.get(key) else panic("the index has only saved rows")))
}

fn State.first_on(self, day: OutingDay, after: OutingVisit, catalog: Catalog) -> OutingVisit? {
  var first: OutingVisit? = none
  for row in @checklists.all_with_key(it => it.day, day) {
    saved = row.value()
    at = outing_visit(row.key(), saved)
    if at.rank() <= after.rank() or (first is some(best) and best.rank() <= at.rank()) { continue }
    if not @counted_birds(at.outing, saved, catalog).is_empty() { first = at }
  }

  first
}

// Returns the birds that count, on all of the checklists at `at`.
pub fn State.birds_at(self, at: OutingVisit, catalog: Catalog) -> List<Species> {
  claim every species: Species { result.has(species) == @counts(at, species, catalog) }

  var birds = Set<Species>()
  for row in @checklists.all_with_key(it => it.day, day_of(at)) {
    saved = row.value()
    if saved.visit == at.visit { birds.extend(@counted_birds(at.outing, saved, catalog)) }
  }

  birds.keys()
}

fn State.counted_birds(self, outing: u64, saved: Checklist, catalog: Catalog) -> List<Species> {
  @rulings.without_rejected(outing, saved.shown_species(catalog))
}
