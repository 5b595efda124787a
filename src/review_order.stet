// Goes through the checklists that count, in the order that a reviewer gets them. Those of one
// outing, place and date are taken as one.
part of state

// The key of the index `day`. An outing has few checklists in a day, so it leaves out the place.
type OutingDay = (Int, u64)

fn day_of(at: OutingVisit) -> OutingDay { (at.visit.date.day_number(), at.outing) }

fn outing_visit(key: Key, checklist: Checklist) -> OutingVisit {
  OutingVisit { outing: key.0.outing, visit: checklist.visit }
}

// ## The terms of the claims

// The checklist's birds that are neither hidden nor rejected.
spec fn State.birds_of(self, key: Key, catalog: Catalog) -> [Species] {
  saved = @checklists.row(key) else return []
  saved.ordinary_species(catalog)
    .filter(species => @rulings.decision_on(key.0.outing, species) is not :rejected)
}

// The checklist's outing, place and date, or none if it counts for nothing.
spec fn State.counted_at(self, key: Key, catalog: Catalog) -> OutingVisit? {
  saved = try @checklists.row(key)
  if @birds_of(key, catalog).is_empty() { return none }
  OutingVisit { outing: key.0.outing, visit: saved.visit }
}

pub spec fn State.all_birds_at(self, at: OutingVisit, catalog: Catalog) -> [Species] {
  claim every species in result {
    any key: Key {
      @counted_at(key, catalog) == at and @birds_of(key, catalog).has(species)
    }
  }

  claim every key: Key {
    if @counted_at(key, catalog) == at {
      every species in @birds_of(key, catalog) { result.has(species) }
    }
  }

  @checklists.entries().flat_map(((key, _)) => if @counted_at(key, catalog) == at {
    @birds_of(key, catalog)
  } else {
    []
  })
}

// `next` is the first after `after` that counts, or none if there are no more.
pub spec fn State.is_next(self, next: OutingVisit?, after: OutingVisit, catalog: Catalog) -> Bool {
  (if next is some(at) {
    after.comes_before(at) and any key: Key { @counted_at(key, catalog) == at }
  })
    and every key: Key {
      if @counted_at(key, catalog) is some(other) and after.comes_before(other) {
        next is some(at) and not other.comes_before(at)
      }
    }
}

// The same, of those whose dates have ended everywhere.
pub spec fn State.is_next_ready(
  self,
  next: OutingVisit?,
  after: OutingVisit,
  now: Moment,
  catalog: Catalog,
) -> Bool {
  match next {
    some(at) => @is_next(at, after, catalog) and visit.has_ended(at.visit.date, now)
    none => every key: Key {
      if @counted_at(key, catalog) is some(other) and after.comes_before(other) {
        not visit.has_ended(other.visit.date, now)
      }
    }
  }
}

// ## Finding them

pub fn State.next_to_review(self, after: OutingVisit, catalog: Catalog) -> OutingVisit? {
  claim @is_next(result, after, catalog)

  var outing_day = day_of(after)
  loop {
    invariant every key: Key {
      if @counted_at(key, catalog) is some(other) and after.comes_before(other) {
        outing_day <= day_of(other)
      }
    }

    if @first_on(outing_day, after, catalog) is some(next) { return next }
    outing_day = try @next_outing(outing_day)
  }
}

// Every saved checklist is in both indexes. But one function gives it both of its keys, so the
// prover knows that only where working out its point for the index `cell` doesn't panic.
spec fn State.is_indexed(self, key: Key) -> Bool { @point_at(key) is not none }

// Returns the next outing of the same day, or else the first of the next day that has one.
fn State.next_outing(self, after: OutingDay) -> OutingDay? {
  claim every key: Key {
    if @is_indexed(key)
        and @checklists.row(key) is some(saved)
        and after < day_of(outing_visit(key, saved)) {
      result is some(next) and next <= day_of(outing_visit(key, saved))
    }
  }

  prove every key: Key {
    if @is_indexed(key) and @checklists.row(key) is some(saved) {
      @checklists.rows_with(it => it.day, day_of(outing_visit(key, saved))).has(key)
    }
  }

  later = @checklists.all_by(it => it.day).after(after)
  prove every key: Key {
    if @is_indexed(key)
        and @checklists.row(key) is some(saved)
        and after < day_of(outing_visit(key, saved)) {
      later.rows_left().has(key)
    }
  }

  key = try later.limit(1).keys().first()
  day_of(outing_visit(key, @checklists.get(key) else panic("the index has only saved rows")))
}

fn State.first_on(self, day: OutingDay, after: OutingVisit, catalog: Catalog) -> OutingVisit? {
  claim if result is some(at) {
    day_of(at) == day
      and after.comes_before(at)
      and any key: Key { @counted_at(key, catalog) == at }
  }

  claim every key: Key {
    if @counted_at(key, catalog) is some(other)
        and day_of(other) == day
        and after.comes_before(other) {
      result is some(at) and not other.comes_before(at)
    }
  }

  var first: OutingVisit? = none
  for row in @checklists.all_with_key(it => it.day, day) {
    invariant if first is some(at) {
      day_of(at) == day
        and after.comes_before(at)
        and any key: Key { @counted_at(key, catalog) == at }
    }

    invariant every key: Key {
      if @counted_at(key, catalog) is some(other)
          and day_of(other) == day
          and after.comes_before(other) {
        _rest.rows_left().has(key) or (first is some(at) and not other.comes_before(at))
      }
    }

    saved = row.value()
    at = outing_visit(row.key(), saved)
    if at.rank() <= after.rank() or (first is some(best) and best.rank() <= at.rank()) { continue }
    if not @counted_birds(at.outing, saved, catalog).is_empty() { first = at }
  }

  first
}

// Returns the birds that count, on all of the checklists at `at`, each once.
pub fn State.birds_at(self, at: OutingVisit, catalog: Catalog) -> List<Species> {
  claim result.all_distinct(species => species)
  claim every species in result { @all_birds_at(at, catalog).has(species) }
  claim every species in @all_birds_at(at, catalog) { result.has(species) }

  var birds = Set<Species>()
  for row in @checklists.all_with_key(it => it.day, day_of(at)) {
    invariant every species in birds { @all_birds_at(at, catalog).has(species) }
    invariant every key: Key {
      if @counted_at(key, catalog) == at and not _rest.rows_left().has(key) {
        every species in @birds_of(key, catalog) { birds.has(species) }
      }
    }

    saved = row.value()
    if saved.visit != at.visit { continue }
    counted = @counted_birds(at.outing, saved, catalog)
    prove counted == @birds_of(row.key(), catalog)
    prove counted.is_empty() or @counted_at(row.key(), catalog) == at
    prove every species in counted { @all_birds_at(at, catalog).has(species) }
    birds.extend(counted)
  }

  birds.keys()
}

fn State.counted_birds(self, outing: u64, saved: Checklist, catalog: Catalog) -> List<Species> {
  @rulings.without_rejected(outing, saved.shown_species(catalog))
}
