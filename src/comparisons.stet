// The terms that compare two states, for promises.stet. None of this runs.
part of state

// The two states have the same checklists that count, with the same birds that count, and the same
// acceptances. They may differ in any hidden or rejected records, and in who sent what.
pub spec fn State.counts_like(self, other: State, catalog: Catalog) -> Bool {
  @counts_no_more_than(other, catalog)
    and other.counts_no_more_than(self, catalog)
    and @rulings.accepts_the_same_as(other.rulings, catalog)
}

pub spec fn State.counts_no_more_than(self, other: State, catalog: Catalog) -> Bool {
  every key: Key {
    if @counted_at(key, catalog) is not none {
      any twin: Key { @is_twin(key, other, twin, catalog) }
    }
  }
}

// Its checklist `key` and the other's `twin` count for just the same.
spec fn State.is_twin(self, key: Key, other: State, twin: Key, catalog: Catalog) -> Bool {
  key.0.outing == twin.0.outing
    and @checklists.row(key) is some(saved)
    and other.checklists.row(twin) is some(alike)
    and saved.weighs_the_same_as(alike)
    and @birds_of(key, catalog) == other.birds_of(twin, catalog)
}

// The two states differ only in hidden records, and in rulings on those.
pub spec fn State.looks_like(self, other: State, catalog: Catalog) -> Bool {
  @shows_no_more_than(other, catalog)
    and other.shows_no_more_than(self, catalog)
    and @rulings.looks_like(other.rulings, catalog)
}

pub spec fn State.shows_no_more_than(self, other: State, catalog: Catalog) -> Bool {
  every key: Key {
    if @checklists.row(key) is some(saved) {
      saved.shows_nothing_at_revision_0(catalog) or other.has_look_alike(key.0, saved, catalog)
    }
  }
}

spec fn State.has_look_alike(
  self,
  id: ChecklistId,
  checklist: Checklist,
  catalog: Catalog,
) -> Bool {
  any key: Key {
    key.0 == id
      and @checklists.row(key) is some(saved)
      and saved.shows_the_same_as(checklist, catalog)
  }
}

// Each of its checklists is in `other` too, on the same outing, though maybe from another observer.
// The rulings are the same.
pub spec fn State.has_only_copies_from(self, other: State) -> Bool {
  identical(@rulings, other.rulings) and every key: Key {
    if @checklists.row(key) is some(saved) { other.has_on_outing(key.0.outing, saved) }
  }
}

pub spec fn State.adds_only_incomplete_to(self, fewer: State) -> Bool {
  fewer.has_only_copies_from(self) and every key: Key {
    if @checklists.row(key) is some(saved) and saved.is_marked_complete() {
      fewer.has_on_outing(key.0.outing, saved)
    }
  }
}

// Each of its checklists is in `other` too, unless it's of that outing, or of that date or later.
pub spec fn State.has_nothing_new_before(self, at: OutingVisit, other: State) -> Bool {
  every key: Key {
    if @checklists.row(key) is some(saved)
        and key.0.outing != at.outing
        and saved.visit.date < at.visit.date {
      other.checklists.row(key) == saved
    }
  }
}

spec fn State.has_on_outing(self, outing: u64, checklist: Checklist) -> Bool {
  any key: Key { key.0.outing == outing and @checklists.row(key) == checklist }
}
