// The reviewers' rulings. They're kept apart from the checklists and applied as those are read, so
// no submission can undo one, and lifting one restores every answer.
import server/store
import ./checklist { Report }
import ./species { Catalog, Species }

// An outing's record of a species, on whichever of its checklists.
pub type Record = (u64, Species)

pub type Decision = undecided | accepted | rejected

// A lifted ruling is kept as undecided, so that a late copy of the earlier one can be refused.
pub data Ruling { revision: u16, decision: Decision }

pub type Rulings { by_record: store.Table<Record, Ruling> = store.Table() }

pub Rulings is store.Tables

pub fn Rulings.new() -> Rulings { Rulings {} }

pub spec fn Rulings.saved_for(self, record: Record) -> Ruling? { @by_record.row(record) }

pub spec fn Rulings.decision_on(self, outing: u64, species: Species) -> Decision {
  @saved_for((outing, species))?.decision else :undecided
}

// ## Changing

pub spec fn Rulings.refuses(self, record: Record, ruling: Ruling) -> Bool {
  @saved_for(record) is some(saved) and saved.revision >= ruling.revision and saved != ruling
}

// It's `before` with this ruling for this record, and no other change.
pub spec fn Rulings.has_saved(self, record: Record, ruling: Ruling, before: Rulings) -> Bool {
  @saved_for(record) == ruling and every other: Record {
    other == record or @saved_for(other) == before.saved_for(other)
  }
}

// Saves the ruling and returns true, unless another is saved with this revision or a later one.
pub fn Rulings.rule(edit self, record: Record, ruling: Ruling) -> Bool {
  claim result == not (old self).refuses(record, ruling)
  claim if result {
    @has_saved(record, ruling, before: old self)
  } else {
    identical(self, old self)
  }

  if @by_record.get(record) is some(saved)
      and saved.revision >= ruling.revision
      and saved != ruling {
    return false
  }

  @by_record.put(record, ruling)
  true
}

pub inline fn Rulings.has_only_revised(self, before: Rulings) -> Bool {
  @by_record.all_changes(before.by_record, (_, earlier, later) => match earlier {
    some(saved) => later is some(kept) and kept.revision > saved.revision
    none => true
  })
}

// ## Applying

pub fn Rulings.is_accepted(self, outing: u64, species: Species) -> Bool {
  claim result == (@decision_on(outing, species) is :accepted)

  @by_record.get((outing, species))?.decision == :accepted
}

pub fn Rulings.without_rejected(self, outing: u64, take birds: List<Species>) -> List<Species> {
  claim result == (old birds).filter(species => @decision_on(outing, species) is not :rejected)

  // Few outings have a ruling, so this saves a search from looking up every bird that it meets.
  if @by_record.size() == 0 or @by_record.count_under(outing) == 0 { return birds }
  birds.filter(species => @by_record.get((outing, species))?.decision != :rejected)
}

pub spec fn Rulings.applied_to(self, report: Report) -> Report? {
  kept = report.species.filter(species => @decision_on(report.outing, species) is not :rejected)
  if kept.is_empty() { none } else { Report { ..report, species: kept } }
}

// Returns none if all of the report's birds are rejected. It's then like a blank checklist, which
// could give away the place of a sensitive bird if it counted.
pub fn Rulings.apply_to(self, take report: Report) -> Report? {
  claim result == @applied_to(old report)

  Report { outing, weight, is_complete, species } = take report
  counted = @without_rejected(outing, species)
  if counted.is_empty() { return none }
  Report { outing, weight, is_complete, species: counted }
}

// ## Comparing two servers' rulings, for promises.stet

// They differ only in rulings on hidden species.
pub spec fn Rulings.looks_like(self, other: Rulings, catalog: Catalog) -> Bool {
  every record: Record {
    if catalog.may_show(record.1) { @saved_for(record) == other.saved_for(record) }
  }
}

pub spec fn Rulings.accepts_the_same_as(self, other: Rulings, catalog: Catalog) -> Bool {
  every outing: u64, species: Species {
    if catalog.may_show(species) {
      (@decision_on(outing, species) is :accepted)
        == (other.decision_on(outing, species) is :accepted)
    }
  }
}
