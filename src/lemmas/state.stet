// How the reports of two states compare, and what a submission does to that.
part of state

proof fn twins_have_same_report(
  a: State,
  b: State,
  key: Key,
  twin: Key,
  here: Visit,
  reach: Reach,
  sources: Sources,
  catalog: Catalog,
) {
  require a.is_twin(key, b, twin, catalog)
  require a.report_at(key, here, reach, sources, catalog) is not none

  claim a.report_at(key, here, reach, sources, catalog)
    == b.report_at(twin, here, reach, sources, catalog)

  report_has_counted_birds(a, key, here, reach, sources, catalog)
}

proof fn report_has_counted_birds(
  state: State,
  key: Key,
  here: Visit,
  reach: Reach,
  sources: Sources,
  catalog: Catalog,
) {
  claim if state.report_at(key, here, reach, sources, catalog) is some(report) {
    report.species == state.birds_of(key, catalog) and state.counted_at(key, catalog) is not none
  }
}

pub proof fn has_no_more_reports(
  a: State,
  b: State,
  here: Visit,
  reach: Reach,
  sources: Sources,
  catalog: Catalog,
) {
  require a.counts_no_more_than(b, catalog)

  claim every report in a.all_reports(here, reach, sources, catalog) {
    b.all_reports(here, reach, sources, catalog).has(report)
  }

  prove every key: Key {
    if a.report_at(key, here, reach, sources, catalog) is some(report) {
      b.all_reports(here, reach, sources, catalog).has(report)
    }
  } by {
    report_has_counted_birds(a, key, here, reach, sources, catalog)
    prove every twin: Key {
      if a.is_twin(key, b, twin, catalog) {
        a.report_at(key, here, reach, sources, catalog)
          == b.report_at(twin, here, reach, sources, catalog)
      }
    } by {
      twins_have_same_report(a, b, key, twin, here, reach, sources, catalog)
    }
  }
}

pub proof fn has_no_more_birds(a: State, b: State, at: OutingVisit, catalog: Catalog) {
  require a.counts_no_more_than(b, catalog)

  claim every species in a.all_birds_at(at, catalog) { b.all_birds_at(at, catalog).has(species) }

  twins_are_at_one_place(a, b, catalog)
}

proof fn twins_are_at_one_place(a: State, b: State, catalog: Catalog) {
  claim every key: Key, twin: Key {
    if a.is_twin(key, b, twin, catalog) {
      a.counted_at(key, catalog) == b.counted_at(twin, catalog)
    }
  }
}

pub proof fn only_one_is_next(
  a: State,
  b: State,
  after: OutingVisit,
  in_a: OutingVisit?,
  in_b: OutingVisit?,
  catalog: Catalog,
) {
  require a.counts_like(b, catalog),
    a.is_next(in_a, after, catalog),
    b.is_next(in_b, after, catalog)

  claim in_a == in_b

  next_is_no_later(a, b, after, in_a, in_b, catalog)
  next_is_no_later(b, a, after, in_b, in_a, catalog)
}

proof fn next_is_no_later(
  a: State,
  b: State,
  after: OutingVisit,
  in_a: OutingVisit?,
  in_b: OutingVisit?,
  catalog: Catalog,
) {
  require a.counts_no_more_than(b, catalog),
    a.is_next(in_a, after, catalog),
    b.is_next(in_b, after, catalog)

  claim if in_a is some(at) { in_b is some(other) and not at.comes_before(other) }

  twins_are_at_one_place(a, b, catalog)
}

pub proof fn look_alikes_count_alike(a: State, b: State, catalog: Catalog) {
  require a.shows_no_more_than(b, catalog), a.rulings.looks_like(b.rulings, catalog)

  claim a.counts_no_more_than(b, catalog)

  prove every key: Key {
    if a.counted_at(key, catalog) is not none {
      any twin: Key { a.is_twin(key, b, twin, catalog) }
    }
  } by {
    look_alike_has_twin(a, b, key, catalog)
  }
}

proof fn look_alike_has_twin(a: State, b: State, key: Key, catalog: Catalog) {
  require a.shows_no_more_than(b, catalog), a.rulings.looks_like(b.rulings, catalog)
  require a.counted_at(key, catalog) is not none

  claim any twin: Key { a.is_twin(key, b, twin, catalog) }

  if a.checklists.row(key) is some(saved) {
    prove not saved.is_only_hidden_records(catalog)
    filter_same(
      saved.ordinary_species(catalog),
      species => a.rulings.decision_on(key.0.outing, species) is not :rejected,
      species => b.rulings.decision_on(key.0.outing, species) is not :rejected,
    )
    prove every twin: Key {
      if twin.0 == key.0
          and b.checklists.row(twin) is some(alike)
          and alike.shows_the_same_as(saved, catalog) {
        a.is_twin(key, b, twin, catalog)
      }
    }
  }
}

pub proof fn look_alikes_refuse_alike(
  a: State,
  b: State,
  id: ChecklistId,
  sent_a: Checklist,
  sent_b: Checklist,
  catalog: Catalog,
) {
  require a.looks_like(b, catalog), sent_a.shows_the_same_as(sent_b, catalog)

  claim if a.refuses(id, sent_a, catalog) { b.refuses(id, sent_b, catalog) }
}

pub proof fn saving_keeps_look_alikes(
  before_a: State,
  before_b: State,
  a: State,
  b: State,
  id: ChecklistId,
  sent_a: Checklist,
  sent_b: Checklist,
  catalog: Catalog,
) {
  require before_a.looks_like(before_b, catalog), sent_a.shows_the_same_as(sent_b, catalog)
  require a.has_saved(id, sent_a, before_a), b.has_saved(id, sent_b, before_b)

  claim a.shows_no_more_than(b, catalog)
}

pub proof fn copies_count_alike(a: State, b: State, catalog: Catalog) {
  require a.has_only_copies_from(b)

  claim a.counts_no_more_than(b, catalog)

  prove every key: Key, twin: Key {
    if key.0.outing == twin.0.outing
        and a.checklists.row(key) is some(saved)
        and b.checklists.row(twin) == saved {
      a.is_twin(key, b, twin, catalog)
    }
  }
}

pub proof fn incomplete_checklists_add_incomplete_reports(
  more: State,
  fewer: State,
  here: Visit,
  reach: Reach,
  sources: Sources,
  catalog: Catalog,
) {
  require more.adds_only_incomplete_to(fewer)

  claim method.adds_only_incomplete(
    more.all_reports(here, reach, sources, catalog),
    fewer.all_reports(here, reach, sources, catalog),
  )

  copies_count_alike(fewer, more, catalog)
  has_no_more_reports(fewer, more, here, reach, sources, catalog)
  prove every key: Key {
    if more.checklists.row(key) is not none
        and more.report_at(key, here, reach, sources, catalog) is some(report)
        and report.is_complete {
      fewer.all_reports(here, reach, sources, catalog).has(report)
    }
  }
}

pub proof fn has_no_more_earlier_reports(
  a: State,
  b: State,
  at: OutingVisit,
  reach: Reach,
  catalog: Catalog,
) {
  spec earlier = Sources.earlier(other_than: at.outing, before: at.visit.date)

  require a.has_nothing_new_before(at, b), identical(a.rulings, b.rulings)

  claim every report in a.all_reports(at.visit, reach, earlier, catalog) {
    b.all_reports(at.visit, reach, earlier, catalog).has(report)
  }

  prove every key: Key {
    if a.report_at(key, at.visit, reach, earlier, catalog) is some(report) {
      b.report_at(key, at.visit, reach, earlier, catalog) == report
    }
  }
}

proof fn days_are_in_order() {
  claim every a: OutingVisit, b: OutingVisit {
    if a.comes_before(b) { day_of(a) <= day_of(b) }
  } by {
    time.epoch_day_is_monotonic(a.visit.date, b.visit.date)
  }
}
