// How the reports of two states compare, and what a submission does to that.
part of state

pub proof fn has_no_more_reports(a: State, b: State, query: Query, reach: Reach) {
  require a.counts_no_more_than(b, query.catalog)

  claim every report in a.all_reports(query, reach) { b.all_reports(query, reach).has(report) }

  prove every key: Key {
    if a.report_at(key, query, reach) is some(report) { b.all_reports(query, reach).has(report) }
  } by {
    // The checklist's twin gives the same report.
    prove every twin: Key {
      if a.is_twin(key, b, twin, query.catalog) {
        a.report_at(key, query, reach) == b.report_at(twin, query, reach)
      }
    }
  }
}

pub proof fn has_no_more_birds(a: State, b: State, at: OutingVisit, catalog: Catalog) {
  require a.counts_no_more_than(b, catalog)

  claim every species in a.all_birds_at(at, catalog) { b.all_birds_at(at, catalog).has(species) }
}

pub proof fn only_one_is_next(
  a: State,
  b: State,
  after: OutingVisit,
  now: Moment,
  in_a: OutingVisit?,
  in_b: OutingVisit?,
  catalog: Catalog,
) {
  require a.counts_like(b, catalog),
    a.is_next_ready(in_a, after, now, catalog),
    b.is_next_ready(in_b, after, now, catalog)

  claim in_a == in_b
}

pub proof fn look_alikes_count_alike(a: State, b: State, catalog: Catalog) {
  require a.shows_no_more_than(b, catalog), a.rulings.looks_like(b.rulings, catalog)

  claim a.counts_no_more_than(b, catalog)

  prove every key: Key {
    if a.counted_at(key, catalog) is not none {
      any twin: Key { a.is_twin(key, b, twin, catalog) }
    }
  } by {
    look_alike_has_twin(a, b, key, catalog)
  }
}

proof fn look_alike_has_twin(a: State, b: State, key: Key, catalog: Catalog) {
  require a.shows_no_more_than(b, catalog), a.rulings.looks_like(b.rulings, catalog)
  require a.counted_at(key, catalog) is not none

  claim any twin: Key { a.is_twin(key, b, twin, catalog) }

  if a.checklists.row(key) is some(saved) {
    filter_same(
      saved.ordinary_species(catalog),
      species => a.rulings.decision_on(key.0.outing, species) is not :rejected,
      species => b.rulings.decision_on(key.0.outing, species) is not :rejected,
    )
  }
}

pub proof fn look_alikes_refuse_alike(
  a: State,
  b: State,
  id: ChecklistId,
  sent_a: Checklist,
  sent_b: Checklist,
  catalog: Catalog,
) {
  require a.looks_like(b, catalog), sent_a.shows_the_same_as(sent_b, catalog)

  claim if a.refuses(id, sent_a, catalog) { b.refuses(id, sent_b, catalog) }
}

pub proof fn saving_keeps_look_alikes(
  before_a: State,
  before_b: State,
  a: State,
  b: State,
  id: ChecklistId,
  sent_a: Checklist,
  sent_b: Checklist,
  catalog: Catalog,
) {
  require before_a.looks_like(before_b, catalog), sent_a.shows_the_same_as(sent_b, catalog)
  require a.has_saved(id, sent_a, before_a), b.has_saved(id, sent_b, before_b)

  claim a.shows_no_more_than(b, catalog)
}

pub proof fn incomplete_checklists_add_incomplete_reports(
  more: State,
  fewer: State,
  query: Query,
  reach: Reach,
) {
  require more.adds_only_incomplete_to(fewer)

  claim method.adds_only_incomplete(more.all_reports(query, reach), fewer.all_reports(query, reach))

  has_no_more_reports(fewer, more, query, reach)
  prove every key: Key {
    if more.checklists.row(key) is not none
        and more.report_at(key, query, reach) is some(report)
        and report.is_complete {
      fewer.all_reports(query, reach).has(report)
    }
  }
}

pub proof fn has_no_more_earlier_reports(
  a: State,
  b: State,
  at: OutingVisit,
  reach: Reach,
  catalog: Catalog,
) {
  spec query = Query.earlier(at, catalog)

  require a.has_nothing_new_before(at, b), identical(a.rulings, b.rulings)

  claim every report in a.all_reports(query, reach) { b.all_reports(query, reach).has(report) }

  prove every key: Key {
    if a.report_at(key, query, reach) is some(report) { b.report_at(key, query, reach) == report }
  }
}
