// How the reports of two states compare, and what a submission does to that.
part of state

pub proof fn look_alikes_have_same_reports(
  a: State,
  b: State,
  here: Visit,
  reach: Reach,
  sources: Sources,
  catalog: Catalog,
) {
  require a.looks_like(b, catalog)

  claim method.are_same_reports(
    a.all_reports(here, reach, sources, catalog),
    b.all_reports(here, reach, sources, catalog),
  )

  prove every key: Key {
    if a.report_at(key, here, reach, sources, catalog) is some(report) {
      b.all_reports(here, reach, sources, catalog).has(report)
    }
  } by {
    has_report_too(a, b, key, here, reach, sources, catalog)
  }

  prove every key: Key {
    if b.report_at(key, here, reach, sources, catalog) is some(report) {
      a.all_reports(here, reach, sources, catalog).has(report)
    }
  } by {
    has_report_too(b, a, key, here, reach, sources, catalog)
  }
}

proof fn has_report_too(
  a: State,
  b: State,
  key: Key,
  here: Visit,
  reach: Reach,
  sources: Sources,
  catalog: Catalog,
) {
  require a.shows_no_more_than(b, catalog)

  claim if a.report_at(key, here, reach, sources, catalog) is some(report) {
    b.all_reports(here, reach, sources, catalog).has(report)
  }

  if a.checklists.row(key) is some(saved)
      and a.report_at(key, here, reach, sources, catalog) is some(report) {
    prove not saved.is_only_hidden_records(catalog)
    prove every other: Key {
      if other.0 == key.0
          and b.checklists.row(other) is some(twin)
          and twin.shows_the_same_as(saved, catalog) {
        b.report_at(other, here, reach, sources, catalog) == report
      }
    }
  }
}

pub proof fn look_alikes_refuse_alike(
  a: State,
  b: State,
  id: ChecklistId,
  sent_a: Checklist,
  sent_b: Checklist,
  catalog: Catalog,
) {
  require a.looks_like(b, catalog), sent_a.shows_the_same_as(sent_b, catalog)

  claim if a.refuses(id, sent_a, catalog) { b.refuses(id, sent_b, catalog) }
}

pub proof fn saving_keeps_look_alikes(
  before_a: State,
  before_b: State,
  a: State,
  b: State,
  id: ChecklistId,
  sent_a: Checklist,
  sent_b: Checklist,
  catalog: Catalog,
) {
  require before_a.looks_like(before_b, catalog), sent_a.shows_the_same_as(sent_b, catalog)
  require a.has_saved(id, sent_a, before_a), b.has_saved(id, sent_b, before_b)

  claim a.shows_no_more_than(b, catalog)
}

pub proof fn copies_have_same_reports(
  a: State,
  b: State,
  here: Visit,
  reach: Reach,
  sources: Sources,
  catalog: Catalog,
) {
  require a.has_only_copies_from(b)

  claim every report in a.all_reports(here, reach, sources, catalog) {
    b.all_reports(here, reach, sources, catalog).has(report)
  }

  prove every key: Key {
    if a.checklists.row(key) is not none
        and a.report_at(key, here, reach, sources, catalog) is some(report) {
      b.all_reports(here, reach, sources, catalog).has(report)
    }
  }
}

pub proof fn incomplete_checklists_add_incomplete_reports(
  more: State,
  fewer: State,
  here: Visit,
  reach: Reach,
  sources: Sources,
  catalog: Catalog,
) {
  require more.adds_only_incomplete_to(fewer)

  claim method.adds_only_incomplete(
    more.all_reports(here, reach, sources, catalog),
    fewer.all_reports(here, reach, sources, catalog),
  )

  copies_have_same_reports(fewer, more, here, reach, sources, catalog)
  prove every key: Key {
    if more.checklists.row(key) is not none
        and more.report_at(key, here, reach, sources, catalog) is some(report)
        and report.is_complete {
      fewer.all_reports(here, reach, sources, catalog).has(report)
    }
  }
}
