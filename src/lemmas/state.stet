// Why states that look alike have the same reports.
part of state

pub proof fn look_alikes_have_same_reports(
  a: State,
  b: State,
  here: Visit,
  reach: Reach,
  catalog: Catalog,
) {
  require a.looks_like(b, catalog)

  claim method.are_same_reports(
    a.all_reports(here, reach, catalog),
    b.all_reports(here, reach, catalog),
  )

  prove every key: Key {
    if a.report_at(key, here, reach, catalog) is some(report) {
      b.all_reports(here, reach, catalog).has(report)
    }
  } by {
    has_report_too(a, b, key, here, reach, catalog)
  }

  prove every key: Key {
    if b.report_at(key, here, reach, catalog) is some(report) {
      a.all_reports(here, reach, catalog).has(report)
    }
  } by {
    has_report_too(b, a, key, here, reach, catalog)
  }
}

proof fn has_report_too(a: State, b: State, key: Key, here: Visit, reach: Reach, catalog: Catalog) {
  require a.shows_no_more_than(b, catalog)

  claim if a.report_at(key, here, reach, catalog) is some(report) {
    b.all_reports(here, reach, catalog).has(report)
  }

  if a.checklists.row(key) is some(saved)
      and a.report_at(key, here, reach, catalog) is some(report) {
    prove not saved.is_only_hidden_records(catalog)
    prove every other: Key {
      if other.0 == key.0
          and b.checklists.row(other) is some(twin)
          and twin.shows_the_same_as(saved, catalog) {
        b.report_at(other, here, reach, catalog) == report
      }
    }
  }
}
