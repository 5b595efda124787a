import ./phone { Draft, monteverde }
import ./weights { ideal_hour }

fn report_of(draft: Draft) -> Report? {
  draft.checklist().report(draft.outing, monteverde, :trail, phone.catalog())
}

test "a report leaves out sensitive and unlisted species" {
  expect report_of(Draft { species: [1, 6, 8] })
    == Report { outing: 1, weight: ideal_hour, is_complete: true, species: [1] }
}

test "with only sensitive species, a complete checklist is empty and an incomplete one is nothing" {
  expect report_of(Draft { species: [6] }) is some(Report { species: [], .. })
  expect report_of(Draft { species: [6], is_complete: false }) is none
}

test "a checklist that's out of reach has no report" {
  expect report_of(Draft { visit: Visit { ..monteverde, elevation: 1_650 }, species: [1] }) is none
}
