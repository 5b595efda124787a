import ./phone { Draft, monteverde }
import ./weights { ideal_hour }

fn report_of(draft: Draft) -> Report? {
  draft.checklist().report(draft.outing, monteverde, :trail, phone.catalog())
}

test "a report leaves out sensitive and unlisted species" {
  expect report_of(Draft { species: [1, 5, 61] })
    == Report { outing: 1, weight: ideal_hour, is_complete: true, species: [1] }
}

test "a checklist with no ordinary species has no report, whether it's complete or not" {
  species = each<List<Species>>([], [5], [6, 61])
  expect report_of(Draft { species, is_complete: each(true, false) }) is none
}

test "a checklist that's out of reach has no report" {
  expect report_of(Draft { visit: Visit { ..monteverde, elevation: 1_650 }, species: [1] }) is none
}

// Any checklist, with its species swapped for some that are sensitive or unlisted, or for none.
fn blank(draft: Draft, revision: u16) -> Checklist {
  Draft { ..draft, revision, species: each<List<Species>>([], [5], [6, 61]) }.checklist()
}

test "only the revision of a blank checklist decides what's refused" (
  draft: Draft,
  other_draft: Draft,
  ordinary_draft: Draft,
) {
  catalog = phone.catalog()
  (revision, other_revision) = (each<u16>(0, 1, 2), each<u16>(0, 1, 2))
  hidden = blank(draft, revision)
  other_hidden = blank(other_draft, other_revision)
  ordinary = Draft { ..ordinary_draft, revision: other_revision, species: [1] }.checklist()

  expect hidden.supersedes(other_hidden, catalog) == (revision > other_revision)
  expect hidden.supersedes(ordinary, catalog) == (revision > 0 and revision >= other_revision)
  expect ordinary.supersedes(hidden, catalog) == (other_revision >= revision)
}
