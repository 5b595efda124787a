// Proves the rules in NOTES.md that compare what the server says in two states. None of this runs.
import ./answers { Answer, Question }
import ./checklist { Checklist, ChecklistId }
import ./method
import ./protocol
import ./query { Query }
import ./rulings { Record, Ruling }
import ./species { Catalog, Species }
import ./state { State }
import ./suggestions { Count }
import ./visit { OutingVisit, Visit }
import ./weights { Reach }

// ## Doubts and rulings

// A mistake can't switch off its own flag, and nor can those who chase it that day or later.
pub proof fn no_bird_vouches_for_itself(
  a: State,
  b: State,
  catalog: Catalog,
  now: Moment,
  at: OutingVisit,
  birds: List<Species>,
) {
  spec question = Question.check_list(at, birds)

  require a.has_nothing_new_before(at, b),
    b.has_nothing_new_before(at, a),
    identical(a.rulings, b.rulings)

  claim if answers.answer(a, catalog, now, question) returns in_a
      and answers.answer(b, catalog, now, question) returns in_b {
    identical(in_a, in_b)
  }

  if answers.answer(a, catalog, now, question) returns :doubts(in_a)
      and answers.answer(b, catalog, now, question) returns :doubts(in_b) {
    answers.only_earlier_checklists_matter(a, b, catalog, at, birds, in_a, in_b)
  }
}

// A rejected bird might as well have been left off, and a checklist with no other ordinary bird
// might as well not have been sent. Nothing else about a ruling matters but that it accepts a bird,
// so lifting one restores every answer.
pub proof fn only_birds_that_count_change_an_answer(
  a: State,
  b: State,
  catalog: Catalog,
  now: Moment,
  question: Question,
) {
  require a.counts_like(b, catalog)

  claim if answers.answer(a, catalog, now, question) returns in_a
      and answers.answer(b, catalog, now, question) returns in_b {
    identical(in_a, in_b)
  }

  if answers.answer(a, catalog, now, question) returns in_a
      and answers.answer(b, catalog, now, question) returns in_b {
    answers.only_one_answer(a, b, catalog, now, question, in_a, in_b)
  }
}

// Catching up never takes a reviewer past a checklist that can still come in on time, whatever its
// outing and place.
pub proof fn catching_up_skips_nothing(
  state: State,
  catalog: Catalog,
  now: Moment,
  after: OutingVisit,
  sent: OutingVisit,
  sent_at: Moment,
) {
  require now <= sent_at, not visit.has_ended(sent.visit.date, sent_at)

  claim if answers.answer(state, catalog, now, :next_to_review(after)) returns :to_review(
    at, _, _,
  ) {
    at.comes_before(sent)
  }
}

// ## Sensitive birds

pub proof fn hidden_records_change_no_answer(
  a: State,
  b: State,
  catalog: Catalog,
  now: Moment,
  question: Question,
  id: u64,
) {
  require a.looks_like(b, catalog)

  claim if answers.answer(a, catalog, now, question) returns in_a
      and answers.answer(b, catalog, now, question) returns in_b {
    identical(in_a, in_b)
      and protocol.encode_reply(id, :answered(in_a)) == protocol.encode_reply(id, :answered(in_b))
  }

  state.look_alikes_count_alike(a, b, catalog)

  // The same holds the other way.
  state.look_alikes_count_alike(b, a, catalog)
  only_birds_that_count_change_an_answer(a, b, catalog, now, question)
}

// The same checklist, give or take its hidden records, gets the same reply in two states that look
// alike, and leaves them looking alike.
pub fn hidden_records_change_no_submission(
  edit a: State,
  edit b: State,
  catalog: Catalog,
  id: ChecklistId,
  sent_a: Checklist,
  sent_b: Checklist,
) -> ProofOnly<Bool> fails nothing {
  proved require a.looks_like(b, catalog), sent_a.shows_the_same_as(sent_b, catalog)
  claim result

  spec before_a = a
  spec before_b = b
  is_saved_in_a = a.submit(id, sent_a, catalog)
  is_saved_in_b = b.submit(id, sent_b, catalog)
  proof state.look_alikes_refuse_alike(before_a, before_b, id, sent_a, sent_b, catalog)
  proof state.look_alikes_refuse_alike(before_b, before_a, id, sent_b, sent_a, catalog)
  if is_saved_in_a and is_saved_in_b {
    // Each row of `a` still has its look-alike in `b`.
    proof state.saving_keeps_look_alikes(before_a, before_b, a, b, id, sent_a, sent_b, catalog)

    // The same holds the other way.
    proof state.saving_keeps_look_alikes(before_b, before_a, b, a, id, sent_b, sent_a, catalog)
  }

  proof_only(is_saved_in_a == is_saved_in_b and a.looks_like(b, catalog))
}

// So does a ruling on an ordinary species, and no other reaches the store.
pub fn hidden_records_change_no_ruling(
  edit a: State,
  edit b: State,
  catalog: Catalog,
  record: Record,
  ruling: Ruling,
) -> ProofOnly<Bool> fails nothing {
  proved require a.looks_like(b, catalog), catalog.may_show(record.1)
  claim result

  is_saved_in_a = a.rule(record, ruling)
  is_saved_in_b = b.rule(record, ruling)
  proof_only(is_saved_in_a == is_saved_in_b and a.looks_like(b, catalog))
}

// A checklist that has nothing but hidden records might as well not have been sent.
pub fn hidden_checklist_leaves_no_trace(
  edit state: State,
  catalog: Catalog,
  id: ChecklistId,
  sent: Checklist,
) -> ProofOnly<Bool> fails nothing {
  proved require sent.shows_nothing_at_revision_0(catalog)
  claim result

  spec before = state
  _ = state.submit(id, sent, catalog)
  proof_only(state.looks_like(before, catalog))
}

// A guide who has seen nothing yet is never told of outings that found no bird, since it would be
// easy to guess that they found a sensitive one.
pub proof fn outings_always_show_a_bird(
  state: State,
  catalog: Catalog,
  now: Moment,
  here: Visit,
  count: Count,
) {
  spec question = Question.suggest(here, count, [])

  claim if answers.answer(state, catalog, now, question) returns :suggestions(basis, birds) {
    basis.complete_outings == 0 or not birds.is_empty()
  }

  if answers.answer(state, catalog, now, question) returns :suggestions(basis, _) {
    reports = state.all_reports(Query.all(here, catalog), basis.reach)

    // An outing has a report, and every report has a bird that could be suggested.
    if reports.first() is some(report) { prove method.is_recorded(report.species[0], reports) }
  }
}

// ## Shared outings and incomplete checklists

// However many companions send a checklist that's already saved for their outing, it changes
// nothing.
pub proof fn copies_change_no_answer(
  a: State,
  b: State,
  catalog: Catalog,
  now: Moment,
  question: Question,
) {
  require a.has_only_copies_from(b), b.has_only_copies_from(a)

  claim if answers.answer(a, catalog, now, question) returns in_a
      and answers.answer(b, catalog, now, question) returns in_b {
    identical(in_a, in_b)
  }

  only_birds_that_count_change_an_answer(a, b, catalog, now, question)
}

// Incomplete checklists never make a bird less likely, or a sighting of it suspect, and they don't
// change how far the search goes.
pub proof fn incomplete_checklists_count_against_nothing(
  fewer: State,
  more: State,
  catalog: Catalog,
  now: Moment,
  here: Visit,
  species: Species,
) {
  require more.adds_only_incomplete_to(fewer)

  claim if answers.answer(fewer, catalog, now, :judge(here, species)) returns :judgment(
    basis, judgment,
  ) and answers.answer(more, catalog, now, :judge(here, species)) returns answer {
    answer is :judgment(new_basis, new_judgment)
      and new_basis == basis
      and new_judgment.chance >= judgment.chance
      and (judgment.verdict.deserves_second_look or not new_judgment.verdict.deserves_second_look)
  }

  query = Query.all(here, catalog)
  prove every reach: Reach {
    method.has_no_lower_chances(more.all_reports(query, reach), fewer.all_reports(query, reach))
  } by {
    state.incomplete_checklists_add_incomplete_reports(more, fewer, query, reach)
    method.incomplete_reports_lower_no_chance(
      more.all_reports(query, reach),
      fewer.all_reports(query, reach),
    )
  }
}
