// Proves the rules in NOTES.md that compare what the server says in two states. None of this runs.
import ./answers { Answer, Question }
import ./method
import ./protocol
import ./species { Catalog, Species }
import ./state { State }
import ./weights { Reach }

// ## Sensitive birds

pub proof fn hidden_records_change_no_answer(
  a: State,
  b: State,
  catalog: Catalog,
  question: Question,
  id: u64,
) {
  require a.looks_like(b, catalog)

  claim if answers.answer(a, catalog, question) returns in_a
      and answers.answer(b, catalog, question) returns in_b {
    identical(in_a, in_b)
      and protocol.encode_reply(id, :answered(in_a)) == protocol.encode_reply(id, :answered(in_b))
  }

  prove every reach: Reach {
    method.have_same_totals(
      a.all_reports(question.here(), reach, catalog),
      b.all_reports(question.here(), reach, catalog),
    )
  } by {
    state.look_alikes_have_same_reports(a, b, question.here(), reach, catalog)
    method.same_reports_have_same_totals(
      a.all_reports(question.here(), reach, catalog),
      b.all_reports(question.here(), reach, catalog),
    )
  }

  if answers.answer(a, catalog, question) returns in_a
      and answers.answer(b, catalog, question) returns in_b {
    answers.same_totals_give_same_answer(a, b, catalog, question, in_a, in_b)
  }
}
