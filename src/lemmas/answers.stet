// Why a question has only one right answer.
part of answers

pub proof fn same_reports_give_same_answer(
  a: State,
  b: State,
  catalog: Catalog,
  question: Question,
) {
  spec here = question.here()

  require every reach: Reach {
    method.are_same_reports(
      a.all_reports(here, reach, :all, catalog),
      b.all_reports(here, reach, :all, catalog),
    )
  }

  claim if answer(a, catalog, question) returns in_a and answer(b, catalog, question) returns in_b {
    identical(in_a, in_b)
  }

  prove every reach: Reach {
    method.have_same_totals(
      a.all_reports(here, reach, :all, catalog),
      b.all_reports(here, reach, :all, catalog),
    )
  } by {
    method.same_reports_have_same_totals(
      a.all_reports(here, reach, :all, catalog),
      b.all_reports(here, reach, :all, catalog),
    )
  }

  if answer(a, catalog, question) returns in_a and answer(b, catalog, question) returns in_b {
    same_totals_give_same_answer(a, b, catalog, question, in_a, in_b)
  }
}

proof fn same_totals_give_same_answer(
  a: State,
  b: State,
  catalog: Catalog,
  question: Question,
  in_a: Answer,
  in_b: Answer,
) {
  require every reach: Reach {
    method.have_same_totals(
      a.all_reports(question.here(), reach, :all, catalog),
      b.all_reports(question.here(), reach, :all, catalog),
    )
  }

  require in_a.is_right(a, catalog, question), in_b.is_right(b, catalog, question)

  claim identical(in_a, in_b)

  if question is :suggest(here, count, seen)
      and in_a is :suggestions(basis_a, birds_a)
      and in_b is :suggestions(basis_b, birds_b) {
    prove basis_a == basis_b
    reports = a.all_reports(here, basis_a.reach, :all, catalog)
    prove suggestions.are_likeliest(birds_b, reports, seen, count)
    only_one_list(birds_a, birds_b, reports, seen, count)
  }
}

proof fn only_one_list(
  a: [Suggestion],
  b: [Suggestion],
  reports: [Report],
  seen: [Species],
  count: Count,
) {
  require suggestions.are_likeliest(a, reports, seen, count),
    suggestions.are_likeliest(b, reports, seen, count)

  claim a == b

  lists_begin_alike(a, b, reports, seen, count, max(a.size, b.size))
}

proof fn lists_begin_alike(
  a: [Suggestion],
  b: [Suggestion],
  reports: [Report],
  seen: [Species],
  count: Count,
  size: Int,
) {
  require suggestions.are_likeliest(a, reports, seen, count),
    suggestions.are_likeliest(b, reports, seen, count)
  require 0 <= size <= max(a.size, b.size)
  decreases size

  claim size <= a.size and size <= b.size and every i in 0..size { a[i] == b[i] }

  if size > 0 {
    lists_begin_alike(a, b, reports, seen, count, size - 1)
    if size <= a.size { next_ranks_as_high(a, b, reports, seen, count, size - 1) }

    // Each list's next bird ranks as high as the other's, so they're the same bird.
    if size <= b.size { next_ranks_as_high(b, a, reports, seen, count, size - 1) }
  }
}

proof fn next_ranks_as_high(
  a: [Suggestion],
  b: [Suggestion],
  reports: [Report],
  seen: [Species],
  count: Count,
  at: Int,
) {
  require suggestions.are_likeliest(a, reports, seen, count),
    suggestions.are_likeliest(b, reports, seen, count)
  require 0 <= at < a.size, at <= b.size, every i in 0..at { a[i] == b[i] }

  claim at < b.size and (b[at] == a[at] or b[at].ranks_above(a[at].species, a[at].chance))
}
