// Why a question has only one right answer.
part of answers

spec fn have_same_totals(a: State, b: State, query: Query) -> Bool {
  every reach: Reach {
    method.have_same_totals(a.all_reports(query, reach), b.all_reports(query, reach))
  }
}

proof fn totals_agree(a: State, b: State, query: Query) {
  require a.counts_like(b, query.catalog)

  claim have_same_totals(a, b, query)

  prove every reach: Reach {
    method.have_same_totals(a.all_reports(query, reach), b.all_reports(query, reach))
  } by {
    state.has_no_more_reports(a, b, query, reach)

    // The same holds the other way.
    state.has_no_more_reports(b, a, query, reach)
    method.same_reports_have_same_totals(a.all_reports(query, reach), b.all_reports(query, reach))
  }
}

pub proof fn only_one_answer(
  a: State,
  b: State,
  catalog: Catalog,
  now: Moment,
  question: Question,
  in_a: Answer,
  in_b: Answer,
) {
  require a.counts_like(b, catalog)
  require in_a.is_right(a, catalog, now, question), in_b.is_right(b, catalog, now, question)

  claim identical(in_a, in_b)

  match question {
    :suggest(here, count, seen) => {
      totals_agree(a, b, Query.all(here, catalog))
      if in_a is :suggestions(basis_a, birds_a) and in_b is :suggestions(basis_b, birds_b) {
        prove basis_a == basis_b
        reports = a.all_reports(Query.all(here, catalog), basis_a.reach)
        prove suggestions.are_likeliest(birds_b, reports, seen, count)
        suggestions.only_one_likeliest_list(birds_a, birds_b, reports, seen, count)
      }
    }
    :judge(here, _) => totals_agree(a, b, Query.all(here, catalog))
    :check_list(at, birds) => {
      // A check rests on the totals of the earlier checklists.
      totals_agree(a, b, Query.earlier(at, catalog))
      if in_a is :doubts(list_a) and in_b is :doubts(list_b) {
        only_one_doubt_list(a, b, catalog, at, birds, birds, list_a, list_b)
      }
    }
    :next_to_review(after) => only_one_to_review(a, b, catalog, now, after, in_a, in_b)
  }
}

proof fn only_one_to_review(
  a: State,
  b: State,
  catalog: Catalog,
  now: Moment,
  after: OutingVisit,
  in_a: Answer,
  in_b: Answer,
) {
  require a.counts_like(b, catalog)
  require in_a.is_right(a, catalog, now, :next_to_review(after)),
    in_b.is_right(b, catalog, now, :next_to_review(after))

  claim identical(in_a, in_b)

  next_a: OutingVisit? = if in_a is :to_review(at, _, _) { at } else { none }
  next_b: OutingVisit? = if in_b is :to_review(at, _, _) { at } else { none }
  state.only_one_is_next(a, b, after, now, next_a, next_b, catalog)
  if in_a is :to_review(at, list_a, _) and in_b is :to_review(_, list_b, _) {
    totals_agree(a, b, Query.earlier(at, catalog))
    state.has_no_more_birds(a, b, at, catalog)

    // The same holds the other way.
    state.has_no_more_birds(b, a, at, catalog)
    same_number_of_species(
      each_once(a.all_birds_at(at, catalog)),
      each_once(b.all_birds_at(at, catalog)),
    )
    only_one_doubt_list(
      a,
      b,
      catalog,
      at,
      a.all_birds_at(at, catalog),
      b.all_birds_at(at, catalog),
      list_a,
      list_b,
    )
  }
}

proof fn same_number_of_species(a: [Species], b: [Species]) {
  require a.all_distinct(species => species), b.all_distinct(species => species)
  require every species in a { b.has(species) }
  require every species in b { a.has(species) }

  claim a.size == b.size

  pigeonhole(a, species => species, b)
  pigeonhole(b, species => species, a)
}

pub proof fn only_earlier_checklists_matter(
  a: State,
  b: State,
  catalog: Catalog,
  at: OutingVisit,
  birds: [Species],
  in_a: DoubtList,
  in_b: DoubtList,
) {
  require a.has_nothing_new_before(at, b),
    b.has_nothing_new_before(at, a),
    identical(a.rulings, b.rulings)
  require in_a.is_right(a, catalog, at, birds), in_b.is_right(b, catalog, at, birds)

  claim identical(in_a, in_b)

  prove every reach: Reach {
    method.have_same_totals(
      a.all_reports(Query.earlier(at, catalog), reach),
      b.all_reports(Query.earlier(at, catalog), reach),
    )
  } by {
    state.has_no_more_earlier_reports(a, b, at, reach, catalog)

    // The same holds the other way.
    state.has_no_more_earlier_reports(b, a, at, reach, catalog)
    method.same_reports_have_same_totals(
      a.all_reports(Query.earlier(at, catalog), reach),
      b.all_reports(Query.earlier(at, catalog), reach),
    )
  }

  only_one_doubt_list(a, b, catalog, at, birds, birds, in_a, in_b)
}

proof fn only_one_doubt_list(
  a: State,
  b: State,
  catalog: Catalog,
  at: OutingVisit,
  birds_a: [Species],
  birds_b: [Species],
  in_a: DoubtList,
  in_b: DoubtList,
) {
  require have_same_totals(a, b, Query.earlier(at, catalog))
  require a.rulings.accepts_the_same_as(b.rulings, catalog)
  require every species in birds_a { birds_b.has(species) }
  require every species in birds_b { birds_a.has(species) }
  require in_a.is_right(a, catalog, at, birds_a), in_b.is_right(b, catalog, at, birds_b)

  claim identical(in_a, in_b)

  prove in_a.basis == in_b.basis

  doubts.only_one_flagged_list(
    in_a.birds,
    in_b.birds,
    a.all_reports(Query.earlier(at, catalog), in_a.basis.reach),
    b.all_reports(Query.earlier(at, catalog), in_a.basis.reach),
    open_to_doubt(birds_a, at.outing, a, catalog),
    open_to_doubt(birds_b, at.outing, b, catalog),
  )
}
