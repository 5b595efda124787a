// The questions that a phone can ask, and their answers.
part lemmas/answers

import ./checklist { Report }
import ./doubts { Doubt }
import ./evidence { Chance, Evidence }
import ./method
import ./query { Query, Sources }
import ./search { Search }
import ./species { Catalog, Species }
import ./state { State }
import ./suggestions { Count, Suggestion }
import ./verdicts { Verdict }
import ./visit { OutingVisit, Visit }
import ./weights { Reach }

pub type Question =
  | suggest(here: Visit, count: Count, seen: List<Species>)
  | judge(here: Visit, species: Species)
  | check_list(at: OutingVisit, birds: List<Species>)
  | next_to_review(after: OutingVisit)

// What an answer rests on.
pub data Basis { reach: Reach, is_enough: Bool, complete_outings: Size }

pub data Judgment { verdict: Verdict, chance: Chance, outings_with_species: Size }

// This has all of the doubtful birds, though a reply lists only the first few.
pub data DoubtList { basis: Basis, birds: List<Doubt> }

pub type Answer =
  | suggestions(Basis, List<Suggestion>)
  | judgment(Basis, Judgment)
  | doubts(DoubtList)
  | to_review(at: OutingVisit, list: DoubtList, total: Size)
  | no_more
  | withheld
  | unknown_species

// ## The right answer

spec fn Basis.is_right(self, state: State, query: Query) -> Bool {
  reports = state.all_reports(query, @reach)
  search.stops_at(@reach, state, query)
    and @is_enough == method.is_enough(reports)
    and @complete_outings == method.complete_outings(reports)
}

spec fn Judgment.is_right(self, species: Species, reports: [Report]) -> Bool {
  @chance == method.chance(species, reports)
    and @verdict.fits(@chance, method.is_enough(reports))
    and @outings_with_species == method.outings_with(species, reports)
}

spec fn open_to_doubt(birds: [Species], outing: u64, state: State, catalog: Catalog) -> [Species] {
  birds.filter(
    species => catalog.may_show(species)
      and state.rulings.decision_on(outing, species) is not :accepted
  )
}

spec fn DoubtList.is_right(
  self,
  state: State,
  catalog: Catalog,
  at: OutingVisit,
  birds: [Species],
) -> Bool {
  @basis.is_right(state, Query.earlier(at, catalog))
    and doubts.are_flagged(
      @birds,
      state.all_reports(Query.earlier(at, catalog), @basis.reach),
      open_to_doubt(birds, at.outing, state, catalog),
    )
}

spec fn each_once(birds: [Species]) -> [Species] {
  claim result.all_distinct(species => species)
  claim every species in birds { result.has(species) }
  claim every species in result { birds.has(species) }

  last = birds.last() else return []
  earlier = each_once(birds[..birds.size - 1])
  if earlier.has(last) { earlier } else { earlier + [last] }
}

// It's what the method gives, from all of the saved checklists.
pub spec fn Answer.is_right(
  self,
  state: State,
  catalog: Catalog,
  now: Moment,
  question: Question,
) -> Bool {
  match question {
    :suggest(here, count, seen) => self is :suggestions(basis, birds)
      and basis.is_right(state, Query.all(here, catalog))
      and suggestions.are_likeliest(
        birds,
        state.all_reports(Query.all(here, catalog), basis.reach),
        seen,
        count,
      )
    :judge(_, species) if not catalog.has(species) => self is :unknown_species
    :judge(_, species) if not catalog.may_show(species) => self is :withheld
    :judge(here, species) => self is :judgment(basis, judgment)
      and basis.is_right(state, Query.all(here, catalog))
      and judgment.is_right(species, state.all_reports(Query.all(here, catalog), basis.reach))
    :check_list(_, birds) if not birds.all(species => catalog.has(species)) =>
      self is :unknown_species
    :check_list(at, birds) => self is :doubts(list) and list.is_right(state, catalog, at, birds)
    :next_to_review(after) => match self {
      :to_review(at, list, total) => state.is_next_ready(at, after, now, catalog)
        and list.is_right(state, catalog, at, state.all_birds_at(at, catalog))
        and total == each_once(state.all_birds_at(at, catalog)).size
      :no_more => state.is_next_ready(none, after, now, catalog)
      else => false
    }
  }
}

// ## Answering

// `now` decides only which dates have ended, for a reviewer.
pub fn answer(state: State, catalog: Catalog, now: Moment, question: Question) -> Answer {
  claim result.is_right(state, catalog, now, question)
  claim if question is :suggest(_, _, seen) {
    result is :suggestions(_, birds) and birds.all(bird => not seen.has(bird.species))
  }

  // Whatever is saved, a sensitive species is never suggested.
  claim if result is :suggestions(_, birds) { birds.all(bird => catalog.may_show(bird.species)) }

  // Nor is one ever doubted.
  claim if result is :doubts(list) | :to_review(_, list, _) {
    list.birds.all(bird => catalog.may_show(bird.species))
  }

  // Only the reviewer's question lists a checklist.
  claim if result is :to_review(_, _, _) { question is :next_to_review(_) }

  // A reviewer is never told of more doubtful birds than birds, or of a list with none, and the
  // total fits in its two bytes.
  claim if result is :to_review(_, list, total) {
    list.birds.size <= total and 1 <= total <= 65_535
  }

  // A question about a sensitive species gets the same answer everywhere.
  claim if question is :judge(_, species) {
    (result is :judgment(_, _)) == catalog.may_show(species)
      and (result is :withheld) == (catalog.has(species) and not catalog.may_show(species))
  }

  match question {
    :suggest(here, count, seen) => {
      found = search.search(state, Query { here, sources: :all, catalog })
      :suggestions(basis_of(found), suggestions.likeliest(found.evidence, seen, count))
    }
    :judge(here, species) => {
      if not catalog.has(species) { return :unknown_species }
      if not catalog.may_show(species) { return :withheld }
      found = search.search(state, Query { here, sources: :all, catalog })
      :judgment(basis_of(found), judgment_of(species, found.evidence))
    }
    :check_list(at, birds) => {
      if not birds.all(species => catalog.has(species)) { return :unknown_species }
      :doubts(doubt_list(state, catalog, at, birds))
    }
    :next_to_review(after) => next_to_review(state, catalog, now, after)
  }
}

fn next_to_review(state: State, catalog: Catalog, now: Moment, after: OutingVisit) -> Answer {
  claim result.is_right(state, catalog, now, :next_to_review(after))
  claim if result is :to_review(_, list, total) {
    list.birds.size <= total and 1 <= total <= 65_535
  }

  at = state.next_to_review(after, catalog) else return :no_more

  // More may come in for that date, and be ordered before this one. The rest are no earlier.
  if not visit.has_ended(at.visit.date, now) { return :no_more }

  birds = state.birds_at(at, catalog)
  list = doubt_list(state, catalog, at, birds)
  proof doubts.order_of_birds_is_ignored(
    list.birds,
    state.all_reports(Query.earlier(at, catalog), list.basis.reach),
    open_to_doubt(birds, at.outing, state, catalog),
    open_to_doubt(state.all_birds_at(at, catalog), at.outing, state, catalog),
  )
  proof same_number_of_species(birds, each_once(state.all_birds_at(at, catalog)))
  proof pigeonhole(list.birds, doubt => doubt.species, birds)
  proof pigeonhole_in_range(birds, species => species, 1, 65_536)

  // The total has no hidden bird, or it would give away the place and date of one.
  :to_review(at, list, birds.size)
}

fn doubt_list(state: State, catalog: Catalog, at: OutingVisit, birds: [Species]) -> DoubtList {
  claim result.is_right(state, catalog, at, birds)

  earlier = Sources.earlier(other_than: at.outing, before: at.visit.date)
  found = search.search(state, Query { here: at.visit, sources: earlier, catalog })
  in_question = birds.filter(
    species => catalog.may_show(species) and not state.rulings.is_accepted(at.outing, species)
  )
  DoubtList { basis: basis_of(found), birds: doubts.flagged(found.evidence, in_question) }
}

fn basis_of(found: Search) -> Basis {
  Basis {
    reach: found.reach,
    is_enough: found.evidence.is_enough(),
    complete_outings: found.evidence.complete_outings,
  }
}

fn judgment_of(species: Species, evidence: Evidence) -> Judgment {
  chance = evidence.chance(species)
  Judgment {
    verdict: verdicts.judge(chance, evidence.is_enough()),
    chance,
    outings_with_species: evidence.outings_with(species),
  }
}
