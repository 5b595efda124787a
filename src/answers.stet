// The questions that a phone can ask about a place, and their answers.
part lemmas/answers

import ./checklist { Report }
import ./evidence { Chance, Evidence }
import ./method
import ./search { Search }
import ./sources { Sources }
import ./species { Catalog, Species }
import ./state { State }
import ./suggestions { Count, Suggestion }
import ./verdicts { Verdict }
import ./visit { Visit }
import ./weights { Reach }

pub type Question =
  | suggest(here: Visit, count: Count, seen: List<Species>)
  | judge(here: Visit, species: Species)

pub spec fn Question.here(self) -> Visit {
  match self {
    :suggest(here, _, _) | :judge(here, _) => here
  }
}

// What an answer rests on.
pub data Basis { reach: Reach, is_enough: Bool, complete_outings: Size }

pub data Judgment { verdict: Verdict, chance: Chance, outings_with_species: Size }

pub type Answer =
  | suggestions(Basis, List<Suggestion>)
  | judgment(Basis, Judgment)
  | withheld
  | unknown_species

// ## The right answer

spec fn Basis.is_right(
  self,
  state: State,
  catalog: Catalog,
  here: Visit,
  sources: Sources,
) -> Bool {
  reports = state.all_reports(here, @reach, sources, catalog)
  search.stops_at(@reach, state, catalog, here, sources)
    and @is_enough == method.is_enough(reports)
    and @complete_outings == method.complete_outings(reports)
}

spec fn Judgment.is_right(self, species: Species, reports: [Report]) -> Bool {
  @chance == method.chance(species, reports)
    and @verdict.fits(@chance, method.is_enough(reports))
    and @outings_with_species == method.outings_with(species, reports)
}

// It's what the method gives, from all of the saved checklists.
pub spec fn Answer.is_right(self, state: State, catalog: Catalog, question: Question) -> Bool {
  match question {
    :suggest(here, count, seen) => self is :suggestions(basis, birds)
      and basis.is_right(state, catalog, here, :all)
      and suggestions.are_likeliest(
        birds,
        state.all_reports(here, basis.reach, :all, catalog),
        seen,
        count,
      )
    :judge(_, species) if not catalog.has(species) => self is :unknown_species
    :judge(_, species) if not catalog.may_show(species) => self is :withheld
    :judge(here, species) => self is :judgment(basis, judgment)
      and basis.is_right(state, catalog, here, :all)
      and judgment.is_right(species, state.all_reports(here, basis.reach, :all, catalog))
  }
}

// ## Answering

pub fn answer(state: State, catalog: Catalog, question: Question) -> Answer {
  claim result.is_right(state, catalog, question)
  claim if question is :suggest(_, _, seen) {
    result is :suggestions(_, birds) and birds.all(bird => not seen.has(bird.species))
  }

  // Whatever is saved, a sensitive species is never suggested.
  claim if result is :suggestions(_, birds) { birds.all(bird => catalog.may_show(bird.species)) }

  // A question about a sensitive species gets the same answer everywhere.
  claim if question is :judge(_, species) {
    (result is :judgment(_, _)) == catalog.may_show(species)
      and (result is :withheld) == (catalog.has(species) and not catalog.may_show(species))
  }

  match question {
    :suggest(here, count, seen) => {
      found = search.search(state, catalog, here, :all)
      :suggestions(basis_of(found), suggestions.likeliest(found.evidence, seen, count))
    }
    :judge(here, species) => {
      if not catalog.has(species) { return :unknown_species }
      if not catalog.may_show(species) { return :withheld }
      found = search.search(state, catalog, here, :all)
      :judgment(basis_of(found), judgment_of(species, found.evidence))
    }
  }
}

fn basis_of(found: Search) -> Basis {
  Basis {
    reach: found.reach,
    is_enough: found.evidence.is_enough(),
    complete_outings: found.evidence.complete_outings,
  }
}

fn judgment_of(species: Species, evidence: Evidence) -> Judgment {
  chance = evidence.chance(species)
  Judgment {
    verdict: verdicts.judge(chance, evidence.is_enough()),
    chance,
    outings_with_species: evidence.outings_with(species),
  }
}
