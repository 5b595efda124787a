// The questions that a phone can ask about a place, and their answers.
import ./evidence { Chance, Evidence }
import ./search { Search }
import ./species { Catalog, Species }
import ./state { State }
import ./suggestions { Count, Suggestion }
import ./verdicts { Verdict }
import ./visit { Visit }
import ./weights { Reach }

pub type Question =
  | suggest(here: Visit, count: Count, seen: List<Species>)
  | judge(here: Visit, species: Species)

// What an answer rests on.
pub data Basis { reach: Reach, is_enough: Bool, complete_outings: Size }

pub data Judgment { verdict: Verdict, chance: Chance, outings_with_species: Size }

pub type Answer =
  | suggestions(Basis, List<Suggestion>)
  | judgment(Basis, Judgment)
  | withheld
  | unknown_species

pub fn answer(state: State, catalog: Catalog, question: Question) -> Answer {
  claim if question is :suggest(_, _, seen) {
    result is :suggestions(_, birds) and birds.all(bird => not seen.has(bird.species))
  }

  // Whatever is saved, a sensitive species is never suggested.
  claim if result is :suggestions(_, birds) { birds.all(bird => catalog.may_show(bird.species)) }

  // A question about a sensitive species gets the same answer everywhere.
  claim if question is :judge(_, species) {
    (result is :judgment(_, _)) == catalog.may_show(species)
      and (result is :withheld) == (catalog.has(species) and not catalog.may_show(species))
  }

  match question {
    :suggest(here, count, seen) => {
      found = search.search(state, catalog, here)
      :suggestions(basis_of(found), suggestions.likeliest(found.evidence, seen, count))
    }
    :judge(here, species) => {
      if not catalog.has(species) { return :unknown_species }
      if not catalog.may_show(species) { return :withheld }
      found = search.search(state, catalog, here)
      :judgment(basis_of(found), judgment_of(species, found.evidence))
    }
  }
}

fn basis_of(found: Search) -> Basis {
  Basis {
    reach: found.reach,
    is_enough: found.evidence.is_enough(),
    complete_outings: found.evidence.complete_outings,
  }
}

fn judgment_of(species: Species, evidence: Evidence) -> Judgment {
  chance = evidence.chance(species)
  Judgment {
    verdict: verdicts.judge(chance, evidence.is_enough()),
    chance,
    outings_with_species: evidence.outings_with(species),
  }
}
