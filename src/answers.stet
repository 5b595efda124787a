// The questions that a phone can ask about a place, and their answers.
import ./search { Search }
import ./species { Catalog, Species }
import ./state { State }
import ./suggestions { Count, Suggestion }
import ./visit { Visit }
import ./weights { Reach }

pub type Question = suggest(here: Visit, count: Count, seen: List<Species>)

// What an answer rests on.
pub data Basis { reach: Reach, is_enough: Bool, complete_outings: Size }

pub type Answer = suggestions(Basis, List<Suggestion>)

pub fn answer(state: State, catalog: Catalog, question: Question) -> Answer {
  claim if question is :suggest(_, _, seen) {
    result is :suggestions(_, birds) and birds.all(bird => not seen.has(bird.species))
  }

  match question {
    :suggest(here, count, seen) => {
      found = search.search(state, catalog, here)
      :suggestions(basis_of(found), suggestions.likeliest(found.evidence, seen, count))
    }
  }
}

fn basis_of(found: Search) -> Basis {
  Basis {
    reach: found.reach,
    is_enough: found.evidence.is_enough(),
    complete_outings: found.evidence.complete_outings,
  }
}
