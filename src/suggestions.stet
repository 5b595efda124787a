// Picks the likeliest birds that the guests haven't seen yet.
part lemmas/suggestions

import ./checklist { Report }
import ./evidence { Chance, Evidence }
import ./method
import ./species { Species }

// The limit keeps a reply small, so that a replayed request is of little use for flooding someone.
pub type Count = Int where 1 <= it <= 30

pub data Suggestion { species: Species, chance: Chance }

// The likelier comes first, and species with the same chance go in the order of their numbers.
pub spec fn Suggestion.ranks_above(self, species: Species, chance: Int) -> Bool {
  @chance > chance or (@chance == chance and @species < species)
}

// These are the method's `count` likeliest new birds, or all of them if there are fewer.
pub spec fn are_likeliest(
  birds: [Suggestion],
  reports: [Report],
  seen: [Species],
  count: Count,
) -> Bool {
  birds.size <= count
    and (every bird in birds {
      method.is_recorded(bird.species, reports)
        and not seen.has(bird.species)
        and bird.chance == method.chance(bird.species, reports)
    })
    and (every i in 0..birds.size {
      every j in 0..i { birds[j].ranks_above(birds[i].species, birds[i].chance) }
    })
    and every species: Species {
      not method.is_recorded(species, reports)
        or seen.has(species)
        or birds.any(bird => bird.species == species)
        or (birds.size == count
          and birds.all(bird => bird.ranks_above(species, method.chance(species, reports))))
    }
}

pub fn likeliest(evidence: Evidence, seen: [Species], count: Count) -> List<Suggestion> {
  claim every suggestion in result { not seen.has(suggestion.species) }
  claim every suggestion in result { suggestion.chance == evidence.share_of(suggestion.species) }
  claim every suggestion in result { evidence.has_record_of(suggestion.species) }
  claim result.size <= count
  claim every i in 0..result.size {
    every j in 0..i { result[j].ranks_above(result[i].species, result[i].chance) }
  }

  // A new bird is left out only if the list is full of ones that rank above it.
  claim every species: Species {
    not evidence.has_record_of(species)
      or seen.has(species)
      or result.any(suggestion => suggestion.species == species)
      or (result.size == count
        and result.all(suggestion => suggestion.ranks_above(species, evidence.share_of(species))))
  }

  already_seen = Set.of(seen)
  var ranked = evidence.recorded_species()
    .filter(species => not already_seen.has(species))
    .map(species => Suggestion { species, chance: evidence.chance(species) })
  ranked.sort_by(suggestion => (-suggestion.chance, suggestion.species))
  ranked.truncate(count)
  ranked
}
