// Picks the likeliest birds that the guests haven't seen yet.
import ./evidence { Chance, Evidence }
import ./species { Species }

// The limit keeps a reply small, so that a replayed request is of little use for flooding someone.
pub type Count = Int where 1 <= it <= 30

pub data Suggestion { species: Species, chance: Chance }

// The likelier comes first, and species with the same chance go in the order of their numbers.
pub spec fn Suggestion.ranks_above(self, species: Species, chance: Int) -> Bool {
  @chance > chance or (@chance == chance and @species < species)
}

pub fn likeliest(evidence: Evidence, seen: [Species], count: Count) -> List<Suggestion> {
  claim every suggestion in result { not seen.has(suggestion.species) }
  claim every suggestion in result { suggestion.chance == evidence.chance(suggestion.species) }
  claim every suggestion in result { evidence.has_record_of(suggestion.species) }
  claim result.size <= count
  claim every i in 0..result.size {
    every j in 0..i { result[j].ranks_above(result[i].species, result[i].chance) }
  }

  // A new bird is left out only if the list is full of ones that rank above it.
  claim every species: Species {
    not evidence.has_record_of(species)
      or seen.has(species)
      or result.any(suggestion => suggestion.species == species)
      or (result.size == count
        and result.all(suggestion => suggestion.ranks_above(species, evidence.chance(species))))
  }

  already_seen = Set.of(seen)
  var ranked = evidence.recorded_species()
    .filter(species => not already_seen.has(species))
    .map(species => Suggestion { species, chance: evidence.chance(species) })
  ranked.sort_by(suggestion => (-suggestion.chance, suggestion.species))
  ranked.truncate(count)
  ranked
}
