// Picks out the birds on a list that deserve a second look.
part lemmas/doubts

import ./checklist { Report }
import ./evidence { Chance, Evidence }
import ./method
import ./species { Species }
import ./verdicts

pub data Doubt { species: Species, chance: Chance }

// The less likely comes first, and species with the same chance go in the order of their numbers.
pub spec fn Doubt.comes_before(self, other: Doubt) -> Bool {
  @chance < other.chance or (@chance == other.chance and @species < other.species)
}

// These are just those of `birds` that the method flags, in order.
pub spec fn are_flagged(doubts: [Doubt], reports: [Report], birds: [Species]) -> Bool {
  (every doubt in doubts {
    birds.has(doubt.species)
      and method.is_flagged(doubt.species, reports)
      and doubt.chance == method.chance(doubt.species, reports)
  })
    and (every i in 0..doubts.size {
      every j in 0..i { doubts[j].comes_before(doubts[i]) }
    })
    and every species in birds {
      not method.is_flagged(species, reports) or doubts.any(doubt => doubt.species == species)
    }
}

pub fn flagged(evidence: Evidence, birds: [Species]) -> List<Doubt> {
  claim every doubt in result {
    birds.has(doubt.species)
      and evidence.is_enough()
      and doubt.chance == evidence.share_of(doubt.species)
      and doubt.chance < 200
  }

  claim every i in 0..result.size {
    every j in 0..i { result[j].comes_before(result[i]) }
  }

  claim every species in birds {
    if evidence.is_enough() and evidence.share_of(species) < 200 {
      result.any(doubt => doubt.species == species)
    }
  }

  var doubts = Set.of(birds)
    .keys()
    .map(species => Doubt { species, chance: evidence.chance(species) })
    .filter(doubt => verdicts.judge(doubt.chance, evidence.is_enough()).deserves_second_look)
  doubts.sort_by(doubt => (doubt.chance, doubt.species))
  doubts
}
