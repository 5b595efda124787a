// Adds up the outings near a visit, and estimates the chance of finding each species there.
part lemmas/evidence

import ./checklist { Report }
import ./method
import ./outings { Outing, Outings }
import ./species { Species }
import ./weights { ideal_hour }

// This is in hundredths of a percent.
pub type Chance = Int where 0 <= it <= 10_000

// This is added to every denominator, so that one faint record doesn't make a bird certain.
const smoothing_weight = ideal_hour / 10

// Evidence is too thin with fewer complete outings than this, or if they weigh less than this.
const min_complete_outings = 20
const min_complete_weight = 2 * ideal_hour

// The totals of the outings that reported one species.
data Sightings { outings: Size = 0, presence: Size = 0, complete_weight: Size = 0 }

pub type Evidence {
  pub readonly complete_outings: Size,
  complete_weight: Size,  // the total weight of those
  sightings: Map<Species, Sightings>,
}

// ## The terms of the claims

pub spec fn weight_for(species: Species, outings: [Outing]) -> Int {
  outings.sum(outing => if outing.has(species) { outing.presence } else { 0 })
}

pub spec fn weight_against(species: Species, outings: [Outing]) -> Int {
  outings.sum(outing => if outing.has(species) { 0 } else { outing.absence })
}

pub spec fn Evidence.has_record_of(self, species: Species) -> Bool { @sightings.has(species) }

// What `chance` returns. Unlike that call, this has a value for every species.
pub spec fn Evidence.share_of(self, species: Species) -> Int {
  method.share(@presence(species), @absence(species))
}

// It has the totals that the method gives for these reports.
pub spec fn Evidence.sums_up(self, reports: [Report]) -> Bool {
  @complete_outings == method.complete_outings(reports)
    and @complete_weight == method.complete_weight(reports)
    and every species: Species {
      @presence(species) == method.weight_for(species, reports)
        and @absence(species) == method.weight_against(species, reports)
        and @outings_with(species) == method.outings_with(species, reports)
        and @has_record_of(species) == method.is_recorded(species, reports)
    }
}

// ## Adding up

pub fn Evidence.of(merged: Outings) -> Evidence {
  claim result.sums_up(merged.reports)

  proof merged_totals(merged.by_id, merged.reports)
  totals_of(merged.by_id)
}

fn totals_of(by_id: Map<u64, Outing>) -> Evidence {
  spec outings = by_id.values()

  claim result.complete_outings == outings.count(outing => outing.absence > 0)
  claim result.complete_weight == outings.sum(outing => outing.absence)

  // Each outing counts once for each species, either for it or against it.
  claim every species: Species {
    result.presence(species) == weight_for(species, outings)
      and result.absence(species) == weight_against(species, outings)
      and result.outings_with(species) == outings.count(outing => outing.has(species))
  }

  claim every species: Species {
    result.has_record_of(species) == any outing in outings { outing.has(species) }
  }

  var evidence = Evidence { complete_outings: 0, complete_weight: 0, sightings: Map() }
  for done in 0..by_id.size {
    // The totals are those of the outings so far.
    invariant every species: Species {
      evidence.presence(species) == weight_for(species, outings[..done])
        and evidence.absence(species) == weight_against(species, outings[..done])
        and evidence.outings_with(species) == outings[..done].count(earlier => earlier.has(species))
    }

    evidence.add(by_id.value_at(done))
  }

  evidence
}

fn Evidence.add(edit self, outing: Outing) {
  claim @complete_outings == old @complete_outings + if outing.absence > 0 { 1 } else { 0 }
  claim @complete_weight == old @complete_weight + outing.absence
  claim every species: Species {
    if outing.has(species) {
      @sightings_of(species).is_one_more(than: (old self).sightings_of(species), outing: outing)
    } else {
      @sightings_of(species) == (old self).sightings_of(species)
    }
  }

  claim every species: Species {
    @has_record_of(species) == ((old self).has_record_of(species) or outing.has(species))
  }

  if outing.absence > 0 { @complete_outings += 1 }
  @complete_weight += outing.absence
  for species in outing.species() {
    edit sightings = @sightings.get_or_insert(species, Sightings {})
    sightings.outings += 1
    sightings.presence += outing.presence
    sightings.complete_weight += outing.absence
  }
}

spec fn Sightings.is_one_more(self, than: Sightings, outing: Outing) -> Bool {
  @outings == than.outings + 1
    and @presence == than.presence + outing.presence
    and @complete_weight == than.complete_weight + outing.absence
}

// ## Reading

fn Evidence.sightings_of(self, species: Species) -> Sightings {
  @sightings.get(species) else Sightings {}
}

pub fn Evidence.recorded_species(self) -> List<Species> { @sightings.keys() }

pub fn Evidence.outings_with(self, species: Species) -> Size { @sightings_of(species).outings }

fn Evidence.presence(self, species: Species) -> Size { @sightings_of(species).presence }

fn Evidence.absence(self, species: Species) -> Int {
  @complete_weight - @sightings_of(species).complete_weight
}

pub fn Evidence.is_enough(self) -> Bool {
  @complete_outings >= min_complete_outings and @complete_weight >= min_complete_weight
}

// The chance that an outing like the visit finds the species.
pub fn Evidence.chance(self, species: Species) -> Chance {
  // It's the species' share of the weight, rounded up.
  spec whole = @presence(species) + @absence(species) + smoothing_weight
  claim (result - 1) * whole < 10_000 * @presence(species) <= result * whole
  claim result == @share_of(species)

  chance_from(@presence(species), Size(@absence(species)))
}

fn chance_from(presence: Size, absence: Size) -> Chance {
  // It's rounded up, so that only a species with no records has no chance.
  claim (result > 0) == (presence > 0)

  Chance(
    presence.mul_div(10_000, presence + absence + smoothing_weight, :ceiling)
      else panic("it's at most 10,000")
  )
}
