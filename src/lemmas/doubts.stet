// Why only one list has just the flagged birds, whatever order they were given in.
part of doubts

pub proof fn order_of_birds_is_ignored(
  doubts: [Doubt],
  reports: [Report],
  birds: [Species],
  same_birds: [Species],
) {
  require are_flagged(doubts, reports, birds)
  require every species in birds { same_birds.has(species) }
  require every species in same_birds { birds.has(species) }

  claim are_flagged(doubts, reports, same_birds)
}

pub proof fn only_one_flagged_list(
  a: [Doubt],
  b: [Doubt],
  reports_a: [Report],
  reports_b: [Report],
  birds_a: [Species],
  birds_b: [Species],
) {
  require are_flagged(a, reports_a, birds_a), are_flagged(b, reports_b, birds_b)
  require method.have_same_totals(reports_a, reports_b)
  require every species in birds_a { birds_b.has(species) }
  require every species in birds_b { birds_a.has(species) }

  claim a == b

  prove every species: Species {
    method.chance(species, reports_a) == method.chance(species, reports_b)
  }

  prove every doubt in a { b.has(doubt) }
  prove every doubt in b { a.has(doubt) }

  same_members_sorted(a, b, (first, second) => first.comes_before(second))
}
