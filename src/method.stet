// README.md's method, as formulas over the reports within one reach. None of this runs. The code is
// proved to agree with it, so it has its own copy of each number.
part lemmas/method

import ./checklist { Report }
import ./species { Species }

// ## One outing

// Returns the number of each outing, once.
pub spec fn outing_ids(reports: [Report]) -> [u64] {
  claim result.all_distinct(id => id)
  claim every report in reports { result.has(report.outing) }
  claim every id in result { reports.any(report => report.outing == id) }

  last = reports.last() else return []
  earlier = outing_ids(reports[..reports.size - 1])
  if earlier.has(last.outing) { earlier } else { earlier + [last.outing] }
}

pub spec fn has_found(id: u64, species: Species, reports: [Report]) -> Bool {
  any report in reports { report.outing == id and report.species.has(species) }
}

// The weight of the outing's heaviest checklist, or 0 if it has none.
pub spec fn heaviest(id: u64, reports: [Report]) -> Int {
  claim result >= 0
  claim every report in reports { report.outing != id or report.weight <= result }
  claim result == 0 or any report in reports { report.outing == id and report.weight == result }

  last = reports.last() else return 0
  earlier = heaviest(id, reports[..reports.size - 1])
  if last.outing == id { max(earlier, last.weight) } else { earlier }
}

// The same, of its complete checklists alone.
pub spec fn heaviest_complete(id: u64, reports: [Report]) -> Int {
  claim result >= 0
  claim every report in reports {
    report.outing != id or not report.is_complete or report.weight <= result
  }

  claim result == 0 or any report in reports {
    report.outing == id and report.is_complete and report.weight == result
  }

  last = reports.last() else return 0
  earlier = heaviest_complete(id, reports[..reports.size - 1])
  if last.outing == id and last.is_complete { max(earlier, last.weight) } else { earlier }
}

// ## Totals, which each have one term for each outing

pub spec fn complete_outings(reports: [Report]) -> Int {
  outing_ids(reports).sum(id => if heaviest_complete(id, reports) > 0 { 1 } else { 0 })
}

pub spec fn complete_weight(reports: [Report]) -> Int {
  outing_ids(reports).sum(id => heaviest_complete(id, reports))
}

pub spec fn outings_with(species: Species, reports: [Report]) -> Int {
  outing_ids(reports).sum(id => if has_found(id, species, reports) { 1 } else { 0 })
}

pub spec fn weight_for(species: Species, reports: [Report]) -> Int {
  claim result >= 0

  outing_ids(reports)
    .sum(id => if has_found(id, species, reports) { heaviest(id, reports) } else { 0 })
}

pub spec fn weight_against(species: Species, reports: [Report]) -> Int {
  claim result >= 0

  outing_ids(reports)
    .sum(id => if has_found(id, species, reports) { 0 } else { heaviest_complete(id, reports) })
}

// ## Estimates

pub spec fn is_recorded(species: Species, reports: [Report]) -> Bool {
  any report in reports { report.species.has(species) }
}

pub spec fn is_enough(reports: [Report]) -> Bool {
  complete_outings(reports) >= 20 and complete_weight(reports) >= 200_000_000
}

// In hundredths of a percent, rounded up.
pub spec fn share(found: Int, missed: Int) -> Int {
  if found < 0 or missed < 0 { 0 } else { (10_000 * found).ceil_div(found + missed + 10_000_000) }
}

pub spec fn chance(species: Species, reports: [Report]) -> Int {
  share(weight_for(species, reports), weight_against(species, reports))
}

pub spec fn is_flagged(species: Species, reports: [Report]) -> Bool {
  is_enough(reports) and chance(species, reports) < 200
}

// ## Comparing two lists of reports

// They may be in any order, and repeated.
pub spec fn are_same_reports(a: [Report], b: [Report]) -> Bool {
  (every report in a { b.has(report) }) and every report in b { a.has(report) }
}

// So every estimate is the same too.
pub spec fn have_same_totals(a: [Report], b: [Report]) -> Bool {
  complete_outings(a) == complete_outings(b)
    and complete_weight(a) == complete_weight(b)
    and every species: Species {
      weight_for(species, a) == weight_for(species, b)
        and weight_against(species, a) == weight_against(species, b)
        and outings_with(species, a) == outings_with(species, b)
        and is_recorded(species, a) == is_recorded(species, b)
    }
}

pub spec fn adds_only_incomplete(more: [Report], fewer: [Report]) -> Bool {
  (every report in fewer { more.has(report) })
    and every report in more { fewer.has(report) or not report.is_complete }
}

// It rests on just as much evidence, and no bird is less likely.
pub spec fn has_no_lower_chances(more: [Report], fewer: [Report]) -> Bool {
  complete_outings(more) == complete_outings(fewer)
    and complete_weight(more) == complete_weight(fewer)
    and every species: Species { chance(species, more) >= chance(species, fewer) }
}
