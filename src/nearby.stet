// Finds the checklists near a place, by the index `cell`.
part of state

// The index `cell` divides space into cubes, which are this many meters wide.
const cell_size = 5_000

fn cell_of(meters: Int) -> Int { meters.floor_div(cell_size) }

// Numbers the cubes in the order of x, y and z. The Earth is under 4,096 of them wide. This isn't a
// tuple, since the prover can't tell which tuples are in a range of keys.
fn cell_number(x: Int, y: Int, z: Int) -> Int { (x * 4_096 + y) * 4_096 + z }

// The reports that a look at every saved checklist would give.
pub spec fn State.all_reports(self, query: Query, reach: Reach) -> [Report] {
  claim every report in result {
    any key: Key { @report_at(key, query, reach) == report }
  }

  claim every key: Key {
    if @report_at(key, query, reach) is some(report) { result.has(report) }
  }

  @checklists.entries().filter_map(((key, _)) => @report_at(key, query, reach))
}

spec fn State.report_at(self, key: Key, query: Query, reach: Reach) -> Report? {
  saved = try @checklists.row(key)
  if not query.sources.has(key.0.outing, saved.visit.date) { return none }
  @rulings.applied_to(try saved.report(key.0.outing, query.here, reach, query.catalog))
}

fn State.point_at(self, key: Key) -> Point? { (try @checklists.get(key)).visit.point() }

spec fn State.is_in_cells(self, key: Key, lowest: Int, highest: Int) -> Bool {
  @point_at(key) is some(point)
    and lowest <= cell_number(cell_of(point.x), cell_of(point.y), cell_of(point.z)) <= highest
}

// Merges the reports of all the checklists in the query's sources that are within reach.
pub fn State.outings(self, query: Query, reach: Reach) -> Outings {
  claim every report in result.reports {
    every species in report.species { query.catalog.may_show(species) }
  }

  // Whatever has been sent, and by whom, a rejected record isn't among them.
  claim every report in result.reports {
    every species in report.species {
      @rulings.decision_on(report.outing, species) is not :rejected
    }
  }

  // The index adds nothing, and misses nothing.
  claim every report in result.reports { @all_reports(query, reach).has(report) }
  claim every report in @all_reports(query, reach) { result.reports.has(report) }

  center = query.here.point()
  radius = reach.distance
  prove every key: Key {
    if @report_at(key, query, reach) is not none {
      @point_at(key) is some(point)
        and (point.x - center.x).abs() < radius
        and (point.y - center.y).abs() < radius
        and (point.z - center.z).abs() < radius
    }
  }

  var found = Outings.new()
  for x in cell_of(center.x - radius)..cell_of(center.x + radius) + 1 {
    invariant every key: Key {
      if @report_at(key, query, reach) is some(report) and @point_at(key) is some(point) {
        cell_of(point.x) >= x or found.reports.has(report)
      }
    }

    for y in cell_of(center.y - radius)..cell_of(center.y + radius) + 1 {
      invariant every key: Key {
        if @report_at(key, query, reach) is some(report) and @point_at(key) is some(point) {
          cell_of(point.x) > x
            or (cell_of(point.x) == x and cell_of(point.y) >= y)
            or found.reports.has(report)
        }
      }

      lowest = cell_number(x, y, cell_of(center.z - radius))
      highest = cell_number(x, y, cell_of(center.z + radius))
      @add_from_cells(edit found, lowest, highest, query, reach)
    }
  }

  found
}

fn State.add_from_cells(
  self,
  edit found: Outings,
  lowest: Int,
  highest: Int,
  query: Query,
  reach: Reach,
) {
  claim every report in old found.reports { found.reports.has(report) }
  claim every report in found.reports {
    (old found.reports).has(report) or @all_reports(query, reach).has(report)
  }

  claim every key: Key {
    if @is_in_cells(key, lowest, highest) and @report_at(key, query, reach) is some(report) {
      found.reports.has(report)
    }
  }

  rows = @checklists.all_by(it => it.cell).from(lowest).through(highest)
  prove every key: Key {
    if @point_at(key) is some(point) {
      @checklists
        .rows_with(it => it.cell, cell_number(cell_of(point.x), cell_of(point.y), cell_of(point.z)))
        .has(key)
    }
  }

  prove every key: Key {
    every cell in lowest..=highest {
      if @checklists.rows_with(it => it.cell, cell).has(key) { rows.rows_left().has(key) }
    }
  }

  prove every key: Key {
    if @is_in_cells(key, lowest, highest) { rows.rows_left().has(key) }
  }

  for row in take rows {
    invariant every report in old found.reports { found.reports.has(report) }
    invariant every report in found.reports {
      (old found.reports).has(report) or @all_reports(query, reach).has(report)
    }

    invariant every key: Key {
      if @is_in_cells(key, lowest, highest) and @report_at(key, query, reach) is some(report) {
        _rest.rows_left().has(key) or found.reports.has(report)
      }
    }

    (outing, saved) = (row.key().0.outing, row.value())
    if not query.sources.has(outing, saved.visit.date) { continue }

    // On a mountain most are too high or too low, which is quicker to tell than their distance.
    if (query.here.elevation - saved.visit.elevation).abs() >= reach.height { continue }

    report = saved.report(outing, query.here, reach, query.catalog) else continue
    found.add(@rulings.apply_to(report) else continue)
  }
}
