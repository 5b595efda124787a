// The saved checklists and rulings, and indexes that find the checklists by place and by date.
part review_order, lemmas/state

import server/saved_state
import server/store
import ./checklist { Checklist, ChecklistId, Report }
import ./method
import ./outings { Outings }
import ./rulings { Record, Ruling, Rulings }
import ./sources { Sources }
import ./species { Catalog, Species }
import ./visit { OutingVisit, Point, Visit }
import ./weights { Reach }

// The index `cell` divides space into cubes, which are this many meters wide.
const cell_size = 5_000

fn cell_of(meters: Int) -> Int { meters.floor_div(cell_size) }

// Numbers the cubes in the order of x, y and z. The Earth is under 4,096 of them wide. This isn't a
// tuple, since the prover can't tell which tuples are in a range of keys.
fn cell_number(x: Int, y: Int, z: Int) -> Int { (x * 4_096 + y) * 4_096 + z }

// An id nearly always has one checklist, in slot 0. But one that differs from a saved one only in
// hidden records can't be refused without giving those away, so it's saved in another slot. They
// share an outing, and so count once.
pub type Key = (ChecklistId, Int)

data ChecklistIndexes { cell: store.Index<Int>, day: store.Index<OutingDay> }

ChecklistIndexes is store.Indexes<Key, Checklist> {
  fn add_keys(edit self, key: Key, checklist: Checklist) {
    point = checklist.visit.point()
    @cell.add(cell_number(cell_of(point.x), cell_of(point.y), cell_of(point.z)))
    @day.add(day_of(outing_visit(key, checklist)))
  }
}

pub type State {
  checklists: store.Table<Key, Checklist, store.InMemory, ChecklistIndexes> = store.Table(),
  pub readonly rulings: Rulings = Rulings.new(),
}

pub State is store.Tables { checklists as store.key_version(2, by: in_first_slot) }

fn in_first_slot(id: ChecklistId) -> Key? { (id, 0) }

pub const database = saved_state.Database<State>.new()

pub fn State.new() -> State { State {} }

pub State is saved_state.Stored {
  fn rules(before: State, after: State, edit tx: saved_state.Tx) {
    only_revised = after.checklists.all_changes(
      before.checklists,
      ((id, _), earlier, _) => match earlier {
        some(saved) =>
          after.saved_as(id).any(kept => kept == saved or kept.revision > saved.revision)
        none => true
      },
    )
    kept = tx.keeps_rule("a checklist is only ever replaced by a later revision", only_revised)
    proved require kept

    rulings_revised = after.rulings.has_only_revised(before.rulings)
    kept_rulings =
      tx.keeps_rule("a ruling is only ever replaced by a later revision", rulings_revised)
    proved require kept_rulings
  }
}

fn State.saved_as(self, id: ChecklistId) -> List<Checklist> {
  claim every saved in result {
    any key: Key { key.0 == id and @checklists.row(key) == saved }
  }

  claim every key: Key {
    if key.0 == id and @checklists.row(key) is some(saved) { result.has(saved) }
  }

  @checklists.all().under(id).to_list().map(((_, saved)) => saved)
}

pub spec fn State.refuses(self, id: ChecklistId, sent: Checklist, catalog: Catalog) -> Bool {
  any key: Key {
    key.0 == id and @checklists.row(key) is some(saved) and saved.supersedes(sent, catalog)
  }
}

// It's `before` with the checklist added, and with only that id's earlier revisions removed.
pub spec fn State.has_saved(self, id: ChecklistId, sent: Checklist, before: State) -> Bool {
  (any key: Key { key.0 == id and @checklists.row(key) == sent }) and every key: Key {
    if before.checklists.row(key) is some(saved)
        and (key.0 != id or saved.revision >= sent.revision) {
      @checklists.row(key) == saved
    } else {
      @checklists.row(key) is none or (key.0 == id and @checklists.row(key) == sent)
    }
  }
}

// Saves the checklist in place of its earlier revisions, and returns true, unless a saved one
// supersedes it. Datagrams can be repeated and reordered, so a late copy mustn't undo a correction.
pub fn State.submit(edit self, id: ChecklistId, checklist: Checklist, catalog: Catalog) -> Bool {
  claim result == not (old self).refuses(id, checklist, catalog)
  claim if result { @has_saved(id, checklist, before: old self) } else { identical(self, old self) }
  claim identical(@rulings, old @rulings)

  if @saved_as(id).any(saved => saved.supersedes(checklist, catalog)) { return false }

  @remove_earlier(id, checklist.revision)
  @checklists.put(@key_for(id, checklist), checklist)
  true
}

fn State.remove_earlier(edit self, id: ChecklistId, revision: u16) {
  claim every key: Key {
    if key.0 == id and (old @checklists).row(key) is some(saved) and saved.revision < revision {
      @checklists.row(key) is none
    } else {
      @checklists.row(key) == (old @checklists).row(key)
    }
  }

  keys = @checklists.keys_in(:under(id))
  for done, key in keys {
    invariant every other: Key {
      if keys[..done].has(other)
          and (old @checklists).row(other) is some(saved)
          and saved.revision < revision {
        @checklists.row(other) is none
      } else {
        @checklists.row(other) == (old @checklists).row(other)
      }
    }

    if @checklists.get(key) is some(saved) and saved.revision < revision { @checklists.remove(key) }
  }
}

// Returns the first slot that's free, or that has this very checklist.
fn State.key_for(self, id: ChecklistId, checklist: Checklist) -> Key {
  claim result.0 == id and (@checklists.row(result) is none or @checklists.row(result) == checklist)

  var slot = 0
  while @checklists.get((id, slot)) is some(saved) and saved != checklist { slot += 1 }
  (id, slot)
}

pub fn State.rule(edit self, record: Record, ruling: Ruling) -> Bool {
  claim result == not (old @rulings).refuses(record, ruling)
  claim if result {
    @rulings.has_saved(record, ruling, before: old @rulings)
  } else {
    identical(self, old self)
  }

  claim identical(@checklists, old @checklists)

  @rulings.rule(record, ruling)
}

// ## Finding reports

// The reports that a look at every saved checklist would give.
pub spec fn State.all_reports(
  self,
  here: Visit,
  reach: Reach,
  sources: Sources,
  catalog: Catalog,
) -> [Report] {
  claim every report in result {
    any key: Key { @report_at(key, here, reach, sources, catalog) == report }
  }

  claim every key: Key {
    if @report_at(key, here, reach, sources, catalog) is some(report) { result.has(report) }
  }

  @checklists.entries().filter_map(((key, _)) => @report_at(key, here, reach, sources, catalog))
}

spec fn State.report_at(
  self,
  key: Key,
  here: Visit,
  reach: Reach,
  sources: Sources,
  catalog: Catalog,
) -> Report? {
  saved = try @checklists.row(key)
  if not sources.has(key.0.outing, saved.visit.date) { return none }
  @rulings.applied_to(try saved.report(key.0.outing, here, reach, catalog))
}

fn State.point_at(self, key: Key) -> Point? { (try @checklists.get(key)).visit.point() }

spec fn State.is_in_cells(self, key: Key, lowest: Int, highest: Int) -> Bool {
  @point_at(key) is some(point)
    and lowest <= cell_number(cell_of(point.x), cell_of(point.y), cell_of(point.z)) <= highest
}

// Merges the reports of all the checklists in `sources` that are within reach of `here`.
pub fn State.outings(
  self,
  here: Visit,
  reach: Reach,
  sources: Sources,
  catalog: Catalog,
) -> Outings {
  claim every report in result.reports {
    every species in report.species { catalog.may_show(species) }
  }

  // Whatever has been sent, and by whom, a rejected record isn't among them.
  claim every report in result.reports {
    every species in report.species {
      @rulings.decision_on(report.outing, species) is not :rejected
    }
  }

  // The index adds nothing, and misses nothing.
  claim every report in result.reports { @all_reports(here, reach, sources, catalog).has(report) }
  claim every report in @all_reports(here, reach, sources, catalog) { result.reports.has(report) }

  center = here.point()
  radius = reach.distance
  prove every key: Key {
    if @report_at(key, here, reach, sources, catalog) is not none {
      @point_at(key) is some(point)
        and (point.x - center.x).abs() < radius
        and (point.y - center.y).abs() < radius
        and (point.z - center.z).abs() < radius
    }
  }

  var found = Outings.new()
  for x in cell_of(center.x - radius)..cell_of(center.x + radius) + 1 {
    invariant every key: Key {
      if @report_at(key, here, reach, sources, catalog) is some(report)
          and @point_at(key) is some(point) {
        cell_of(point.x) >= x or found.reports.has(report)
      }
    }

    for y in cell_of(center.y - radius)..cell_of(center.y + radius) + 1 {
      invariant every key: Key {
        if @report_at(key, here, reach, sources, catalog) is some(report)
            and @point_at(key) is some(point) {
          cell_of(point.x) > x
            or (cell_of(point.x) == x and cell_of(point.y) >= y)
            or found.reports.has(report)
        }
      }

      lowest = cell_number(x, y, cell_of(center.z - radius))
      highest = cell_number(x, y, cell_of(center.z + radius))
      @add_from_cells(edit found, lowest, highest, here, reach, sources, catalog)
    }
  }

  found
}

fn State.add_from_cells(
  self,
  edit found: Outings,
  lowest: Int,
  highest: Int,
  here: Visit,
  reach: Reach,
  sources: Sources,
  catalog: Catalog,
) {
  claim every report in old found.reports { found.reports.has(report) }
  claim every report in found.reports {
    (old found.reports).has(report) or @all_reports(here, reach, sources, catalog).has(report)
  }

  claim every key: Key {
    if @is_in_cells(key, lowest, highest)
        and @report_at(key, here, reach, sources, catalog) is some(report) {
      found.reports.has(report)
    }
  }

  rows = @checklists.all_by(it => it.cell).from(lowest).through(highest)
  prove every key: Key {
    if @point_at(key) is some(point) {
      @checklists
        .rows_with(it => it.cell, cell_number(cell_of(point.x), cell_of(point.y), cell_of(point.z)))
        .has(key)
    }
  }

  prove every key: Key {
    every cell in lowest..=highest {
      if @checklists.rows_with(it => it.cell, cell).has(key) { rows.rows_left().has(key) }
    }
  }

  prove every key: Key {
    if @is_in_cells(key, lowest, highest) { rows.rows_left().has(key) }
  }

  for row in take rows {
    invariant every report in old found.reports { found.reports.has(report) }
    invariant every report in found.reports {
      (old found.reports).has(report) or @all_reports(here, reach, sources, catalog).has(report)
    }

    invariant every key: Key {
      if @is_in_cells(key, lowest, highest)
          and @report_at(key, here, reach, sources, catalog) is some(report) {
        _rest.rows_left().has(key) or found.reports.has(report)
      }
    }

    (outing, saved) = (row.key().0.outing, row.value())
    if not sources.has(outing, saved.visit.date) { continue }

    // On a mountain most are too high or too low, which is quicker to tell than their distance.
    if (here.elevation - saved.visit.elevation).abs() >= reach.height { continue }

    report = saved.report(outing, here, reach, catalog) else continue
    found.add(@rulings.apply_to(report) else continue)
  }
}

// ## Comparing two states, for promises.stet

// The two states have the same checklists that count, with the same birds that count, and the same
// acceptances. They may differ in any hidden or rejected records, and in who sent what.
pub spec fn State.counts_like(self, other: State, catalog: Catalog) -> Bool {
  @counts_no_more_than(other, catalog)
    and other.counts_no_more_than(self, catalog)
    and @rulings.accepts_the_same_as(other.rulings, catalog)
}

pub spec fn State.counts_no_more_than(self, other: State, catalog: Catalog) -> Bool {
  every key: Key {
    if @counted_at(key, catalog) is not none {
      any twin: Key { @is_twin(key, other, twin, catalog) }
    }
  }
}

// Its checklist `key` and the other's `twin` count for just the same.
spec fn State.is_twin(self, key: Key, other: State, twin: Key, catalog: Catalog) -> Bool {
  key.0.outing == twin.0.outing
    and @checklists.row(key) is some(saved)
    and other.checklists.row(twin) is some(alike)
    and saved.weighs_the_same_as(alike)
    and @birds_of(key, catalog) == other.birds_of(twin, catalog)
}

// The two states differ only in hidden records, and in rulings on those.
pub spec fn State.looks_like(self, other: State, catalog: Catalog) -> Bool {
  @shows_no_more_than(other, catalog)
    and other.shows_no_more_than(self, catalog)
    and @rulings.looks_like(other.rulings, catalog)
}

pub spec fn State.shows_no_more_than(self, other: State, catalog: Catalog) -> Bool {
  every key: Key {
    if @checklists.row(key) is some(saved) {
      saved.is_only_hidden_records(catalog) or other.has_look_alike(key.0, saved, catalog)
    }
  }
}

spec fn State.has_look_alike(
  self,
  id: ChecklistId,
  checklist: Checklist,
  catalog: Catalog,
) -> Bool {
  any key: Key {
    key.0 == id
      and @checklists.row(key) is some(saved)
      and saved.shows_the_same_as(checklist, catalog)
  }
}

// Each of its checklists is in `other` too, on the same outing, though maybe from another observer.
// The rulings are the same.
pub spec fn State.has_only_copies_from(self, other: State) -> Bool {
  identical(@rulings, other.rulings) and every key: Key {
    if @checklists.row(key) is some(saved) { other.has_on_outing(key.0.outing, saved) }
  }
}

pub spec fn State.adds_only_incomplete_to(self, fewer: State) -> Bool {
  fewer.has_only_copies_from(self) and every key: Key {
    if @checklists.row(key) is some(saved) and saved.is_marked_complete() {
      fewer.has_on_outing(key.0.outing, saved)
    }
  }
}

// Each of its checklists is in `other` too, unless it's of that outing, or of that date or later.
pub spec fn State.has_nothing_new_before(self, at: OutingVisit, other: State) -> Bool {
  every key: Key {
    if @checklists.row(key) is some(saved)
        and key.0.outing != at.outing
        and saved.visit.date < at.visit.date {
      other.checklists.row(key) == saved
    }
  }
}

spec fn State.has_on_outing(self, outing: u64, checklist: Checklist) -> Bool {
  any key: Key { key.0.outing == outing and @checklists.row(key) == checklist }
}
