// The saved checklists, and an index that finds them by place.
import server/saved_state
import server/store
import ./checklist { Checklist, ChecklistId, Report }
import ./species { Catalog }
import ./visit { Visit }
import ./weights { Reach }

// The index divides space into cubes, which are this many meters wide.
const cell_size = 5_000

fn cell_of(meters: Int) -> Int { meters.floor_div(cell_size) }

// An id nearly always has one checklist, in slot 0. But one that differs from a saved one only in
// hidden records can't be refused without giving those away, so it's saved in another slot. They
// share an outing, and so count once.
pub type Key = (ChecklistId, Int)

data ChecklistIndexes { cell: store.Index<(Int, Int, Int)> }

ChecklistIndexes is store.Indexes<Key, Checklist> {
  fn add_keys(edit self, _key: Key, checklist: Checklist) {
    point = checklist.visit.point()
    @cell.add((cell_of(point.x), cell_of(point.y), cell_of(point.z)))
  }
}

pub type State {
  checklists: store.Table<Key, Checklist, store.InMemory, ChecklistIndexes> = store.Table(),
}

pub State is store.Tables { checklists as store.key_version(2, by: in_first_slot) }

fn in_first_slot(id: ChecklistId) -> Key? { (id, 0) }

pub const database = saved_state.Database<State>.new()

pub fn State.new() -> State { State {} }

pub State is saved_state.Stored {
  fn rules(before: State, after: State, edit tx: saved_state.Tx) {
    only_revised = after.checklists.all_changes(
      before.checklists,
      ((id, _), earlier, _) => match earlier {
        some(saved) =>
          after.saved_as(id).any(kept => kept == saved or kept.revision > saved.revision)
        none => true
      },
    )
    tx.guard_rule("a checklist is only ever replaced by a later revision", only_revised)
  }
}

fn State.saved_as(self, id: ChecklistId) -> List<Checklist> { @checklists.all().under(id).values() }

// Saves the checklist in place of its earlier revisions, and returns true, unless a saved one
// supersedes it. Datagrams can be repeated and reordered, so a late copy mustn't undo a correction.
pub fn State.submit(edit self, id: ChecklistId, checklist: Checklist, catalog: Catalog) -> Bool {
  if @saved_as(id).any(saved => saved.supersedes(checklist, catalog)) { return false }

  for key in @checklists.keys_in(:under(id)) {
    if @checklists.get(key) is some(saved) and saved.revision < checklist.revision {
      @checklists.remove(key)
    }
  }

  var slot = 0
  while @checklists.get((id, slot)) is some(saved) and saved != checklist { slot += 1 }
  @checklists.put((id, slot), checklist)
  true
}

// Returns the reports of all the checklists that are within reach of `here`.
pub fn State.reports(self, here: Visit, reach: Reach, catalog: Catalog) -> List<Report> {
  claim every report in result {
    every species in report.species { catalog.may_show(species) }
  }

  center = here.point()
  radius = reach.distance
  var reports = List<Report>()
  for x in cell_of(center.x - radius)..=cell_of(center.x + radius) {
    for y in cell_of(center.y - radius)..=cell_of(center.y + radius) {
      lowest = (x, y, cell_of(center.z - radius))
      highest = (x, y, cell_of(center.z + radius))
      for row in @checklists.all_by(it => it.cell).from(lowest).through(highest) {
        reports.push(row.value().report(row.key().0.outing, here, reach, catalog) else continue)
      }
    }
  }

  reports
}
