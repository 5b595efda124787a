// The saved checklists, and an index that finds them by place.
import server/saved_state
import server/store
import ./checklist { Checklist, ChecklistId, Report }
import ./species { Catalog }
import ./visit { Visit }
import ./weights { Reach }

// The index divides space into cubes, which are this many meters wide.
const cell_size = 5_000

fn cell_of(meters: Int) -> Int { meters.floor_div(cell_size) }

data ChecklistIndexes { cell: store.Index<(Int, Int, Int)> }

ChecklistIndexes is store.Indexes<ChecklistId, Checklist> {
  fn add_keys(edit self, _id: ChecklistId, checklist: Checklist) {
    point = checklist.visit.point()
    @cell.add((cell_of(point.x), cell_of(point.y), cell_of(point.z)))
  }
}

pub type State {
  checklists: store.Table<ChecklistId, Checklist, store.InMemory, ChecklistIndexes> = store.Table(),
}

pub State is store.Tables

pub const database = saved_state.Database<State>.new()

pub fn State.new() -> State { State {} }

pub State is saved_state.Stored {
  fn rules(before: State, after: State, edit tx: saved_state.Tx) {
    only_revised = after.checklists.all_changes(
      before.checklists,
      (_, earlier, later) => match (earlier, later) {
        (some(saved), some(revised)) => revised == saved or revised.revision > saved.revision
        (some(_), none) => false
        (none, _) => true
      },
    )
    tx.guard_rule("a checklist is only ever replaced by a later revision", only_revised)
  }
}

// Saves the checklist, unless a different one with this revision or a later one is already saved.
// Datagrams can be repeated and reordered, so a late copy mustn't undo a correction. Returns
// whether this checklist is now the saved one.
pub fn State.submit(edit self, id: ChecklistId, checklist: Checklist) -> Bool {
  if @checklists.get(id) is some(saved) and saved.revision >= checklist.revision {
    return saved == checklist
  }

  @checklists.put(id, checklist)
  true
}

// Returns the reports of all the checklists that are within reach of `here`.
pub fn State.reports(self, here: Visit, reach: Reach, catalog: Catalog) -> List<Report> {
  claim every report in result {
    every species in report.species { catalog.may_show(species) }
  }

  center = here.point()
  radius = reach.distance
  var reports = List<Report>()
  for x in cell_of(center.x - radius)..=cell_of(center.x + radius) {
    for y in cell_of(center.y - radius)..=cell_of(center.y + radius) {
      lowest = (x, y, cell_of(center.z - radius))
      highest = (x, y, cell_of(center.z + radius))
      for row in @checklists.all_by(it => it.cell).from(lowest).through(highest) {
        reports.push(row.value().report(row.key().outing, here, reach, catalog) else continue)
      }
    }
  }

  reports
}
