// The saved checklists.
import server/saved_state
import server/store
import ./checklist { Checklist, ChecklistId }

pub type State { checklists: store.Table<ChecklistId, Checklist> = store.Table() }

pub State is store.Tables

pub const database = saved_state.Database<State>.new()

pub fn State.new() -> State { State {} }

pub State is saved_state.Stored {
  fn rules(before: State, after: State, edit tx: saved_state.Tx) {
    only_revised = after.checklists.all_changes(
      before.checklists,
      (_, earlier, later) => match (earlier, later) {
        (some(saved), some(revised)) => revised == saved or revised.revision > saved.revision
        (some(_), none) => false
        (none, _) => true
      },
    )
    tx.guard_rule("a checklist is only ever replaced by a later revision", only_revised)
  }
}

// Saves the checklist, unless a different one with this revision or a later one is already saved.
// Datagrams can be repeated and reordered, so a late copy mustn't undo a correction. Returns
// whether this checklist is now the saved one.
pub fn State.submit(edit self, id: ChecklistId, checklist: Checklist) -> Bool {
  if @checklists.get(id) is some(saved) and saved.revision >= checklist.revision {
    return saved == checklist
  }

  @checklists.put(id, checklist)
  true
}
