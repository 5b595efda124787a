// The saved checklists and rulings, and how they change. The parts read them: nearby.stet by place,
// and review_order.stet by date.
part nearby, review_order, comparisons, lemmas/state

import server/saved_state
import server/store
import ./checklist { Checklist, ChecklistId, Report }
import ./method
import ./outings { Outings }
import ./query { Query }
import ./rulings { Record, Ruling, Rulings }
import ./species { Catalog, Species }
import ./visit { OutingVisit, Point }
import ./weights { Reach }

// An id nearly always has one checklist, in slot 0. But one that differs from a saved one only in
// hidden records can't be refused without giving those away, so it's saved in another slot. They
// share an outing, and so count once.
pub type Key = (ChecklistId, Int)

data ChecklistIndexes { cell: store.Index<Int>, day: store.Index<OutingDay> }

ChecklistIndexes is store.Indexes<Key, Checklist> {
  fn add_keys(edit self, key: Key, checklist: Checklist) {
    point = checklist.visit.point()
    @cell.add(cell_number(cell_of(point.x), cell_of(point.y), cell_of(point.z)))
    @day.add(day_of(outing_visit(key, checklist)))
  }
}

pub type State {
  checklists: store.Table<Key, Checklist, store.InMemory, ChecklistIndexes> = store.Table(),
  pub readonly rulings: Rulings = Rulings.new(),
}

pub State is store.Tables { checklists as store.key_version(2, by: in_first_slot) }

fn in_first_slot(id: ChecklistId) -> Key? { (id, 0) }

pub const database = saved_state.Database<State>.new()

pub fn State.new() -> State { State {} }

pub State is saved_state.Stored {
  fn rules(before: State, after: State, edit tx: saved_state.Tx) {
    only_revised = after.checklists.all_changes(
      before.checklists,
      ((id, _), earlier, _) => match earlier {
        some(saved) =>
          after.saved_as(id).any(kept => kept == saved or kept.revision > saved.revision)
        none => true
      },
    )
    kept = tx.keeps_rule("a checklist is only ever replaced by a later revision", only_revised)
    proved require kept

    rulings_revised = after.rulings.has_only_revised(before.rulings)
    kept_rulings =
      tx.keeps_rule("a ruling is only ever replaced by a later revision", rulings_revised)
    proved require kept_rulings
  }
}

fn State.saved_as(self, id: ChecklistId) -> List<Checklist> {
  claim every saved in result {
    any key: Key { key.0 == id and @checklists.row(key) == saved }
  }

  claim every key: Key {
    if key.0 == id and @checklists.row(key) is some(saved) { result.has(saved) }
  }

  @checklists.all().under(id).to_list().map(((_, saved)) => saved)
}

pub spec fn State.refuses(self, id: ChecklistId, sent: Checklist, catalog: Catalog) -> Bool {
  any key: Key {
    key.0 == id and @checklists.row(key) is some(saved) and saved.supersedes(sent, catalog)
  }
}

// It's `before` with the checklist added, and with only that id's earlier revisions removed.
pub spec fn State.has_saved(self, id: ChecklistId, sent: Checklist, before: State) -> Bool {
  (any key: Key { key.0 == id and @checklists.row(key) == sent }) and every key: Key {
    if before.checklists.row(key) is some(saved)
        and (key.0 != id or saved.revision >= sent.revision) {
      @checklists.row(key) == saved
    } else {
      @checklists.row(key) is none or (key.0 == id and @checklists.row(key) == sent)
    }
  }
}

// Saves the checklist in place of its earlier revisions, and returns true, unless a saved one
// supersedes it. Datagrams can be repeated and reordered, so a late copy mustn't undo a correction.
pub fn State.submit(edit self, id: ChecklistId, checklist: Checklist, catalog: Catalog) -> Bool {
  claim result == not (old self).refuses(id, checklist, catalog)
  claim if result { @has_saved(id, checklist, before: old self) } else { identical(self, old self) }
  claim identical(@rulings, old @rulings)

  if @saved_as(id).any(saved => saved.supersedes(checklist, catalog)) { return false }

  @remove_earlier(id, checklist.revision)
  @checklists.put(@key_for(id, checklist), checklist)
  true
}

fn State.remove_earlier(edit self, id: ChecklistId, revision: u16) {
  claim every key: Key {
    if key.0 == id and (old @checklists).row(key) is some(saved) and saved.revision < revision {
      @checklists.row(key) is none
    } else {
      @checklists.row(key) == (old @checklists).row(key)
    }
  }

  keys = @checklists.keys_in(:under(id))
  for done, key in keys {
    invariant every other: Key {
      if keys[..done].has(other)
          and (old @checklists).row(other) is some(saved)
          and saved.revision < revision {
        @checklists.row(other) is none
      } else {
        @checklists.row(other) == (old @checklists).row(other)
      }
    }

    if @checklists.get(key) is some(saved) and saved.revision < revision { @checklists.remove(key) }
  }
}

// Returns the first slot that's free, or that has this very checklist.
fn State.key_for(self, id: ChecklistId, checklist: Checklist) -> Key {
  claim result.0 == id and (@checklists.row(result) is none or @checklists.row(result) == checklist)

  var slot = 0
  while @checklists.get((id, slot)) is some(saved) and saved != checklist { slot += 1 }
  (id, slot)
}

pub fn State.rule(edit self, record: Record, ruling: Ruling) -> Bool {
  claim result == not (old @rulings).refuses(record, ruling)
  claim if result {
    @rulings.has_saved(record, ruling, before: old @rulings)
  } else {
    identical(self, old self)
  }

  claim identical(@checklists, old @checklists)

  @rulings.rule(record, ruling)
}
