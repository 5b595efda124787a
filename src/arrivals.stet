// Keeps track of the checklists that have come in but aren't on disk yet, so that a reviewer isn't
// led past one.
import ./protocol { Refusal, Reply }

pub shared port Arrivals = Unsaved { add, remove, earliest }

pub type Unsaved { next_id: Int = 0, came_in_at: Map<Int, Moment> = Map() }

pub fn Unsaved.new() -> Unsaved { Unsaved {} }

// A checklist is unsaved until this is dropped, however its request ends.
unique type Arrival { id: Int } cleanup Arrivals.remove(id)

fn Unsaved.add(edit self, now: Moment) -> Arrival {
  @next_id += 1
  @came_in_at[@next_id] = now
  Arrival { id: @next_id }
}

fn Unsaved.remove(edit self, id: Int) { @came_in_at.swap_remove(id) }

fn Unsaved.earliest(self) -> Moment? { @came_in_at.values().min() }

// Keeps `settled_until` from passing the present time, until `save` has ended.
pub fn hold_reviewers_back(save: fn() -> Reply fails Refusal) -> Reply fails Refusal {
  arrival = Arrivals.add(Clock.now())
  reply = save()
  drop(arrival)
  reply
}

// Returns the time now, or that of the first unsaved checklist. Any that came in before it has been
// saved or refused.
pub fn settled_until() -> Moment {
  claim any Clock.now() returned now { result <= now }

  now = Clock.now()
  min(now, Arrivals.earliest() else now)
}
