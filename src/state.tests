import ./outings { Outing }
import ./phone { Draft, monteverde }
import ./visit { Latitude, Longitude, Visit }

// Returns a grid of checklists around `here`, which goes a little further than `reach`.
fn grid_around(here: Visit, reach: Reach) -> List<Draft> {
  step = reach.distance * 10 / 6  // in millionths of a degree, of which a meter is about 9
  var drafts = List<Draft>()
  for north in -6..=6 {
    for east in -6..=6 {
      latitude = Latitude.of(here.latitude + north * step) else continue
      turn = (here.longitude + east * step + 180_000_000).floor_mod(360_000_000)
      place = Visit { ..here, latitude, longitude: Longitude(turn - 180_000_000) }
      drafts.push(Draft { outing: u64(drafts.size), visit: place, species: [1] })
    }
  }

  drafts
}

test "the index finds just what a look at every checklist finds" (here: Visit, reach: Reach) {
  catalog = phone.catalog()
  drafts = grid_around(here, reach)
  expected =
    drafts.filter_map(draft => draft.checklist().report(draft.outing, here, reach, catalog))
  found = phone.state_with(drafts).outings(Query { here, sources: :all, catalog }, reach)
  expect found.by_id == phone.merge(expected).by_id
}

fn on_trail(state: State, here: Visit) -> Map<u64, Outing> {
  catalog = phone.catalog()
  state.outings(Query { here, sources: :all, catalog }, :trail).by_id
}

test "a checklist whose place is corrected is found only at the new one" {
  elsewhere = Visit { ..monteverde, latitude: 9_550_000 }
  original = Draft { species: [1] }
  state = phone.state_with([original, Draft { ..original, revision: 1, visit: elsewhere }])
  expect on_trail(state, monteverde).is_empty()
  expect on_trail(state, elsewhere).size == 1
}

fn breaks_a_rule(change: fn(edit State)) -> Bool {
  before =
    phone.state_with([Draft { revision: 1, species: [1] }, Draft { revision: 1, species: [1, 5] }])
  var after = copy before, tx = saved_state.fake_tx("", Moment.epoch())
  change(edit after)
  saved_state.run_rules(before, after, edit tx)
  tx.broken_rule is not none
}

test "the store refuses to lose a checklist, unless a later revision takes its place" {
  id = Draft {}.id()
  key = (id, each(0, 1))
  expect breaks_a_rule((edit state) => state.checklists.remove(key))
  rival = Draft { revision: each(0, 1), species: [2] }.checklist()
  expect breaks_a_rule((edit state) => state.checklists.put(key, rival))
  correction = Draft { revision: 2 }.checklist()
  expect not breaks_a_rule((edit state) => { _ = state.submit(id, correction, phone.catalog()) })
}

test "resending takes no more room, and a correction frees every slot" {
  twins: List<Draft> = [Draft { species: [1] }, Draft { species: [1, 5] }]
  expect phone.state_with(twins + twins).checklists.size() == 2
  expect phone.state_with(twins + [Draft { revision: 1 }]).checklists.size() == 1
}

test "a rejected bird is left off every checklist of its outing, until that's lifted" {
  drafts = [Draft { species: [1, 2] }, Draft { observer: 2, species: [1, 5] }]
  var state = phone.state_with(drafts)
  before = on_trail(state, monteverde)
  expect state.rule((1, 1), Ruling { revision: 0, decision: :rejected })
  expect on_trail(state, monteverde).values().map(outing => outing.reported) == [[2]]
  expect state.rule((1, 1), Ruling { revision: 1, decision: each(:undecided, :accepted) })
  expect on_trail(state, monteverde) == before
}
