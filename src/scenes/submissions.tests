// Sending a checklist, sending it again, correcting it and taking it back.
import tasks
import time
import server/scenarios
import ../visit { Visit }
import ./helpers { in_march, submit, suggest, walk, with_server }
import ./replies { future_date, saved, suggestions, superseded, too_few, unknown_species }

with scenarios

test "a checklist can be resent and corrected, and a late copy doesn't undo the correction" {
  with_server(() => {
    original = walk([1, 2])
    expect submit(original) == saved
    expect submit(original) == saved
    expect submit(walk([1])) == superseded
    expect submit(walk([1], revision: 1)) == saved
    expect submit(original) == superseded
  })
}

test "a checklist that was taken back isn't restored by a late copy" {
  with_server(() => {
    expect submit(walk([], revision: 1, is_complete: false)) == saved
    expect submit(walk([1])) == superseded
  })
}

test "of the phones that send different checklists under one id at once, only one succeeds" {
  with_server(() => {
    statuses = simulate(only: [], () => tasks.map_index(3, i => submit(walk([1 + i]), "phone-{i}")))
    expect statuses.sorted() == [saved, superseded, superseded]
  })
}

fn in_9999(month: Int, day: Int) -> Visit {
  Visit { ..in_march(15), date: time.Date.of(9999, month, day) else panic("that's a date") }
}

test "a checklist with an unknown species or a future date isn't saved" {
  with_server(() => {
    expect submit(walk([1, 61])) == unknown_species
    expect submit(walk([1], at: in_9999(12, 31))) == future_date

    // Either of those would supersede this one, had it been saved.
    expect submit(walk([2, 5])) == saved
  })
}

test "a future date gets even a blank checklist refused, but not a question" {
  future = in_9999(3, 15)
  with_server(() => {
    expect submit(walk([16, 61], at: future)) == unknown_species  // That's looked at first.
    expect submit(walk([5], at: future)) == future_date
    expect submit(walk([], at: future)) == future_date
    expect submit(walk([16])) == saved
    expect suggest(at: future) == suggestions(too_few(1), [(16, 9_091)])
  })
}
