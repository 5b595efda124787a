// A blank checklist has no ordinary species. It counts for nothing, and gives nothing away.
import server/scenarios
import ../phone { species_file }
import ../species { Species }
import ../visit { Visit }
import ./helpers { in_march, judge, restart_with, save_all, submit, suggest, walk, with_server }
import ./replies { enough, judgment, saved, suggestions, superseded, too_few }

with scenarios

// ## Answers

test "a complete checklist of only sensitive birds isn't an outing" {
  with_server(() => {
    expect submit(walk([5])) == saved
    expect suggest() == suggestions(too_few(0), [])
  })
}

test "a blank checklist counts against no bird, whether it has sensitive ones or none" {
  with_server(() => {
    save_all([walk([16]), walk([5], outing: 2), walk([], outing: 3)])
    expect suggest() == suggestions(too_few(1), [(16, 9_091)])
  })
}

test "a blank checklist doesn't stop the search from widening, but one ordinary bird on it would" {
  with_server(() => {
    save_all(phone.repeated(19, walk([16])) + [walk([5], outing: 20)])
    expect judge(14) == judgment(too_few(19), :cannot_tell)
    expect submit(walk([5, 16], outing: 21)) == saved
    expect judge(14) == judgment(enough(20), :unrecorded)
  })
}

test "a blank checklist adds no weight to a shared outing, and doesn't make it complete" {
  with_server(() => {
    save_all([walk([5]), walk([16], observer: 2, is_complete: false)])
    expect suggest() == suggestions(too_few(0), [(16, 7_143)])
  })
}

// ## Other checklists with the same id

fn north_by(microdegrees: Int) -> Visit {
  Visit { ..in_march(15), latitude: in_march(15).latitude + microdegrees }
}

test "a checklist of only sensitive birds can't be found by reusing its id" {
  guess = walk(
    each<List<Species>>([], [1]),
    at: north_by(each(0, 750_000)),
    is_complete: each(true, false),
  )
  with_server(() => {
    expect submit(walk([5], is_complete: each(true, false))) == saved
    expect submit(guess) == saved
  })
}

test "a blank checklist at revision 0 stands in the way of no other, and both are kept" {
  with_server(() => {
    expect submit(walk([5])) == saved
    expect submit(walk([16])) == saved
    restart_with(species_file(sensitive: []))
    expect suggest() == suggestions(too_few(1), [(5, 9_091), (16, 9_091)])
  })
}

test "a correction of only sensitive birds doesn't say if a guess at its place is right" {
  guess = north_by(each(0, 750_000))
  with_server(() => {
    expect submit(walk([5], revision: 1, is_complete: false)) == saved
    expect submit(walk([], revision: 1, at: guess, is_complete: false)) == saved
  })
}

test "a blank correction takes back the earlier revisions, and looks like any other that does" {
  with_server(() => {
    save_all([walk([16]), walk([5], revision: 1)])
    expect suggest() == suggestions(too_few(0), [])
    expect submit(walk([16])) == superseded
    lower = Visit { ..in_march(15), elevation: 300 }
    expect submit(walk([], revision: 1, at: lower, is_complete: false)) == saved
  })
}

// ## A change to the species file

test "once its bird is listed as ordinary, a blank checklist counts as complete or not, as it was" {
  (is_complete, outings, chance) = each<(Bool, u32, u16)>((true, 1, 9_091), (false, 0, 7_143))
  with_server(() => {
    expect submit(walk([5], revision: each(0, 1), is_complete: is_complete)) == saved
    restart_with(species_file(sensitive: []))
    expect suggest() == suggestions(too_few(outings), [(5, chance)])
  })
}

test "a saved checklist stops counting once the species file leaves it no ordinary bird" {
  with_server(() => {
    save_all([walk([16]), walk([14], outing: 2)])
    expect suggest() == suggestions(too_few(2), [(14, 4_762), (16, 4_762)])
    restart_with(each(species_file(sensitive: [5, 14]), species_file(dropped: [14])))
    expect suggest() == suggestions(too_few(1), [(16, 9_091)])
    expect submit(walk([16], outing: 2)) == saved
  })
}
