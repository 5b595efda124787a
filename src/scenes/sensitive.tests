// No reply gives away a sensitive bird. blank.tests has the checklists that have no other bird, and
// model.tests tries generated ones.
import server/scenarios { set_disk_fault }
import ../phone { species_file }
import ../species { Species }
import ./helpers {
  judge, restart_with, save_all, set_free_disk, submit, suggest, walk, with_server,
}
import ./replies { saved, suggestions, superseded, too_few, unavailable, unknown_species, withheld }

with scenarios

test "a sighting of a sensitive species is never judged, whether it's been found here or not" {
  with_server(() => {
    expect submit(walk([5])) == saved
    expect judge(5) == withheld and judge(6) == withheld
    expect judge(61) == unknown_species
  })
}

// ## Guessing at a saved checklist

test "resending a checklist with a guess at its sensitive birds doesn't say if the guess is right" {
  (found, guess) = (each<List<Species>>([1], [1, 5]), each<List<Species>>([1], [1, 5], [1, 6]))
  with_server(() => {
    expect submit(walk(found)) == saved
    expect submit(walk(guess)) == saved
    expect submit(walk(guess + [2])) == superseded
  })
}

test "on a full or failing disk, a resend that would save nothing is refused like any other" {
  (found, guess) = (each<List<Species>>([1], [1, 5]), each<List<Species>>([1], [1, 5]))
  with_server(() => {
    expect submit(walk(found)) == saved
    set_disk_fault(each(:full, :error))
    expect submit(walk(guess)) == unavailable
  })
}

test "on a full disk, a correction that would free a slot is refused like any other" {
  guess = each<List<Species>>([1, 5], [1, 6])
  with_server(() => {
    save_all([walk([1, 5]), walk(guess)])
    set_free_disk(0)
    expect submit(walk([1], revision: 1)) == unavailable
  })
}

// ## Marking and unmarking

test "marking a species sensitive hides the records that were already saved" {
  with_server(() => {
    expect suggest() == suggestions(too_few(0), [])
    expect submit(walk([1], is_complete: false)) == saved
    expect suggest() == suggestions(too_few(0), [(1, 7_143)])
    restart_with(species_file(sensitive: [1]))
    expect suggest() == suggestions(too_few(0), [])
  })
}

test "confirmed checklists that differ only in sensitive birds are all kept, until a correction" {
  with_server(() => {
    save_all([walk([6], is_complete: false), walk([1]), walk([1, 5]), walk([1])])
    restart_with(species_file(sensitive: []))
    expect suggest(seen: [1]) == suggestions(too_few(1), [(5, 9_091), (6, 9_091)])
    expect submit(walk([1], revision: 1)) == saved
    expect suggest(seen: [1]) == suggestions(too_few(1), [])
  })
}

test "once a species is unmarked, checklists that differed only in it can't be resent, but count" {
  with_server(() => {
    save_all([walk([16]), walk([5, 16])])
    restart_with(species_file(sensitive: []))
    expect submit(walk([16])) == superseded and submit(walk([5, 16])) == superseded
    expect suggest() == suggestions(too_few(1), [(5, 9_091), (16, 9_091)])
  })
}
