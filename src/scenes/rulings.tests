// Accepting and rejecting a record. totals.tests has what that does to a checklist's total.
import tasks
import server/scenarios
import ../phone { species_file }
import ./helpers {
  accepted, check_list, in_march, judge, lifted, next_after, rejected, restart_with, rule, submit,
  suggest, walk, with_server, with_twenty_outings,
}
import ./replies {
  doubts, enough, judgment, malformed, no_more, saved, suggestions, superseded, too_few,
  unknown_species, withheld,
}

with scenarios

const next_day = in_march(16)

test "a ruling can be resent, replaced and lifted, and a late copy doesn't undo that" {
  with_twenty_outings(() => {
    expect submit(walk([14, 16], outing: 21, at: next_day)) == saved
    expect rule(21, 14, rejected) == saved
    expect check_list([14, 16], outing: 21, at: next_day) == doubts(enough(20), [(14, 0)])
    expect judge(14, at: next_day) == judgment(enough(21), :unrecorded)

    for _ in 0..2 { expect rule(21, 14, accepted, revision: 1) == saved }
    for late in 0..2 {
      expect rule(21, 14, rejected, revision: u16(late)) == superseded
    }

    expect check_list([14, 16], outing: 21, at: next_day) == doubts(enough(20), [])
    expect check_list([14, 16], outing: 22, at: next_day) == doubts(enough(20), [(14, 0)])
    expect judge(14, at: next_day) == judgment(enough(21), :uncommon, chance: 503, outings: 1)

    expect rule(21, 14, lifted, revision: 2) == saved
    expect rule(21, 14, accepted, revision: 1) == superseded
    expect check_list([14, 16], outing: 21, at: next_day) == doubts(enough(20), [(14, 0)])
  })
}

test "a rejection can come first and leave a checklist with nothing, and it changes no status" {
  with_twenty_outings(() => {
    expect rule(21, 14, rejected) == saved
    expect submit(walk([5, 14], outing: 21, at: next_day)) == saved
    expect judge(14, at: next_day) == judgment(enough(20), :unrecorded)
    expect next_after(20, in_march(15)) == no_more
    expect submit(walk([16], outing: 21, at: next_day)) == superseded
  })
}

test "revision 65,535 can be repeated but not replaced, for a checklist or a ruling" {
  with_server(() => {
    for _ in 0..2 { expect submit(walk([14, 16], revision: 65_535)) == saved }
    expect submit(walk([16], revision: 65_535)) == superseded
    for _ in 0..2 { expect rule(1, 14, rejected, revision: 65_535) == saved }
    expect rule(1, 14, lifted, revision: 65_535) == superseded
    expect suggest() == suggestions(too_few(1), [(16, 9_091)])
  })
}

test "of two reviewers who disagree at once, one succeeds, whatever a guide sends meanwhile" {
  with_server(() => {
    expect submit(walk([1, 2])) == saved
    (accepting, rejecting, correcting) = simulate(
      only: [],
      () => tasks.all(
        () => rule(1, 1, accepted, client: "first"),
        () => rule(1, 1, rejected, client: "second"),
        () => submit(walk([1, 2], revision: 1)),
      ),
    )

    expect [accepting, rejecting].sorted() == [saved, superseded] and correcting == saved
    expect suggest(seen: [2])
      == suggestions(too_few(1), if rejecting == saved { [] } else { [(1, 9_091)] })
  })
}

// ## Hidden species

test "a ruling on a sensitive or unlisted species saves nothing, and one of 3 is malformed" {
  with_twenty_outings(() => {
    for outing in [1, 99] { expect rule(u64(outing), 5, rejected) == withheld }
    expect rule(1, 61, rejected) == unknown_species
    expect rule(1, 16, ruling: 3) == malformed

    restart_with(species_file(sensitive: [5, 14]))
    expect rule(21, 14, rejected, revision: 9) == withheld
    restart_with(species_file())
    expect rule(21, 14, accepted) == saved
  })
}

test "a ruling outlasts a time when its species is sensitive" {
  with_twenty_outings(() => {
    expect submit(walk([14, 16], outing: 21, at: next_day)) == saved
    expect rule(21, 14, rejected) == saved
    restart_with(species_file(sensitive: [5, 14]))
    expect rule(21, 14, lifted) == withheld and rule(21, 14, lifted, revision: 1) == withheld
    restart_with(species_file())
    expect judge(14, at: next_day) == judgment(enough(21), :unrecorded)
  })
}
