// The total that a reviewer is told for each checklist.
import server/scenarios { start }
import ../phone { species_file }
import ../species { Species }
import ./helpers {
  accepted, check_list, in_march, lifted, next_after, next_after_the_twenty, rejected, restart_with,
  rule, submit, walk, with_twenty_outings,
}
import ./replies { Bird, doubts, enough, header_size, no_more, saved, to_review }

with scenarios

// Each test here is about outing 21, on the day after the twenty.
const next_day = in_march(16)

fn outing_21(doubtful: [Bird], left_out: Int = 0, total: u16) -> List<u8> {
  to_review(21, next_day, enough(20), doubtful, left_out, total)
}

test "a reviewer is told a checklist's total, and a phone that checks it isn't" {
  with_twenty_outings(() => {
    expect submit(walk([14, 16], outing: 21, at: next_day)) == saved
    review = next_after_the_twenty()
    expect review == outing_21([(14, 0)], total: 2) and header_size + review.size == 49
    checked = check_list([14, 16], outing: 21, at: next_day)
    expect checked == doubts(enough(20), [(14, 0)]) and header_size + checked.size == 25
  })
}

test "a checklist with no doubtful birds has a total too" {
  with_twenty_outings(() => {
    expect submit(walk([16], outing: 21, at: next_day)) == saved
    review = next_after_the_twenty()
    expect review == outing_21([], total: 1) and header_size + review.size == 45
    expect next_after(21, next_day) == no_more
  })
}

test "an outing has a total for each of its dates" {
  with_twenty_outings(() => {
    expect submit(walk([16], outing: 21, at: next_day)) == saved
    expect submit(walk([14, 17], outing: 21, observer: 2, at: in_march(17))) == saved
    expect next_after_the_twenty() == outing_21([], total: 1)
    expect next_after(21, next_day)
      == to_review(21, in_march(17), enough(20), [(14, 0), (17, 0)], total: 2)
  })
}

test "only a rejection takes a bird off the total, until it's lifted" {
  with_twenty_outings(() => {
    expect submit(walk([14, 16, 17], outing: 21, at: next_day)) == saved
    expect rule(21, 14, accepted) == saved
    expect next_after_the_twenty() == outing_21([(17, 0)], total: 3)
    expect rule(21, 17, rejected) == saved
    expect next_after_the_twenty() == outing_21([], total: 2)
    expect rule(21, 17, lifted, revision: 1) == saved
    expect next_after_the_twenty() == outing_21([(17, 0)], total: 3)
    expect rule(21, 40, rejected) == saved
    expect next_after_the_twenty() == outing_21([(17, 0)], total: 3)
  })
}

test "after a correction, the total is the corrected list's" {
  with_twenty_outings(() => {
    expect submit(walk([14, 16, 17], outing: 21, at: next_day)) == saved
    expect submit(walk([16, 18], outing: 21, revision: 1, at: next_day)) == saved
    expect next_after_the_twenty() == outing_21([(18, 0)], total: 2)
    start([])
    expect next_after_the_twenty() == outing_21([(18, 0)], total: 2)
  })
}

test "a total isn't cut at 30" {
  with_twenty_outings(() => {
    birds = [16] + List.filled_by(35, i => Species(21 + i))
    expect submit(walk(birds, outing: 21, at: next_day)) == saved
    review = next_after_the_twenty()
    expect review
      == outing_21(List.filled_by(30, i => (u16(21 + i), u16(0))), left_out: 5, total: 36)
    expect header_size + review.size == 165
  })
}

test "a total never gives away a sensitive bird, on the list or on a companion's" {
  with_twenty_outings(() => {
    expect submit(walk([14, 16], outing: 21, at: next_day)) == saved
    for draft in [
      walk([5, 14, 16], outing: 21, at: next_day),
      walk([5], outing: 21, observer: 2, at: next_day),
    ] {
      expect submit(draft) == saved
      expect next_after_the_twenty() == outing_21([(14, 0)], total: 2)
    }
  })
}

test "a bird is off the total while it's marked sensitive, or dropped from the species file" {
  with_twenty_outings(() => {
    expect submit(walk([14, 16], outing: 21, at: next_day)) == saved
    restart_with(each(species_file(sensitive: [5, 14]), species_file(dropped: [14])))
    expect next_after_the_twenty() == outing_21([], total: 1)
    restart_with(species_file())
    expect next_after_the_twenty() == outing_21([(14, 0)], total: 2)
  })
}
