// Which checklists a reviewer gets, in what order, and when.
import tasks
import server/scenarios { set_disk_fault, start }
import ../phone
import ../species { Species }
import ../visit { Visit }
import ./helpers {
  check_list, in_march, judge, next_after, next_after_the_twenty, now, rejected, rule, save_all,
  send, submit, suggest, walk, with_server, with_twenty_outings,
}
import ./replies {
  bad_signature, doubts, enough, judgment, no_more, position, saved, suggestions, to_review,
  too_few,
}

with scenarios

// ## Going through the checklists

// Outing 21's two observers report 14 by mistake, and outing 22 then goes after it.
fn save_a_mistake_and_its_chaser() {
  save_all([
    walk([14, 16], outing: 21, at: in_march(16)),
    walk([14, 16], outing: 21, observer: 2, at: in_march(16)),
    walk([14, 16], outing: 22, at: in_march(17)),
    walk([5], outing: 23, at: in_march(18)),
  ])
}

test "a reviewer gets a shared checklist once, and never one of only sensitive birds" {
  with_twenty_outings(() => {
    save_a_mistake_and_its_chaser()
    expect next_after_the_twenty() == to_review(21, in_march(16), enough(20), [(14, 0)], total: 2)
    expect next_after(21, in_march(16)) == to_review(22, in_march(17), enough(21), [], total: 2)
    expect next_after(22, in_march(17)) == no_more
  })
}

fn expect_no_trace_of_the_mistake() {
  expect judge(14, at: in_march(17)) == judgment(enough(22), :unrecorded)
  expect suggest(at: in_march(17)) == suggestions(enough(22), [(16, 9_949)])
}

test "rejecting a first report puts the next in doubt, and neither comes back" {
  with_twenty_outings(() => {
    save_a_mistake_and_its_chaser()
    expect rule(21, 14, rejected) == saved
    expect next_after_the_twenty() == to_review(21, in_march(16), enough(20), [], total: 1)
    expect next_after(21, in_march(16))
      == to_review(22, in_march(17), enough(21), [(14, 0)], total: 2)
    expect rule(22, 14, rejected) == saved
    expect_no_trace_of_the_mistake()

    expect submit(walk([14, 16], outing: 21, revision: 1, at: in_march(16))) == saved
    expect_no_trace_of_the_mistake()

    start(["BIRDS_REVIEW_KEY="])
    expect_no_trace_of_the_mistake()
    expect next_after_the_twenty() == bad_signature
  })
}

test "an outing's checklists are reviewed together, unless their places differ" {
  upper = in_march(16)
  lower = Visit { ..upper, elevation: 1_490 }
  with_twenty_outings(() => {
    save_all([
      walk([14, 16], outing: 21, at: upper),
      walk([16, 17], outing: 21, observer: 2, at: upper),
      walk([18], outing: 21, observer: 3, at: lower, is_complete: false),
    ])
    expect next_after_the_twenty() == to_review(21, lower, enough(20), [(18, 0)], total: 1)
    expect next_after(21, lower) == to_review(21, upper, enough(20), [(14, 0), (17, 0)], total: 3)
    expect next_after(21, upper) == no_more
  })
}

// ## Catching up

// The time is in UTC.
fn set_clock(day: Int, time_of_day: Duration) {
  scenarios.move_clock(in_march(day).date.start_of_day() + time_of_day - now())
}

test "a reviewer gets a checklist only once its date has ended everywhere, and so misses none" {
  with_twenty_outings(() => {
    set_clock(16, 23h)
    expect submit(walk([16], outing: 900, at: in_march(16))) == saved
    expect next_after(19, in_march(15)) == to_review(20, in_march(15), too_few(0), [], total: 1)
    expect next_after_the_twenty() == no_more
    expect submit(walk([14, 16], outing: 500, at: in_march(16))) == saved

    set_clock(17, 12h - 1s)
    expect next_after_the_twenty() == no_more
    set_clock(17, 12h)
    expect next_after_the_twenty() == to_review(500, in_march(16), enough(20), [(14, 0)], total: 2)
    expect next_after(500, in_march(16)) == to_review(900, in_march(16), enough(20), [], total: 1)
    expect next_after(900, in_march(16)) == no_more
  })
}

test "a checklist whose date hasn't ended counts in the other answers, and can be ruled on" {
  today = in_march(16)
  with_twenty_outings(() => {
    set_clock(16, 23h)
    save_all([walk([16], outing: 900, at: today), walk([14, 16], outing: 500, at: today)])

    // The twenty are a day away, and weigh 0.94 each, so the chance is 20.8 / 20.9.
    expect judge(16, at: today) == judgment(enough(22), :expected, chance: 9_953, outings: 22)
    expect check_list([14, 16], outing: 500, at: today) == doubts(enough(20), [(14, 0)])
    expect rule(500, 14, rejected) == saved
    expect judge(14, at: today) == judgment(enough(22), :unrecorded)
  })
}

// Outing 900 is saved. Returns what a reviewer gets just after the 16th has ended, while a slow
// disk is still saving outing 500, which came in just before.
fn review_while_saving(species: [Species]) -> List<u8> {
  expect submit(walk([16], outing: 900, at: in_march(16))) == saved
  set_disk_fault(:slow(1s))
  set_clock(17, 12h - 200ms)
  (status, review) = tasks.all(
    () => submit(walk(species, outing: 500, at: in_march(16))),
    () => {
      scenarios.wait(400ms)
      next_after_the_twenty()
    },
  )

  expect status == saved
  review
}

test "a checklist that comes in just in time isn't skipped while it's being saved" {
  with_twenty_outings(() => {
    expect review_while_saving([16]) == no_more
    expect next_after_the_twenty() == to_review(500, in_march(16), enough(20), [], total: 1)
  })
}

test "a checklist of only sensitive birds doesn't hold a reviewer back, since that would show it" {
  with_twenty_outings(() => {
    expect review_while_saving([5]) == to_review(900, in_march(16), enough(20), [], total: 1)
  })
}

// A guide's date is the one in their time zone, which is from 12 hours behind UTC to 14 ahead.
table Zone   | hours_ahead: Int {
  last       | -12
  costa_rica | -6
  first      | 14
}

type Hours = Int where 0 <= it <= 24

// After some hours, a guide sends today's checklist, and then the reviewer may catch up.
data Happening { after: Hours, outing: u8, zone: Zone, catches_up: Bool }

type Happenings = List<Happening> where it.size <= 8

// Goes on from the last position in `seen`, and adds that of each checklist that's listed.
fn catch_up(edit seen: List<List<u8>>) {
  loop {
    after = seen.last() else position(0, in_march(1))
    reply = send(concat([[5], after]), "reviewer", phone.reviewers_key)
    if reply == no_more { return }
    seen.push(copy reply[1..1 + after.size])
  }
}

test "whenever a reviewer catches up, they get each checklist that's sent on its own date, once" (
  happenings: Happenings,
) {
  with_server(() => {
    var hour = 0, sent = Set<List<u8>>(), seen = List<List<u8>>()
    for observer, it in happenings {
      hour += it.after
      set_clock(15, 1h * hour)
      today = in_march(15 + (hour + it.zone.hours_ahead).floor_div(24))
      outing = u64(it.outing)
      expect submit(walk([1], outing, u32(observer), at: today)) == saved
      sent.add(position(outing, today))
      if it.catches_up { catch_up(edit seen) }
    }

    set_clock(31, 0h)
    catch_up(edit seen)
    expect seen.sorted() == sent.keys().sorted()
  })
}
