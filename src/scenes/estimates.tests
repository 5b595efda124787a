// Suggestions and judgments.
import tasks
import server/scenarios
import ../phone
import ./helpers { judge, save_all, submit, suggest, walk, with_server }
import ./replies { enough, judgment, saved, suggestions, too_few }

with scenarios

test "a sighting is flagged if it's rare or unrecorded, once there's enough to go on" {
  with_server(() => {
    expect judge(3) == judgment(too_few(0), :cannot_tell)
    save_all(phone.repeated(20, walk([1])) + [walk([2], outing: 99, is_complete: false)])

    // The chances are 20 / 20.1 and 0.25 / 20.35.
    expect judge(1) == judgment(enough(20), :expected, chance: 9_951, outings: 20)
    expect judge(2) == judgment(enough(20), :rare, chance: 123, outings: 1)
    expect judge(3) == judgment(enough(20), :unrecorded)
  })
}

test "suggestions leave out the birds that were seen and the sensitive ones" {
  with_server(() => {
    expect suggest() == suggestions(too_few(0), [])
    save_all(phone.repeated(20, walk([1, 2, 5])))
    expect suggest(seen: [1]) == suggestions(enough(20), [(2, 9_951)])
  })
}

test "a party whose phones all submit at once, and then resend, counts as one outing" {
  with_server(() => {
    simulate(only: [], () => {
      _ = tasks.map_index(3, i => {
        for _ in 0..2 {
          expect submit(walk([1, 1 + i], observer: u32(i)), "phone-{i}") == saved
        }
      })
    })

    expect suggest(seen: [3]) == suggestions(too_few(1), [(1, 9_091), (2, 9_091)])
  })
}
