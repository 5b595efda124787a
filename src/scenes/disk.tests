// What's confirmed is on disk, and what can't be saved isn't confirmed.
import server/scenarios { power_loss, set_disk_fault, start }
import ./helpers {
  accepted, lifted, rejected, rule, set_free_disk, submit, suggest, walk, with_server,
}
import ./replies { saved, suggestions, superseded, too_few, unavailable }

with scenarios

// ## Checklists

test "a checklist that can't be saved isn't confirmed" {
  with_server(() => {
    set_disk_fault(each(:full, :error))
    expect submit(walk([1])) == unavailable
    set_disk_fault(:ok)
    expect submit(walk([2])) == saved
  })
}

test "with under 16 MiB of disk left, questions are answered, and submissions wait for room" {
  with_server(() => {
    set_free_disk((16 << 20) - 1)
    expect submit(walk([1])) == unavailable
    expect suggest() == suggestions(too_few(0), [])
    set_free_disk(16 << 20)
    expect submit(walk([2])) == saved
  })
}

test "whatever fails, a confirmed checklist is kept" {
  with_server(() => {
    reply = simulate(() => submit(walk([2], revision: 1)))
    power_loss()
    start([])
    if reply == saved {
      expect submit(walk([], revision: 0), client: "later") == superseded
      expect suggest(client: "later") == suggestions(too_few(1), [(2, 9_091)])
    }
  })
}

// ## Rulings

test "a ruling that can't be saved isn't confirmed, and a full server refuses even a repeat" {
  with_server(() => {
    expect submit(walk([1, 2])) == saved
    set_disk_fault(each(:full, :error))
    expect rule(1, 1, accepted) == unavailable
    set_disk_fault(:ok)
    expect rule(1, 1, rejected) == saved
    set_free_disk((16 << 20) - 1)
    expect rule(1, 1, rejected) == unavailable and rule(1, 1, lifted, revision: 1) == unavailable
    expect suggest(seen: [2]) == suggestions(too_few(1), [])
  })
}

test "whatever fails, a confirmed ruling is kept" {
  with_server(() => {
    expect submit(walk([1, 2])) == saved
    reply = simulate(() => rule(1, 1, rejected, revision: 1))
    power_loss()
    start([])
    if reply == saved {
      expect rule(1, 1, accepted, client: "later") == superseded
      expect suggest(seen: [2], client: "later") == suggestions(too_few(1), [])
    }
  })
}
