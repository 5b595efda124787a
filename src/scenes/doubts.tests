// Checking a list for doubtful birds.
import server/scenarios
import ../phone
import ../species { Species }
import ./helpers { check_list, in_march, judge, save_all, submit, walk, with_twenty_outings }
import ./replies { doubts, enough, judgment, saved, too_few, unknown_species }

with scenarios

test "a mistaken bird stays doubtful once its checklist is saved" {
  birds: List<Species> = [5, 14, 16]
  with_twenty_outings(() => {
    expect check_list(birds, outing: 21, at: in_march(16)) == doubts(enough(20), [(14, 0)])
    expect submit(walk(birds, outing: 21, at: in_march(16))) == saved
    for day in [16, 17] {
      expect check_list(birds, outing: 21, at: in_march(day)) == doubts(enough(20), [(14, 0)])
    }

    expect judge(14, at: in_march(16)) == judgment(enough(21), :uncommon, chance: 503, outings: 1)
    expect check_list(birds, outing: 21, at: in_march(15)) == doubts(too_few(0), [])
    expect check_list([61], outing: 21, at: in_march(16)) == unknown_species
  })
}

test "a check counts every doubtful bird, and lists the 30 least likely" {
  with_twenty_outings(() => {
    save_all([walk([2, 16], outing: 21)] + phone.repeated(39, walk([16], outing: 22)))
    expect check_list([2, 3, 16], outing: 61, at: in_march(16))
      == doubts(enough(60), [(3, 0), (2, 167)])
    expect check_list([2] + List.filled_by(35, i => Species(21 + i)), outing: 61, at: in_march(16))
      == doubts(enough(60), List.filled_by(30, i => (u16(21 + i), u16(0))), left_out: 6)
  })
}
