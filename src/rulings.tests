fn rejecting(records: [Record]) -> Rulings {
  var rulings = Rulings.new()
  for record in records {
    expect rulings.rule(record, Ruling { revision: 0, decision: :rejected })
  }

  rulings
}

test "only a higher revision replaces a ruling, and an exact repeat is confirmed" {
  first = Ruling { revision: 1, decision: each(Decision.all) }
  second = Ruling { revision: each(0, 1, 2), decision: each(Decision.all) }
  var rulings = Rulings.new()
  expect rulings.rule((1, 14), first)
  expect rulings.rule((1, 14), second) == (second.revision == 2 or second == first)
  expect rulings.by_record.get((1, 14)) == if second.revision == 2 { second } else { first }
}

test "a rejection takes just that bird off just that outing" {
  rulings = rejecting([(1, 14), (2, 16)])
  expect rulings.without_rejected(1, [14, 16, 17]) == [16, 17]
  expect rulings.without_rejected(3, [14, 16, 17]) == [14, 16, 17]
}

test "a report with only rejected birds counts for nothing" {
  report = Report { outing: 1, weight: 10, is_complete: true, species: [14, 16] }
  expect rejecting([(1, 14)]).apply_to(report) == Report { ..report, species: [16] }
  expect rejecting([(1, 14), (1, 16)]).apply_to(report) is none
}

fn is_allowed(change: fn(edit Rulings)) -> Bool {
  before = rejecting([(1, 14)])
  var after = copy before
  change(edit after)
  after.has_only_revised(before)
}

test "the store refuses to lose a ruling, unless a later revision takes its place" {
  lifted = Ruling { revision: 0, decision: :undecided }
  expect not is_allowed((edit rulings) => rulings.by_record.remove((1, 14)))
  expect not is_allowed((edit rulings) => rulings.by_record.put((1, 14), lifted))
  expect is_allowed((edit rulings) => rulings.by_record.put((1, 14), Ruling {
    ..lifted,
    revision: 1,
  }))
}
