import ./answers { Judgment }
import ./doubts { Doubt }
import ./phone { Draft, monteverde }
import ./suggestions { Suggestion }

// Returns a valid submission, with `bytes` written over it from `at` on.
fn damaged(at: Size, bytes: [u8]) -> List<u8> {
  body = phone.submit_body(Draft {})
  concat([body[..at], bytes, body[min(at + bytes.size, body.size)..]])
}

test "a checklist reads back as it was sent" (draft: Draft) {
  if draft.visit.date.year < 0 { return }  // A request's year has no sign.
  expect parse_request(phone.submit_body(draft)) == :submit(draft.id(), draft.checklist())
}

test "a question reads back as it was sent, with every bird that was seen" (
  here: Visit,
  count: Count,
  seen: Set<Species>,
  species: Species,
) {
  if here.date.year < 0 { return }  // A request's year has no sign.
  expect parse_request(phone.suggest_body(here, u8(count), seen.keys()))
    == :ask(:suggest(here, count, seen.keys().sorted()))
  expect parse_request(phone.judge_body(here, species)) == :ask(:judge(here, species))
}

test "a field that's out of range is refused" {
  (at, bytes) = each<(Size, List<u8>)>(
    (0, [9]),                       // an unknown kind
    (1, [0x05, 0x5d, 0x4a, 0x81]),  // just past the North Pole
    (5, [0xf5, 0x45, 0x6a, 0xff]),  // just past 180 degrees west
    (9, [0x23, 0x29]),              // 9,001 meters
    (13, [2, 30]),                  // February 30
    (29, [0, 0]),                   // no minutes
    (29, [0x05, 0xa1]),             // a day and a minute
    (31, [2]),                      // neither complete nor incomplete
    (32, [5, 0]),                   // a species twice
    (32, [0xff, 0xff, 0x03, 1]),    // species 65,536
    (32, [0x81, 0x80, 0x04]),       // species 65,537, which is 1 in 16 bits
    (32, [0x80]),                   // half of a number
  )
  expect parse_request(damaged(at, bytes)) fails :malformed
}

test "a request that's cut short is refused" {
  expect parse_request(phone.submit_body(Draft {})[..each(0..32)]) fails :malformed
}

expect encode_reply(7, :saved) == concat(["BRA1", [0, 0, 0, 0, 0, 0, 0, 7, 1]])

test "a reply has every byte of its large numbers, and its birds in order" {
  basis = Basis { reach: :range, is_enough: true, complete_outings: 0x01020304 }
  birds = [Suggestion { species: 65_535, chance: 10_000 }, Suggestion { species: 256, chance: 1 }]
  expect encode_reply(0x0102030405060708, :answered(:suggestions(basis, birds)))[4..]
    == [1, 2, 3, 4, 5, 6, 7, 8, 2, 3, 1, 1, 2, 3, 4, 0xff, 0xff, 0x27, 0x10, 1, 0, 0, 1]

  judgment = Judgment { verdict: :uncommon, chance: 999, outings_with_species: 0x05060708 }
  expect encode_reply(7, :answered(:judgment(basis, judgment)))[12..]
    == [3, 3, 1, 1, 2, 3, 4, 0, 1, 0x03, 0xe7, 5, 6, 7, 8]
}

test "a request for suggestions has a count from 1 to 30, and a list of gaps" {
  body = concat([phone.suggest_body(monteverde, 30, []), [0x03, 0x02, 0xa7, 0x02]])
  expect parse_request(body) == :ask(:suggest(monteverde, 30, [3, 5, 300]))
  expect parse_request(phone.suggest_body(monteverde, each(0, 31), [])) fails :malformed
}

test "the longest reply is under three times the size of its request" {
  request = phone.datagram(7, phone.suggest_body(monteverde, 30, []))
  basis = Basis { reach: :trail, is_enough: true, complete_outings: 20 }
  birds = List.filled(30, Suggestion { species: 1, chance: 1 })
  expect encode_reply(7, :answered(:suggestions(basis, birds))).size < 3 * request.size

  list = DoubtList { basis, birds: List.filled(31, Doubt { species: 1, chance: 1 }) }
  expect encode_reply(
    7,
    :answered(:to_review(OutingVisit { outing: 1, visit: monteverde }, list, 31)),
  ).size < 3 * phone.datagram(7, phone.next_body(monteverde, 1)).size
}

test "a claimed sighting has exactly one species" {
  body = phone.judge_body(monteverde, 300)
  expect parse_request(body) == :ask(:judge(monteverde, 300))
  expect parse_request(concat([body, [1]])) fails :malformed
  expect parse_request(concat([body[..15], [0, 0]])) fails :malformed
}

test "a list to check reads back as it was sent" (at: OutingVisit, birds: Set<Species>) {
  body = phone.check_body(at.visit, at.outing, birds.keys())
  expect parse_request(body) == :ask(:check_list(at, birds.keys().sorted()))
  expect parse_request(body[..22]) fails :malformed
}

test "a doubt list counts all of its birds, and lists the first 30" {
  basis = Basis { reach: :slope, is_enough: true, complete_outings: 20 }
  birds = List.filled_by(65_535, i => Doubt { species: Species(1 + i), chance: 199 })
  reply = encode_reply(7, :answered(:doubts(DoubtList { basis, birds })))
  expect reply[12..25] == [5, 1, 1, 0, 0, 0, 20, 0xff, 0xff, 0, 1, 0, 199]
  expect reply[21 + 4 * 29..] == [0, 30, 0, 199]
}

test "a checklist to review is laid out like the request for the one after it" (at: OutingVisit) {
  body = phone.next_body(at.visit, at.outing)
  expect parse_request(body) == :ask(:next_to_review(at))
  expect parse_request(each(concat([body, [0]]), copy body[..22])) fails :malformed

  basis = Basis { reach: :slope, is_enough: true, complete_outings: 20 }
  list = DoubtList { basis, birds: [Doubt { species: 256, chance: 1 }] }
  expect encode_reply(7, :answered(:to_review(at, list, 0x0203)))[12..]
    == concat([[6], body[1..], [1, 1, 0, 0, 0, 20, 0, 1, 1, 0, 0, 1], [2, 3]])
}

test "a ruling reads back as it was sent" (outing: u64, species: Species, revision: u16) {
  (code, decision) = each<(u8, Decision)>((0, :undecided), (1, :accepted), (2, :rejected))
  expect parse_request(phone.rule_body(outing, species, revision, code))
    == :rule((outing, species), Ruling { revision, decision })
}

test "a ruling has just its four fields, each in range" {
  body = phone.rule_body(1, 14, 0, 2)
  bad = each(
    concat([body, [0]]),
    copy body[..13],
    phone.rule_body(1, 14, 0, 3),
    concat([body[..9], [0, 0], body[11..]]),
  )
  expect parse_request(bad) fails :malformed
}
