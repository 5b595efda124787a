// Generated submissions and rulings, whose replies mustn't depend on a sensitive bird.
import server/scenarios { power_loss, start }
import ../answers { Question }
import ../phone { Draft }
import ../protocol
import ../rulings { Decision, Record, Ruling }
import ../species { Species }
import ../state { State }
import ../visit { OutingVisit, Visit }
import ./helpers {
  in_march, judge, next_after, now, rule, set_free_disk, submit, suggest, walk, with_server,
}
import ./replies { header_size, saved, superseded, withheld }

with scenarios

// With so few choices, submissions often share an id and a revision.
type Choice = Int where 0 <= it <= 2

table Birds    | ordinary: List<Species> | sensitive: List<Species> {
  no_birds     | []                      | []
  common       | [1]                     | []
  other_common | [2]                     | []
  secret       | []                      | [5]
  both         | [1]                     | [6]
}

// ## Against a model

table RuledOn | id: Species {
  common      | 1
  secret      | 6
}

type Step =
  | send(outing: Choice, revision: Choice, is_uphill: Bool, is_complete: Bool, birds: Birds)
  | rule(outing: Choice, species: RuledOn, revision: Choice, ruling: Choice)
  | lose_power

type Steps = List<Step> where it.size <= 12

// Submits to a model that has one checklist for each outing, and returns the status.
fn submit_to_model(edit model: Map<u64, Draft>, draft: Draft) -> List<u8> {
  is_blank = draft.species.is_empty()
  retraction = walk([], draft.outing, revision: draft.revision, is_complete: false)
  known = if is_blank { retraction } else { draft }
  if model.get(draft.outing) is some(earlier) and earlier.revision >= draft.revision {
    return if earlier == known { saved } else { superseded }
  }

  if not is_blank or draft.revision > 0 { model[draft.outing] = known }
  saved
}

// Rules in a model that has one ruling for each record, and returns the status.
fn rule_in_model(edit model: Map<Record, Ruling>, record: Record, ruling: Ruling) -> List<u8> {
  if record.1 == RuledOn.secret.id { return withheld }
  earlier = model.get_or_insert(record, ruling)
  if ruling.revision <= earlier.revision and ruling != earlier { return superseded }
  model[record] = ruling
  saved
}

fn reply_from(state: State, question: Question) -> List<u8> {
  answer = answers.answer(state, phone.catalog(), now(), question)
  copy protocol.encode_reply(7, :answered(answer))[header_size..]
}

test "every reply agrees with a model that's never told of a sensitive bird" (steps: Steps) {
  here = in_march(15)
  with_server(() => {
    var model = Map<u64, Draft>(), rulings = Map<Record, Ruling>()
    for step in steps {
      match step {
        :send(outing, revision, is_uphill, is_complete, birds) => {
          draft = walk(
            birds.ordinary,
            outing: u64(outing),
            revision: u16(revision),
            at: Visit { ..here, elevation: if is_uphill { 1_600 } else { 1_500 } },
            is_complete: is_complete,
          )
          expect submit(Draft { ..draft, species: birds.ordinary + birds.sensitive })
            == submit_to_model(edit model, draft)
        }
        :rule(outing, species, revision, code) => {
          ruling = Ruling { revision: u16(revision), decision: Decision.all[code] }
          expect rule(u64(outing), species.id, u8(code), u16(revision))
            == rule_in_model(edit rulings, (u64(outing), species.id), ruling)
        }
        :lose_power => {
          power_loss()
          start([])
        }
      }

      var state = phone.state_with(model.values())
      for record, ruling in rulings { expect state.rule(record, ruling) }
      expect suggest() == reply_from(state, :suggest(here, 30, []))
      expect judge(1) == reply_from(state, :judge(here, 1))
      for outing in 0..=2 {
        at = OutingVisit { outing: u64(outing), visit: Visit { ..here, elevation: 0 } }
        expect next_after(at.outing, at.visit) == reply_from(state, :next_to_review(at))
      }
    }
  })
}

// ## On a disk that's nearly full

data Sending { revision: Choice, is_complete: Bool, birds: Birds }

type Sendings = List<Sending> where it.size <= 6

// A write takes about a hundred bytes, so some fit in this and some don't.
type FewBytes = Int where 0 <= it <= 300

// Outing 1 gets each checklist whole, and outing 2 gets it without its sensitive birds.
fn expect_same_status(sending: Sending, free_disk: Size) {
  statuses = [(1, sending.birds.sensitive), (2, [])].map(((outing, sensitive)) => {
    set_free_disk(free_disk)
    submit(
      walk(
        sending.birds.ordinary + sensitive,
        outing: u64(outing),
        revision: u16(sending.revision),
        is_complete: sending.is_complete,
      )
    )
  })

  expect statuses[0] == statuses[1]
}

test "however little disk is left, sensitive birds change no submission's status" (
  with_room: Sendings,
  when_full: Sendings,
  free_disk: FewBytes,
) {
  with_server(() => {
    for sending in with_room { expect_same_status(sending, 1 << 30) }
    for sending in when_full { expect_same_status(sending, free_disk) }
  })
}
