// These tests run the real main on a simulated network, disk and clock.
import tasks
import server/scenarios { checkpoint, power_loss, send_sigterm, set_disk_fault, start }
import ./answers { Question }
import ./phone { Draft, monteverde }
import ./rulings { Decision, Record, Ruling }
import ./species { Species }
import ./state { State }
import ./visit { OutingVisit, Visit }

with scenarios

// The statuses are PROTOCOL.md's.
const saved: List<u8> = [1]
const withheld: List<u8> = [4]
const no_more: List<u8> = [7]
const malformed: List<u8> = [128]
const superseded: List<u8> = [129]
const unavailable: List<u8> = [130]
const bad_signature: List<u8> = [131]
const unknown_species: List<u8> = [132]
const future_date: List<u8> = [133]

const arguments = "--listen 127.0.0.1:8090 --species species.csv --data data"
const key_setting: Text = "BIRDS_KEY={phone.guides_key}"
const review_key_setting: Text = "BIRDS_REVIEW_KEY={phone.reviewers_key}"

fn with_server(scenario: fn()) {
  scenarios.run(
    main,
    settings: arguments.words().list() + [key_setting, review_key_setting],
    files: [("species.csv", phone.species_file())],
    scenario,
  )
}

// Returns the datagram that comes back, which is empty if none does.
fn exchange(datagram: [u8], client: Str = "phone") -> List<u8> {
  scenarios.udp_connect_to(client, 8090)
  scenarios.write_bytes(client, datagram, 10s).bytes()
}

// Returns the reply from its status on, which is empty if there's no reply.
fn send(body: [u8], client: Str = "phone", key: Str = phone.guides_key) -> List<u8> {
  reply = exchange(phone.datagram(7, body, key), client)
  if reply.is_empty() { return [] }
  expect reply.starts_with("BRA1\0\0\0\0\0\0\0\u{7}")
  copy reply[12..]
}

fn submit(draft: Draft, client: Str = "phone") -> List<u8> {
  send(phone.submit_body(draft), client)
}

fn suggest(seen: [Species]) -> List<u8> { send(phone.suggest_body(monteverde, 30, seen)) }

fn judge(species: Species) -> List<u8> { send(phone.judge_body(monteverde, species)) }

// Unlike the fault `:full`, this lets the store free its reserve for a change that removes rows.
fn set_free_disk(bytes: Size) {
  scenarios.main_host().edit_disk((edit disk) => { disk.free_bytes = bytes })
}

// ## Reviewing

fn rule(
  outing: u64,
  species: Species,
  revision: u16,
  ruling: u8,
  client: Str = "reviewer",
) -> List<u8> {
  send(phone.rule_body(outing, species, revision, ruling), client, phone.reviewers_key)
}

fn next_after(outing: u64, visit: Visit) -> List<u8> {
  send(phone.next_body(visit, outing), "reviewer", phone.reviewers_key)
}

// ## Generated submissions

// With so few choices, submissions often share an id and a revision.
type Choice = Int where 0 <= it <= 2

table Birds    | ordinary: List<Species> | sensitive: List<Species> {
  no_birds     | []                      | []
  common       | [1]                     | []
  other_common | [2]                     | []
  secret       | []                      | [5]
  both         | [1]                     | [6]
}

table RuledOn | id: Species {
  common      | 1
  secret      | 6
}

type Step =
  | send(outing: Choice, revision: Choice, is_uphill: Bool, is_complete: Bool, birds: Birds)
  | rule(outing: Choice, species: RuledOn, revision: Choice, ruling: Choice)
  | lose_power

type Steps = List<Step> where it.size <= 12

// Submits to a model that has one checklist for each outing, and returns the status.
fn submit_to_model(edit model: Map<u64, Draft>, draft: Draft) -> List<u8> {
  is_blank = draft.species.is_empty()
  retraction = Draft { outing: draft.outing, revision: draft.revision, is_complete: false }
  known = if is_blank { retraction } else { draft }
  if model.get(draft.outing) is some(earlier) and earlier.revision >= draft.revision {
    return if earlier == known { saved } else { superseded }
  }

  if not is_blank or draft.revision > 0 { model[draft.outing] = known }
  saved
}

// Rules in a model that has one ruling for each record, and returns the status.
fn rule_in_model(edit model: Map<Record, Ruling>, record: Record, ruling: Ruling) -> List<u8> {
  if record.1 == RuledOn.secret.id { return withheld }
  earlier = model.get_or_insert(record, ruling)
  if ruling.revision <= earlier.revision and ruling != earlier { return superseded }
  model[record] = ruling
  saved
}

test "every reply agrees with a model that's never told of a sensitive bird" (steps: Steps) {
  with_server(() => {
    var model = Map<u64, Draft>(), rulings = Map<Record, Ruling>()
    for step in steps {
      match step {
        :send(outing, revision, is_uphill, is_complete, birds) => {
          draft = Draft {
            outing: u64(outing),
            revision: u16(revision),
            visit: Visit { ..monteverde, elevation: if is_uphill { 1_600 } else { 1_500 } },
            is_complete,
            species: birds.ordinary,
          }

          expect submit(Draft { ..draft, species: birds.ordinary + birds.sensitive })
            == submit_to_model(edit model, draft)
        }
        :rule(outing, species, revision, code) => {
          ruling = Ruling { revision: u16(revision), decision: Decision.all[code] }
          expect rule(u64(outing), species.id, u16(revision), u8(code))
            == rule_in_model(edit rulings, (u64(outing), species.id), ruling)
        }
        :lose_power => {
          power_loss()
          start([])
        }
      }

      var state = phone.state_with(model.values())
      for record, ruling in rulings { expect state.rule(record, ruling) }
      expect suggest([]) == reply_from(state, :suggest(monteverde, 30, []))
      expect judge(1) == reply_from(state, :judge(monteverde, 1))
      for outing in 0..=2 {
        at = OutingVisit { outing: u64(outing), visit: Visit { ..monteverde, elevation: 0 } }
        expect next_after(at.outing, at.visit) == reply_from(state, :next_to_review(at))
      }
    }
  })
}

data Sending { revision: Choice, is_complete: Bool, birds: Birds }

type Sendings = List<Sending> where it.size <= 6

// A write takes about a hundred bytes, so some fit in this and some don't.
type FewBytes = Int where 0 <= it <= 300

// Outing 1 gets each checklist whole, and outing 2 gets it without its sensitive birds.
fn expect_same_status(sending: Sending, free_disk: Size) {
  statuses = [(1, sending.birds.sensitive), (2, [])].map(((outing, sensitive)) => {
    set_free_disk(free_disk)
    submit(Draft {
      outing: u64(outing),
      revision: u16(sending.revision),
      is_complete: sending.is_complete,
      species: sending.birds.ordinary + sensitive,
    })
  })

  expect statuses[0] == statuses[1]
}

test "however little disk is left, sensitive birds change no submission's status" (
  with_room: Sendings,
  when_full: Sendings,
  free_disk: FewBytes,
) {
  with_server(() => {
    for sending in with_room { expect_same_status(sending, 1 << 30) }
    for sending in when_full { expect_same_status(sending, free_disk) }
  })
}

fn reply_from(state: State, question: Question) -> List<u8> {
  answer = answers.answer(state, phone.catalog(), Moment.from_ms(checkpoint().at), question)
  copy protocol.encode_reply(7, :answered(answer))[12..]
}

// ## Starting and stopping

test "SIGTERM stops the server promptly" {
  with_server(() => {
    expect submit(Draft {}) == saved
    since = checkpoint()
    send_sigterm()
    expect since.exit_codes() == [0] and checkpoint().at - since.at < 1000
  })
}

test "the server doesn't start without a key that's long enough" {
  scenarios.run(main, autostart: false, files: [("species.csv", phone.species_file())], () => {
    expect scenarios.run_command("{each("", "BIRDS_KEY=short")} {arguments}").exit_code == 2
  })
}

// A scene can't begin with a short one, so test/run.py tries that.
test "the server doesn't start if the reviewers' key is the guides' key, however it's written" {
  key = each("0123456789abcdef", "hex:30313233343536373839616263646566")
  scenarios.run(main, autostart: false, files: [("species.csv", phone.species_file())], () => {
    ended = scenarios.run_command("BIRDS_KEY=0123456789abcdef BIRDS_REVIEW_KEY={key} {arguments}")
    expect ended.exit_code == 2 and ended.stderr.contains("BIRDS_REVIEW_KEY")
  })
}

test "the server doesn't start with a bad species file" {
  scenarios.run(main, autostart: false, files: [("species.csv", "id,status\n6,secret\n")], () => {
    ended = scenarios.run_command("BIRDS_KEY=0123456789abcdef {arguments}")
    expect ended.exit_code == 2 and ended.stderr.contains("--species")
  })
}

test "the server doesn't start if ditto marks join two rows of the species file, and says where" {
  (lines, first) = each<(List<Text>, Int)>(
    (["id,family,status", "4,Parrots,ordinary", `5,",sensitive`, `6,",ordinary`], 3),
    (["id,status,family", `4,ordinary,"`, `5,sensitive,"`], 2),
  )
  ending = each("\n", "\r\n")
  file = lines.join(ending) + ending
  scenarios.run(main, autostart: false, files: [("species.csv", file)], () => {
    ended = scenarios.run_command("BIRDS_KEY=0123456789abcdef {arguments}")
    expect ended.exit_code == 2 and ended.stderr.contains("line {first} ")
  })
}

test "a species' name may have quoted commas and doubled quotes" {
  file = """
    id,name,status
    4,"The ""snowcap\""",ordinary
    5,"Macaw, Great Green",sensitive
    """
  scenarios.run(
    main,
    settings: arguments.words().list() + [key_setting],
    files: [("species.csv", file)],
    () => { expect judge(4)[0] == 3 and judge(5) == withheld },
  )
}
