// Works out the reply to each datagram.
import keys
import serving
import tasks
import time
import server/rules
import server/saved_state
import ./answers { Question }
import ./arrivals
import ./checklist { Checklist, ChecklistId }
import ./protocol { Envelope, Refusal, Reply, Request }
import ./room
import ./rulings { Record, Ruling, Rulings }
import ./species { Catalog }
import ./state { State, database }
import ./turns { Questions, Saves, in_turn }

// What the operator gave the server at startup.
pub data Setup { guides_key: keys.Key, reviewers_key: keys.Key?, catalog: Catalog, data: Path }

spec fn Setup.is_key_for(self, key: keys.Key, request: Request) -> Bool {
  if request.is_for_reviewers() {
    @reviewers_key is some(own) and identical(key, own)
  } else {
    identical(key, @guides_key)
  }
}

// Returns none if the datagram gets no reply.
pub fn respond(setup: Setup, datagram: [u8]) -> List<u8>? {
  // Nothing is read or changed unless this datagram was signed with the key for what it asks.
  claim before carry_out(given, request) {
    identical(given, setup)
      and protocol.open_envelope(datagram) is some(envelope)
      and request.body == envelope.body
      and any keys.verify(key, signed, signature) returned some(_) {
        signed == envelope.signed
          and signature == envelope.signature
          and if protocol.parse_request(envelope.body) returns asked {
            setup.is_key_for(key, asked)
          }
      }
  }

  claim never uses saved_state.Store except [carry_out]

  // Every request has a reply, with its id. That's a refusal, or just what carrying it out gave.
  claim (result is none) == (protocol.open_envelope(datagram) is none)
  claim if result is some(bytes) and protocol.open_envelope(datagram) is some(envelope) {
    any protocol.encode_reply(id, reply) returned encoded {
      encoded == bytes and id == envelope.id and (reply is :refused(_) or carry_out returned reply)
    }
  }

  envelope = try protocol.open_envelope(datagram)
  reply = {
    request = authenticate(setup, envelope)

    // A request that panics or is stopped at a limit still gets a reply.
    tasks.isolated(() => carry_out(setup, request))
  } catch e {
    match e {
      Refusal(refusal) => Reply.refused(refusal)
      tasks.StopReport(_) => Reply.refused(:unavailable)
    }
  }

  protocol.encode_reply(envelope.id, reply)
}

// The body of a request that was signed with the key for its kind.
check Signed { body: [u8] }

fn authenticate(setup: Setup, envelope: Envelope) -> Signed fails Refusal {
  key = if protocol.needs_reviewers_key(envelope.body) {
    setup.reviewers_key else fail Refusal.bad_signature
  } else {
    setup.guides_key
  }

  verified = keys.verify(key, envelope.signed, envelope.signature) catch _ {
    fail Refusal.unavailable
  }

  if verified is none { fail Refusal.bad_signature }
  Signed { body: envelope.body }
}

fn carry_out(setup: Setup, request: Signed) -> Reply fails Refusal {
  claim before ask(listed, question) {
    identical(listed, setup.catalog)
      and protocol.parse_request(request.body) returns :ask(asked)
      and asked == question
  }

  claim before submit(given, id, checklist) {
    identical(given, setup)
      and protocol.parse_request(request.body) returns :submit(sent_id, sent)
      and sent_id == id
      and sent == checklist
  }

  claim before rule(given, record, ruling) {
    identical(given, setup)
      and protocol.parse_request(request.body) returns :rule(sent_record, sent)
      and sent_record == record
      and sent == ruling
  }

  claim if succeeds {
    ask returned result or submit returned result or rule returned result
  }

  claim never uses saved_state.Store except [ask, submit, rule]
  claim never uses State.submit except [submit]
  claim never uses Rulings.rule except [rule]

  match protocol.parse_request(request.body) {
    :submit(id, checklist) => submit_in_turn(setup, id, checklist)
    :ask(question) => in_turn(Questions, () => ask(setup.catalog, question))
    :rule(record, ruling) => in_turn(Saves, () => rule(setup, record, ruling))
  }
}

// A much-visited place takes a while, so this lets other requests run meanwhile.
fn ask(catalog: Catalog, question: Question) -> Reply fails nothing {
  claim result is :answered(answer) and any saved_state.Database<State>.state(_) returned saved {
    any arrivals.settled_until() returned now { answer.is_right(saved, catalog, now, question) }
  }

  // So the state has every checklist that came in before `now`.
  claim before saved_state.Database<State>.state(_) { arrivals.settled_until() returned _ }

  now = arrivals.settled_until()
  saved = database.state()
  :answered(serving.yielding_cancelable(() => answers.answer(saved, catalog, now, question)))
}

// Reviewers are held back from when a checklist comes in, and so while it waits for its turn too.
fn submit_in_turn(setup: Setup, id: ChecklistId, checklist: Checklist) -> Reply fails Refusal {
  // A blank checklist is never listed, and holding a reviewer back would show that it was sent.
  if checklist.is_blank(setup.catalog) { return in_turn(Saves, () => submit(setup, id, checklist)) }

  arrivals.hold_reviewers_back(() => in_turn(Saves, () => submit(setup, id, checklist)))
}

// Replies only once the checklist is on disk.
fn submit(setup: Setup, id: ChecklistId, checklist: Checklist) -> Reply fails Refusal {
  claim if succeeds {
    result is :saved
      and saved_state.Database<State>.change<Bool> returned true
      and State.submit(_, id, checklist, setup.catalog) returned true
  }

  claim if fails :superseded { State.submit(_, id, checklist, setup.catalog) returned false }
  claim if saved_state.Database<State>.change<Bool> returned false { fails :superseded }
  claim (fails :unknown_species) == not checklist.is_all_listed(setup.catalog)

  // The store never gets to choose which checklists to take when it's full.
  claim before saved_state.Database<State>.change<Bool> { room.shortage(setup.data) returned none }
  claim never uses saved_state.Store except [saved_state.Database.change]

  if checklist.has_unknown_species(setup.catalog) { fail Refusal.unknown_species }
  if is_in_future(checklist.visit.date, Clock.now()) { fail Refusal.future_date }
  save(setup, "checklist", (edit state) => state.submit(id, checklist, setup.catalog))
}

// Replies only once the ruling is on disk.
fn rule(setup: Setup, record: Record, ruling: Ruling) -> Reply fails Refusal {
  spec is_ordinary = setup.catalog.may_show(record.1)

  claim if succeeds and is_ordinary {
    result is :saved
      and saved_state.Database<State>.change<Bool> returned true
      and State.rule(_, record, ruling) returned true
  }

  claim if fails :superseded { State.rule(_, record, ruling) returned false }
  claim if saved_state.Database<State>.change<Bool> returned false { fails :superseded }
  claim (fails :unknown_species) == not setup.catalog.has(record.1)

  // A ruling on a sensitive species gets the same reply for every outing, and saves nothing.
  claim if setup.catalog.has(record.1) and not is_ordinary {
    succeeds and result is :answered(:withheld)
  }

  claim before saved_state.Database<State>.change<Bool> {
    is_ordinary and room.shortage(setup.data) returned none
  }

  claim never uses saved_state.Store except [saved_state.Database.change]

  (_, species) = record
  if not setup.catalog.has(species) { fail Refusal.unknown_species }
  if not setup.catalog.may_show(species) { return :answered(:withheld) }
  save(setup, "ruling", (edit state) => state.rule(record, ruling))
}

// `change` returns false if what it would save is superseded.
inline fn save(setup: Setup, what: Literal, change: pure fn(edit State) -> Bool) -> Reply
    fails Refusal {
  if room.shortage(setup.data) is some(shortage) {
    Log.line("can't save a {what}: too little {shortage.name} is left")
    fail Refusal.unavailable
  }

  is_saved = database.change(rules.no_caller(), (state, _) => change(edit state)) catch e {
    Log.line("can't save a {what}: {e}")
    fail Refusal.unavailable
  }

  if not is_saved { fail Refusal.superseded }
  :saved
}

// A checklist's date is local, and the earliest time zone is 14 hours ahead of UTC.
fn is_in_future(date: time.Date, now: Moment) -> Bool { date.start_of_day() > now + 14h }
