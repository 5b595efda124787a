// Works out the reply to each datagram.
import keys
import serving
import tasks
import time
import server/rules
import server/saved_state
import ./answers { Question }
import ./checklist { Checklist, ChecklistId }
import ./protocol { Envelope, Refusal, Reply }
import ./room
import ./species { Catalog }
import ./state { State, database }
import ./turns { Questions, Submissions, in_turn }

// What the operator gave the server at startup.
pub data Setup { key: keys.Key, catalog: Catalog, data: Path }

// Returns none if the datagram gets no reply.
pub fn respond(setup: Setup, datagram: [u8]) -> List<u8>? {
  // Nothing is read or changed unless this datagram was signed with the guides' key.
  claim before carry_out(given, request) {
    identical(given, setup)
      and protocol.open_envelope(datagram) is some(envelope)
      and request.body == envelope.body
      and any keys.verify(key, signed, signature) returned some(_) {
        identical(key, setup.key) and signed == envelope.signed and signature == envelope.signature
      }
  }

  claim never uses saved_state.Store except [carry_out]

  // Every request has a reply, with its id. That's a refusal, or just what carrying it out gave.
  claim (result is none) == (protocol.open_envelope(datagram) is none)
  claim if result is some(bytes) and protocol.open_envelope(datagram) is some(envelope) {
    any protocol.encode_reply(id, reply) returned encoded {
      encoded == bytes and id == envelope.id and (reply is :refused(_) or carry_out returned reply)
    }
  }

  envelope = try protocol.open_envelope(datagram)
  reply = {
    request = authenticate(setup.key, envelope)

    // A request that panics or is stopped at a limit still gets a reply.
    tasks.isolated(() => carry_out(setup, request))
  } catch e {
    match e {
      Refusal(refusal) => Reply.refused(refusal)
      tasks.StopReport(_) => Reply.refused(:unavailable)
    }
  }

  protocol.encode_reply(envelope.id, reply)
}

// The body of a request that was signed with the guides' key.
check FromGuide { body: [u8] }

fn authenticate(key: keys.Key, envelope: Envelope) -> FromGuide fails Refusal {
  verified = keys.verify(key, envelope.signed, envelope.signature) catch _ {
    fail Refusal.unavailable
  }

  if verified is none { fail Refusal.bad_signature }
  FromGuide { body: envelope.body }
}

fn carry_out(setup: Setup, request: FromGuide) -> Reply fails Refusal {
  claim before ask(listed, question) {
    identical(listed, setup.catalog)
      and protocol.parse_request(request.body) returns :ask(asked)
      and asked == question
  }

  claim before submit(given, id, checklist) {
    identical(given, setup)
      and protocol.parse_request(request.body) returns :submit(sent_id, sent)
      and sent_id == id
      and sent == checklist
  }

  claim if succeeds { ask returned result or submit returned result }
  claim never uses saved_state.Store except [ask, submit]

  match protocol.parse_request(request.body) {
    :submit(id, checklist) => in_turn(Submissions, () => submit(setup, id, checklist))
    :ask(question) => in_turn(Questions, () => ask(setup.catalog, question))
  }
}

// A much-visited place takes a while, so this lets other requests run meanwhile.
fn ask(catalog: Catalog, question: Question) -> Reply fails nothing {
  claim result is :answered(answer) and any saved_state.Database<State>.state(_) returned saved {
    answer.is_right(saved, catalog, question)
  }

  saved = database.state()
  :answered(serving.yielding_cancelable(() => answers.answer(saved, catalog, question)))
}

// Replies only once the checklist is on disk.
fn submit(setup: Setup, id: ChecklistId, checklist: Checklist) -> Reply fails Refusal {
  claim if succeeds {
    result is :saved
      and saved_state.Database<State>.change<Bool> returned true
      and State.submit(_, id, checklist, setup.catalog) returned true
  }

  claim if fails :superseded { State.submit(_, id, checklist, setup.catalog) returned false }
  claim if saved_state.Database<State>.change<Bool> returned false { fails :superseded }
  claim (fails :unknown_species) == not checklist.is_all_listed(setup.catalog)

  // The store never gets to choose which submissions to take when it's full.
  claim before saved_state.Database<State>.change<Bool> { room.shortage(setup.data) returned none }
  claim never uses saved_state.Store except [saved_state.Database.change]

  if checklist.has_unknown_species(setup.catalog) { fail Refusal.unknown_species }
  if is_in_future(checklist.visit.date, Clock.now()) { fail Refusal.future_date }
  if room.shortage(setup.data) is some(shortage) {
    Log.line("can't save a checklist: too little {shortage.name} is left")
    fail Refusal.unavailable
  }

  is_saved = database.change(
    rules.no_caller(),
    (state, _) => state.submit(id, checklist, setup.catalog),
  ) catch e {
    Log.line("can't save a checklist: {e}")
    fail Refusal.unavailable
  }

  if not is_saved { fail Refusal.superseded }
  :saved
}

// A checklist's date is local, and the earliest time zone is 14 hours ahead of UTC.
fn is_in_future(date: time.Date, now: Moment) -> Bool { date.start_of_day() > now + 14h }
