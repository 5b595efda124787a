// Works out the reply to each datagram.
import keys
import server/rules
import ./checklist { Checklist, ChecklistId }
import ./protocol { Envelope, Refusal, Reply }
import ./state { database }

// Returns none if the datagram gets no reply.
pub fn respond(key: keys.Key, datagram: [u8]) -> List<u8>? {
  envelope = try protocol.open_envelope(datagram)
  reply = carry_out(authenticate(key, envelope)) catch refusal { Reply.refused(refusal) }
  protocol.encode_reply(envelope.id, reply)
}

// The body of a request that was signed with the guides' key.
check FromGuide { body: [u8] }

fn authenticate(key: keys.Key, envelope: Envelope) -> FromGuide fails Refusal {
  verified = keys.verify(key, envelope.signed, envelope.signature) catch _ {
    fail Refusal.unavailable
  }

  if verified is none { fail Refusal.bad_signature }
  FromGuide { body: envelope.body }
}

fn carry_out(request: FromGuide) -> Reply fails Refusal {
  match protocol.parse_request(request.body) {
    :submit(id, checklist) => submit(id, checklist)
  }
}

// Replies only once the checklist is on disk.
fn submit(id: ChecklistId, checklist: Checklist) -> Reply fails Refusal {
  is_saved = database.change(rules.no_caller(), (state, _) => state.submit(id, checklist)) catch e {
    Log.line("can't save a checklist: {e}")
    fail Refusal.unavailable
  }

  if not is_saved { fail Refusal.superseded }
  :saved
}
