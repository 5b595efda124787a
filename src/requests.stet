// Works out the reply to each datagram.
import server/rules
import ./checklist { Checklist, ChecklistId }
import ./protocol { Envelope, Refusal, Reply }
import ./state { database }

// Returns none if the datagram gets no reply.
pub fn respond(datagram: [u8]) -> List<u8>? {
  envelope = try protocol.open_envelope(datagram)
  reply = carry_out(envelope) catch refusal { Reply.refused(refusal) }
  protocol.encode_reply(envelope.id, reply)
}

fn carry_out(envelope: Envelope) -> Reply fails Refusal {
  match protocol.parse_request(envelope.body) {
    :submit(id, checklist) => submit(id, checklist)
  }
}

// Replies only once the checklist is on disk.
fn submit(id: ChecklistId, checklist: Checklist) -> Reply fails Refusal {
  is_saved = database.change(rules.no_caller(), (state, _) => state.submit(id, checklist)) catch e {
    Log.line("can't save a checklist: {e}")
    fail Refusal.unavailable
  }

  if not is_saved { fail Refusal.superseded }
  :saved
}
