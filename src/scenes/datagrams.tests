// Which datagrams are carried out: their form, their size and their signature.
import server/scenarios
import ../phone { guides_key, reviewers_key }
import ../protocol
import ../species { Species }
import ./helpers {
  exchange, guides_setting, in_march, judge, rejected, send, submit, suggest, walk, with_server,
  with_twenty_outings,
}
import ./replies {
  bad_signature, enough, header_size, judgment, malformed, saved, suggestions, too_few,
}

with scenarios

test "a bad request is refused, and a datagram that isn't a request gets no reply" {
  with_server(() => {
    expect send([1, 2, 3]) == malformed
    expect exchange("BRQ1").is_empty()
    expect exchange(protocol.encode_reply(7, :refused(:malformed))).is_empty()
  })
}

test "a request of over 8,192 bytes gets no reply" {
  with_server(() => {
    // Each species in the list takes one byte, and the rest of the datagram takes 60.
    expect suggest(seen: List.filled_by(8_132, i => Species(1 + i))) == suggestions(too_few(0), [])
    expect suggest(seen: List.filled_by(8_133, i => Species(1 + i))).is_empty()
  })
}

// ## Keys

const strangers_key = "a stranger's guess at the key"

test "a request that's signed with another key, or changed on the way, does nothing" {
  with_server(() => {
    body = phone.submit_body(walk([], revision: 9))
    expect send(body, key: strangers_key) == bad_signature

    genuine = phone.datagram(7, body)
    for at in 4..genuine.size {
      var changed = copy genuine
      changed[at] ^= 1
      expect exchange(changed)[header_size..] == bad_signature
    }

    expect submit(walk([], revision: 0)) == saved
  })
}

test "a stranger's question isn't answered" {
  body = each(
    phone.suggest_body(in_march(15), 30, []),
    phone.judge_body(in_march(15), 1),
    phone.check_body(in_march(15), 1, [1]),
  )
  with_server(() => { expect send(body, key: strangers_key) == bad_signature })
}

test "each kind of request takes its own key" {
  with_twenty_outings(() => {
    expect send(phone.next_body(in_march(15), 0), key: guides_key) == bad_signature
    expect send(phone.rule_body(1, 16, 0, rejected), key: guides_key) == bad_signature
    for body in [
      phone.submit_body(walk([14], outing: 21, at: in_march(16))),
      phone.suggest_body(in_march(15), 30, []),
      phone.judge_body(in_march(15), 14),
      phone.check_body(in_march(15), 21, [14]),
    ] {
      expect send(body, key: reviewers_key) == bad_signature
    }

    expect judge(14, at: in_march(16)) == judgment(enough(20), :unrecorded)
  })
}

test "with no reviewers' key, nobody can review or rule" {
  body = each(phone.next_body(in_march(15), 0), phone.rule_body(1, 1, 0, rejected))
  with_server(keys: [guides_setting], () => {
    expect send(body, key: each(guides_key, reviewers_key, "")) == bad_signature
  })
}
