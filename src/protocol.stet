// Reads requests and writes replies, each of which is one datagram. PROTOCOL.md has the layouts.
import cursor { Cursor }
import time
import ./answers { Answer, Basis, DoubtList, Question }
import ./checklist { Checklist, ChecklistId }
import ./rulings { Decision, Record, Ruling }
import ./species { Species }
import ./suggestions { Count }
import ./visit { Elevation, Latitude, Longitude, OutingVisit, Visit }
import ./weights { Minutes }

pub const max_request_size = 8_192

const request_magic = "BRQ1"
const reply_magic = "BRA1"
const signature_size = 32
const max_listed_doubts = 30

// The phone chooses `id`, and the reply repeats it. `signed` is all that comes before the
// signature.
pub data Envelope { id: u64, body: [u8], signed: [u8], signature: [u8] }

pub type Request = submit(ChecklistId, Checklist) | ask(Question) | rule(Record, Ruling)

// It changes a ruling or lists a checklist.
pub spec fn Request.is_for_reviewers(self) -> Bool {
  self is :rule(_, _) | :ask(:next_to_review(_))
}

pub table Refusal | status: u8 {
  malformed       | 128
  superseded      | 129
  unavailable     | 130
  bad_signature   | 131
  unknown_species | 132
  future_date     | 133
}

pub type Reply = saved | answered(Answer) | refused(Refusal)

// ## Requests

// Returns none if the datagram isn't a request at all. That mustn't get a reply, or two servers
// could be made to refuse each other's refusals forever.
pub fn open_envelope(datagram: [u8]) -> Envelope? {
  claim never panics

  // No part of a request is outside what's signed.
  claim if result is some(envelope) {
    datagram == envelope.signed + envelope.signature
      and envelope.signature.size == 32
      and envelope.signed.size >= 12
      and envelope.body == envelope.signed[12..]
  }

  signed = try datagram.slice(0, datagram.size - signature_size)
  rest = try signed.strip_prefix(request_magic)
  Envelope { id: try rest.be64(0), body: rest[8..], signed, signature: datagram[signed.size..] }
}

// The kind says which key signs a request, so that nothing else is read until that's verified.
pub fn needs_reviewers_key(body: [u8]) -> Bool { body.first() is some(5 | 6) }

pub fn parse_request(body: [u8]) -> Request fails Refusal {
  claim never panics
  claim if succeeds { result.is_for_reviewers() == needs_reviewers_key(body) }

  var input = cursor.new(body)
  read_request(edit input) catch cursor.Error(_) { fail Refusal.malformed }
}

fn read_request(edit input: Cursor) -> Request {
  kind = input.u8()
  if kind == 6 { return read_ruling(edit input) }
  visit = read_visit(edit input)
  match kind {
    1 => read_submission(edit input, visit)
    2 => {
      count = Count.of(input.u8()) else fail Refusal.malformed
      :ask(:suggest(visit, count, read_species_list(edit input)))
    }
    3 => {
      species = Species.of(input.be16()) else fail Refusal.malformed
      if not input.is_at_end() { fail Refusal.malformed }
      :ask(:judge(visit, species))
    }
    4 => {
      at = OutingVisit { outing: input.be64(), visit }
      :ask(:check_list(at, read_species_list(edit input)))
    }
    5 => {
      after = OutingVisit { outing: input.be64(), visit }
      if not input.is_at_end() { fail Refusal.malformed }
      :ask(:next_to_review(after))
    }
    else => fail Refusal.malformed
  }
}

fn read_visit(edit input: Cursor) -> Visit {
  latitude = Latitude.of(i32.wrap(input.be32())) else fail Refusal.malformed
  longitude = Longitude.of(i32.wrap(input.be32())) else fail Refusal.malformed
  elevation = Elevation.of(i16.wrap(input.be16())) else fail Refusal.malformed
  date = time.Date.of(input.be16(), input.u8(), input.u8()) else fail Refusal.malformed
  Visit { latitude, longitude, elevation, date }
}

fn read_submission(edit input: Cursor, visit: Visit) -> Request {
  id = ChecklistId { outing: input.be64(), observer: input.be32() }
  revision = input.be16()
  minutes = Minutes.of(input.be16()) else fail Refusal.malformed
  is_complete = match input.u8() {
    0 => false
    1 => true
    else => fail Refusal.malformed
  }

  :submit(id, Checklist(revision, visit, minutes, is_complete, read_species_list(edit input)))
}

fn read_ruling(edit input: Cursor) -> Request {
  outing = input.be64()
  species = Species.of(input.be16()) else fail Refusal.malformed
  revision = input.be16()
  decision: Decision = match input.u8() {
    0 => :undecided
    1 => :accepted
    2 => :rejected
    else => fail Refusal.malformed
  }

  if not input.is_at_end() { fail Refusal.malformed }
  :rule((outing, species), Ruling { revision, decision })
}

// The list fills the rest of the body. It's in rising order, and each species is given by how far
// it is past the one before, which usually takes one byte.
fn read_species_list(edit input: Cursor) -> List<Species> {
  var list = List<Species>()
  while not input.is_at_end() {
    gap = u16.of(input.varint()) else fail Refusal.malformed
    if gap == 0 { fail Refusal.malformed }
    previous: Int = list.last() else 0
    list.push(Species.of(previous + gap) else fail Refusal.malformed)
  }

  list
}

// ## Replies

pub fn encode_reply(id: u64, reply: Reply) -> List<u8> {
  // The phone is sent these birds, in this order, and no others.
  claim if reply is :answered(:suggestions(_, birds)) {
    result.size == 19 + 4 * birds.size and every i, bird in birds {
      result.be16(19 + 4 * i) == u16(bird.species) and result.be16(21 + 4 * i) == u16(bird.chance)
    }
  }

  // A checklist to review ends with its total.
  claim if reply is :answered(:to_review(_, _, total)) {
    result.be16(result.size - 2) == u16(total)
  }

  // Nothing else has the status that confirms a checklist or a ruling.
  claim result.size > 12 and (result[12] == 1) == (reply is :saved)

  var out = copy reply_magic.bytes
  out.put_be64(id)
  match reply {
    :saved => out.push(1)
    :answered(:suggestions(basis, birds)) => {
      out.push(2)
      put_basis(edit out, basis)
      for bird in birds {
        out.put_be16(u16(bird.species))
        out.put_be16(u16(bird.chance))
      }
    }
    :answered(:judgment(basis, judgment)) => {
      out.push(3)
      put_basis(edit out, basis)
      out.push(if judgment.verdict.deserves_second_look { 1 } else { 0 })
      out.push(judgment.verdict.code)
      out.put_be16(u16(judgment.chance))
      out.put_be32(u32(judgment.outings_with_species))
    }
    :answered(:withheld) => out.push(4)
    :answered(:doubts(list)) => {
      out.push(5)
      put_doubt_list(edit out, list)
    }
    :answered(:to_review(at, list, total)) => {
      out.push(6)
      put_visit(edit out, at.visit)
      out.put_be64(at.outing)
      put_doubt_list(edit out, list)
      out.put_be16(u16(total))
    }
    :answered(:no_more) => out.push(7)
    :answered(:unknown_species) => out.push(Refusal.unknown_species.status)
    :refused(refusal) => out.push(refusal.status)
  }

  out
}

fn put_visit(edit out: List<u8>, visit: Visit) {
  out.put_be32(u32.wrap(visit.latitude))
  out.put_be32(u32.wrap(visit.longitude))
  out.put_be16(u16.wrap(visit.elevation))
  out.put_be16(u16(visit.date.year))
  out.push(u8(visit.date.month))
  out.push(u8(visit.date.day))
}

fn put_basis(edit out: List<u8>, basis: Basis) {
  out.push(u8(Int(basis.reach)))
  out.push(if basis.is_enough { 1 } else { 0 })
  out.put_be32(u32(basis.complete_outings))
}

fn put_doubt_list(edit out: List<u8>, list: DoubtList) {
  put_basis(edit out, list.basis)
  out.put_be16(u16(list.birds.size))
  for bird in list.birds.first_items(max_listed_doubts) {
    out.put_be16(u16(bird.species))
    out.put_be16(u16(bird.chance))
  }
}
