// The replies that the scenes expect, from their status on. These are written from PROTOCOL.md, and
// share nothing with the code that encodes a reply.
import ../phone
import ../visit { Visit }

// A reply has this many bytes before its status.
pub const header_size = 12

pub const saved: List<u8> = [1]
pub const withheld: List<u8> = [4]
pub const no_more: List<u8> = [7]
pub const malformed: List<u8> = [128]
pub const superseded: List<u8> = [129]
pub const unavailable: List<u8> = [130]
pub const bad_signature: List<u8> = [131]
pub const unknown_species: List<u8> = [132]
pub const future_date: List<u8> = [133]

pub data Basis { reach: u8, is_enough: Bool, complete_outings: u32 }

// The narrowest search found this many complete outings, which was enough.
pub fn enough(complete_outings: u32) -> Basis {
  Basis { reach: 0, is_enough: true, complete_outings }
}

// Even the widest search found only this many.
pub fn too_few(complete_outings: u32) -> Basis {
  Basis { reach: 4, is_enough: false, complete_outings }
}

fn Basis.bytes(self) -> List<u8> {
  concat([[@reach, if @is_enough { 1 } else { 0 }], @complete_outings.be_bytes()])
}

// A species, and its chance in hundredths of a percent. A bird that's on the only outing has
// 1 / 1.1, which is 9,091.
pub type Bird = (u16, u16)

fn bytes_of(birds: [Bird]) -> List<u8> {
  birds.flat_map(((species, chance)) => concat([species.be_bytes(), chance.be_bytes()]))
}

pub fn suggestions(basis: Basis, birds: [Bird]) -> List<u8> {
  concat([[2], basis.bytes(), bytes_of(birds)])
}

pub table Verdict | second_look: u8 | code: u8 {
  expected        | 0               | 0
  uncommon        | 0               | 1
  rare            | 1               | 2
  unrecorded      | 1               | 3
  cannot_tell     | 0               | 4
}

// `outings` is the number that reported the species.
pub fn judgment(basis: Basis, verdict: Verdict, chance: u16 = 0, outings: u32 = 0) -> List<u8> {
  concat([
    [3],
    basis.bytes(),
    [verdict.second_look, verdict.code],
    chance.be_bytes(),
    outings.be_bytes(),
  ])
}

// `left_out` is the number of doubtful birds past those that are listed.
fn doubt_list(basis: Basis, birds: [Bird], left_out: Int) -> List<u8> {
  concat([basis.bytes(), u16(birds.size + left_out).be_bytes(), bytes_of(birds)])
}

pub fn doubts(basis: Basis, birds: [Bird], left_out: Int = 0) -> List<u8> {
  concat([[5], doubt_list(basis, birds, left_out)])
}

// A checklist's place, date and outing, laid out as in the request for the one after it.
pub fn position(outing: u64, at: Visit) -> List<u8> { copy phone.next_body(at, outing)[1..] }

pub fn to_review(
  outing: u64,
  at: Visit,
  basis: Basis,
  doubtful: [Bird],
  left_out: Int = 0,
  total: u16,
) -> List<u8> {
  concat([[6], position(outing, at), doubt_list(basis, doubtful, left_out), total.be_bytes()])
}
