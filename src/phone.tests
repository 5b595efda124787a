// What the tests share: sample values, and a phone's side of PROTOCOL.md.
import leb128
import sha256
import time
import ./checklist { Checklist, ChecklistId, Report }
import ./evidence { Evidence }
import ./outings { Outings }
import ./species { Catalog, Species }
import ./state { State }
import ./visit { Visit }
import ./weights { Minutes, Weight, ideal_hour }

pub const guides_key = "the guides' key, which is for tests alone"
pub const reviewers_key = "the reviewers' key, which is for tests alone"

// Lists species 1 to 60, so 61 is unknown. Unless a test says otherwise, 5 and 6 are sensitive.
pub fn species_file(sensitive: [Species] = [5, 6], dropped: [Species] = []) -> Text {
  var file = "id,status\n"
  for id in 1..=60 {
    if dropped.has(id) { continue }
    file.add("{id},{if sensitive.has(id) { "sensitive" } else { "ordinary" }}\n")
  }

  file
}

pub fn catalog() -> Catalog { Catalog.parse(species_file()) }

pub const monteverde = Visit {
  latitude: 10_302_000,
  longitude: -84_796_000,
  elevation: 1_500,
  date: time.Date { year: 2020, month: 3, day: 15 },
}

// A checklist as it's written on a phone.
pub data Draft {
  outing: u64 = 1,
  observer: u32 = 1,
  revision: u16 = 0,
  visit: Visit = monteverde,
  minutes: Minutes = 60,
  is_complete: Bool = true,
  species: List<Species> = [],
}

pub fn Draft.id(self) -> ChecklistId { ChecklistId { outing: @outing, observer: @observer } }

pub fn Draft.checklist(self) -> Checklist {
  Checklist(@revision, @visit, @minutes, @is_complete, in_order(@species))
}

fn in_order(species: [Species]) -> List<Species> { Set.of(species).keys().sorted() }

fn begin_body(kind: u8, visit: Visit) -> List<u8> {
  var body: List<u8> = [kind]
  body.put_be32(u32.wrap(visit.latitude))
  body.put_be32(u32.wrap(visit.longitude))
  body.put_be16(u16.wrap(visit.elevation))
  body.put_be16(u16(visit.date.year))
  body.extend([u8(visit.date.month), u8(visit.date.day)])
  body
}

fn put_species_list(edit body: List<u8>, species: [Species]) {
  var previous = 0
  for each_species in in_order(species) {
    leb128.put(edit body, u64(each_species - previous))
    previous = each_species
  }
}

pub fn submit_body(draft: Draft) -> List<u8> {
  var body = begin_body(1, draft.visit)
  body.put_be64(draft.outing)
  body.put_be32(draft.observer)
  body.put_be16(draft.revision)
  body.put_be16(u16(draft.minutes))
  body.push(if draft.is_complete { 1 } else { 0 })
  put_species_list(edit body, draft.species)
  body
}

pub fn suggest_body(here: Visit, count: u8, seen: [Species]) -> List<u8> {
  var body = begin_body(2, here)
  body.push(count)
  put_species_list(edit body, seen)
  body
}

pub fn judge_body(here: Visit, species: Species) -> List<u8> {
  var body = begin_body(3, here)
  body.put_be16(u16(species))
  body
}

pub fn check_body(here: Visit, outing: u64, species: [Species]) -> List<u8> {
  var body = begin_body(4, here)
  body.put_be64(outing)
  put_species_list(edit body, species)
  body
}

pub fn next_body(here: Visit, outing: u64) -> List<u8> {
  concat([begin_body(5, here), outing.be_bytes()])
}

// `ruling` is 0 for none, 1 for accepted and 2 for rejected.
pub fn rule_body(outing: u64, species: Species, revision: u16, ruling: u8) -> List<u8> {
  concat([[6], outing.be_bytes(), u16(species).be_bytes(), revision.be_bytes(), [ruling]])
}

pub fn datagram(id: u64, body: [u8], key: Str = guides_key) -> List<u8> {
  signed = concat(["BRQ1", id.be_bytes(), body])
  concat([signed, sha256.hmac_bytes(key, signed)])
}

pub fn state_with(drafts: [Draft]) -> State {
  listed = catalog()
  var state = State.new()
  for draft in drafts { _ = state.submit(draft.id(), draft.checklist(), listed) }
  state
}

pub fn merge(reports: [Report]) -> Outings {
  var merged = Outings.new()
  for report in reports { merged.add(report) }
  merged
}

pub fn complete(take species: List<Species>, weight: Weight = ideal_hour) -> Report {
  Report { outing: 0, weight, is_complete: true, species }
}

// Takes each report as an outing of its own.
pub fn evidence_of(reports: [Report]) -> Evidence {
  Evidence.of(merge(List.filled_by(reports.size, i => Report { ..reports[i], outing: u64(i) })))
}

// Returns `count` copies of the draft, each as an outing of its own, numbered from its `outing`.
pub fn repeated(count: Size, draft: Draft) -> List<Draft> {
  List.filled_by(count, i => Draft { ..draft, outing: draft.outing + u64(i) })
}
