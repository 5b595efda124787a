// What the scenes share. A scene runs the real main on a simulated network, disk and clock.
//
// Species 1 to 60 are listed, and 5 and 6 are sensitive. Unless a scene says otherwise, everything
// is at one spot, on March 15.
import time
import server/scenarios
import ../main
import ../phone { Draft }
import ../species { Species }
import ../visit { Visit }
import ./replies { saved }

// ## The server

const arguments = "--listen 127.0.0.1:8090 --species species.csv --data data"

pub const guides_setting: Text = "BIRDS_KEY={phone.guides_key}"
const reviewers_setting: Text = "BIRDS_REVIEW_KEY={phone.reviewers_key}"

pub fn with_server(
  species_file: Str = phone.species_file(),
  keys: [Str] = [guides_setting, reviewers_setting],
  scene: fn(),
) {
  scenarios.run(
    main.main,
    settings: arguments.words().list() + keys,
    files: [("species.csv", species_file)],
    scene,
  )
}

// The server exits with code 2, and its message has `naming`. `variables` are as in a shell.
pub fn expect_bad_setting(
  variables: Str = "BIRDS_KEY=0123456789abcdef",
  species_file: Str = phone.species_file(),
  naming: Str,
) {
  scenarios.run(main.main, autostart: false, files: [("species.csv", species_file)], () => {
    ended = scenarios.run_command("{variables} {arguments}")
    expect ended.exit_code == 2 and ended.stderr.contains(naming)
  })
}

// Outings 1 to 20 are saved, each with species 16, so there's just enough evidence.
pub fn with_twenty_outings(scene: fn()) {
  with_server(() => {
    save_all(phone.repeated(20, walk([16])))
    scene()
  })
}

pub fn restart_with(species_file: Str) {
  scenarios.main_host()
    .edit_disk((edit disk) => { disk.files["species.csv"] = copy species_file.bytes })
  scenarios.start([])
}

// Unlike the fault `:full`, this lets the store free its reserve for a change that removes rows.
pub fn set_free_disk(bytes: Size) {
  scenarios.main_host().edit_disk((edit disk) => { disk.free_bytes = bytes })
}

// The time on the server's clock.
pub fn now() -> Moment { Moment.from_ms(scenarios.checkpoint().at) }

// ## Checklists

pub fn in_march(day: Int) -> Visit {
  Visit {
    latitude: 9_500_000,
    longitude: -83_700_000,
    elevation: 1_500,
    date: time.Date.of(2026, 3, day) else panic("that's a day in March"),
  }
}

// A checklist that took an hour.
pub fn walk(
  take species: List<Species>,
  outing: u64 = 1,
  observer: u32 = 1,
  revision: u16 = 0,
  at: Visit = in_march(15),
  is_complete: Bool = true,
) -> Draft {
  Draft { outing, observer, revision, visit: at, is_complete, species }
}

// ## Requests

// Returns the datagram that comes back, which is empty if none does.
pub fn exchange(datagram: [u8], client: Str = "phone") -> List<u8> {
  scenarios.udp_connect_to(client, 8090)
  scenarios.write_bytes(client, datagram, 10s).bytes()
}

// Returns the reply from its status on, as all of those below do. It's empty if there's no reply.
pub fn send(body: [u8], client: Str = "phone", key: Str = phone.guides_key) -> List<u8> {
  reply = exchange(phone.datagram(7, body, key), client)
  if reply.is_empty() { return [] }
  expect reply.starts_with("BRA1\0\0\0\0\0\0\0\u{7}")
  copy reply[replies.header_size..]
}

pub fn submit(draft: Draft, client: Str = "phone") -> List<u8> {
  send(phone.submit_body(draft), client)
}

pub fn save_all(drafts: [Draft]) {
  for draft in drafts { expect submit(draft) == saved }
}

pub fn suggest(seen: [Species] = [], at: Visit = in_march(15), client: Str = "phone") -> List<u8> {
  send(phone.suggest_body(at, 30, seen), client)
}

pub fn judge(species: Species, at: Visit = in_march(15)) -> List<u8> {
  send(phone.judge_body(at, species))
}

pub fn check_list(birds: [Species], outing: u64, at: Visit) -> List<u8> {
  send(phone.check_body(at, outing, birds))
}

pub fn next_after(outing: u64, at: Visit) -> List<u8> {
  send(phone.next_body(at, outing), "reviewer", phone.reviewers_key)
}

// What a reviewer gets who has been through the outings of `with_twenty_outings`.
pub fn next_after_the_twenty() -> List<u8> { next_after(20, in_march(15)) }

pub const lifted: u8 = 0
pub const accepted: u8 = 1
pub const rejected: u8 = 2

pub fn rule(
  outing: u64,
  species: Species,
  ruling: u8,
  revision: u16 = 0,
  client: Str = "reviewer",
) -> List<u8> {
  send(phone.rule_body(outing, species, revision, ruling), client, phone.reviewers_key)
}
