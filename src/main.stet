// BIRDS_KEY=SECRET [BIRDS_REVIEW_KEY=SECRET] birds --listen HOST:PORT --species FILE --data FOLDER
//
// A UDP server that estimates which birds are likely at a place, height and season.
import cli
import io
import keys { Keys }
import net
import semaphore { Semaphore }
import serving
import system
import tasks
import server/config
import server/saved_state
import ./arrivals { Arrivals, Unsaved }
import ./promises
import ./protocol
import ./requests { Setup }
import ./rulings { Rulings }
import ./species { Catalog }
import ./state { State, database }
import ./turns { Questions, Saves, max_questions, max_saves }

// Nothing is sent but what `respond` returns, and nothing else searches, lists, submits or rules.
claim before Udp.reply(_, _, bytes) inside handle_datagram {
  any requests.respond(_, _) returned reply { reply is some(sent) and sent == bytes }
}

claim never uses Udp.send
claim never uses State.outings except [requests.respond]
claim never uses State.next_to_review except [requests.respond]
claim never uses State.submit except [requests.respond]
claim never uses Rulings.rule except [requests.respond]

data Options is cli.Cli {
  listen: net.Address,  // where phones send their requests
  species: cli.File,    // a CSV file that gives each species' id and status
  data: cli.File,       // the folder that holds the checklists
}

data Datagram { sender: net.Peer, bytes: List<u8> }

fn next_datagram(socket: net.Socket) -> tasks.Next<Datagram> {
  var bytes = List<u8>()
  match Udp.receive(socket, edit bytes, protocol.max_request_size) {
    :ok(_, sender) => :ok(Datagram { sender, bytes })
    :refused | :timed_out => :not_yet
    :closed | :canceled | :malformed => :done
  }
}

fn handle_datagram(socket: net.Socket, setup: Setup, datagram: Datagram) {
  // A reply goes to whoever sent this datagram, and is the reply to all of it.
  claim before requests.respond(given, received) {
    identical(given, setup) and received == datagram.bytes
  }

  claim before Udp.reply(_, to, _) { identical(to, datagram.sender) }

  reply = requests.respond(setup, datagram.bytes) else return

  // If this is lost, the phone asks again, and every request is safe to repeat.
  _ = Udp.reply(socket, datagram.sender, reply)
}

// Gives each datagram a task of its own. Returns true if it was canceled, and false if the socket
// failed.
fn serve(socket: net.Socket, setup: Setup) -> Bool {
  tasks.workers<Datagram>(
    limits: tasks.request_limits,
    () => next_datagram(socket),
    datagram => handle_datagram(socket, setup, datagram),
  )
  tasks.is_canceled()
}

fn serve_until_stopped(address: net.Address, setup: Setup) {
  _serving = serving.begin()
  socket = net.listen_udp(address.host, address.port)
  Console.line("listening on {address}")
  with Questions = Semaphore.new(max_questions),
      Saves = Semaphore.new(max_saves),
      Arrivals = Unsaved.new() {
    was_told_to_stop =
      tasks.cancel_when(() => serve(socket, setup), () => { _ = Signal.wait_for_term() })
    if not was_told_to_stop { fail config.exit_error(1, "the socket failed") }
  }
}

fn read_guides_key() -> keys.Key {
  key = config.key("BIRDS_KEY")
  if not keys.has_min_size(key, 16) { fail config.invalid("BIRDS_KEY", "must be 16 bytes or more") }
  key
}

// Returns none if it isn't set. If a signing key is under 16 bytes, the runtime exits with code 2.
fn read_reviewers_key(guides_key: keys.Key) -> keys.Key? {
  key = try Keys.get_signing_key("BIRDS_REVIEW_KEY")

  // The program can't read a key, so it tells two apart by what they sign.
  sample = "a sample"
  :ok(signatures) = Keys.sign_by_each(key, sample)
    else fail config.invalid("BIRDS_REVIEW_KEY", "can't be used to sign")
  if signatures.any(signature => keys.verify(guides_key, sample, signature) is not none) {
    fail config.invalid("BIRDS_REVIEW_KEY", "must differ from BIRDS_KEY")
  }

  key
}

fn read_catalog(path: Path) -> Catalog {
  Catalog.parse(io.read_text(path)) catch e {
    fail config.invalid("--species", "can't be used: {e}")
  }
}

// The exit code is 2 for a bad setting, 3 if the data is in use, 4 if it's damaged, and 1 for any
// other failure.
fn main() {
  system.private_file_modes()  // so that this machine's other users can't read the checklists
  options = cli.read<Options>("birds")
  guides_key = read_guides_key()
  setup = Setup {
    guides_key,
    reviewers_key: read_reviewers_key(guides_key),
    catalog: read_catalog(options.species.path()),
    data: options.data.path(),
  }

  with saved_state.Store = database.open_in(setup.data) {
    database.upkeep().run(() => serve_until_stopped(options.listen, setup))
  }
}
