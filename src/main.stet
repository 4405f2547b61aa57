// tether --listen HOST:PORT [--data DIR]
//
// A UDP server that logs a kite line's tension during test flights. README.md has the protocol.
must only panic explicitly

import cli
import net
import semaphore { Semaphore }
import serving
import system
import tasks
import server/config
import server/saved_state
import server/saved_state_disk
import ./state { database }
import ./talk { Queries }

// This is more than UDP can carry, so a request that's too long gets an error and not silence.
const max_datagram_size = 65_535

const reply_timeout = 10s

data Options is cli.Cli {
  listen: net.Address,  // where the sensor and the engineer send their datagrams
  data: cli.File?,      // the folder that holds the flights (data by default)
}

data Datagram { sender: net.Peer, bytes: List<u8> }

fn next_datagram(socket: net.Socket) -> tasks.Next<Datagram> {
  var bytes = List<u8>()
  match Udp.receive(socket, edit bytes, max_datagram_size) {
    :ok(_, sender) => :ok(Datagram { sender, bytes })
    :refused | :timed_out => :not_yet
    :closed | :canceled | :malformed => :done
  }
}

fn answer(socket: net.Socket, datagram: Datagram) {
  reply = talk.reply_to(datagram.bytes) else return

  // A shutdown waits for this. If the reply is lost, the client can safely send any request again.
  _ = tasks.uncanceled(reply_timeout, () => Udp.reply(socket, datagram.sender, reply))
}

// Gives each datagram a task of its own, so that one sync of the disk saves many packets. Returns
// true if it was canceled, and false if the socket failed.
fn answer_datagrams(socket: net.Socket) -> Bool {
  tasks.workers<Datagram>(
    limits: tasks.request_limits,
    () => next_datagram(socket),
    datagram => answer(socket, datagram),
  )
  tasks.is_canceled()
}

fn serve(address: net.Address) {
  _serving = serving.begin()
  socket = net.listen_udp(address.host, address.port)
  port = LocalPort.of_socket(socket) else panic("an open UDP socket has a port")
  Console.line("listening on {address.line_with_port(port)}")

  was_told_to_stop =
    tasks.cancel_when(() => answer_datagrams(socket), () => { _ = Signal.wait_for_term() })
  if not was_told_to_stop { fail config.exit_error(1, "the socket failed") }
}

// The exit code is 2 for a bad option, 3 if the data is in use, 4 if it's damaged, and 1 for any
// other failure.
fn main() {
  system.private_file_modes()  // so that this machine's other users can't read what it saves
  options = cli.read<Options>("tether")
  data: Path = options.data?.path() else "data"
  with saved_state.Store = saved_state_disk.open_in(database, data) {
    with Queries = Semaphore(talk.max_queries_at_once) {
      database.upkeep().run(() => serve(options.listen))
    }
  }
}
