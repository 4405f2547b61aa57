// A bad link between a client and the server, for test/readme.stet.
import net
import tasks

// A request and the built server's reply to it, each with its newline.
pub data Exchange { request: Text, reply: Text }

// What becomes of one reply. It comes behind another if that one was late or repeated, and its port
// has been used again.
pub type Fate = delivered | lost | twice | behind(Text)

// Runs the client against a port that replays these exchanges. The replies meet these fates in
// turn, and any more are delivered. Returns the number of requests that the client sent.
pub fn with_link(exchanges: [Exchange], fates: [Fate], client: concurrent fn(net.Port)) -> Int {
  socket = net.listen_udp("127.0.0.1", 0)
  port = net.Port(LocalPort.of_socket(socket) else panic("an open UDP socket has a port"))
  tasks.cancel_when(() => replay(socket, exchanges, fates), () => client(port))
}

fn replay(socket: net.Socket, exchanges: [Exchange], fates: [Fate]) -> Int {
  var requests = 0
  loop {
    var bytes = List<u8>()
    :ok(_, peer) = Udp.receive(socket, edit bytes, 65_535) else return requests
    exchange = exchanges.first_where(known => known.request.bytes == bytes)
      else panic("nothing answers this datagram of {bytes.size} bytes")
    fate = fates.get(requests) else :delivered
    requests += 1
    if fate is :behind(stray) { _ = Udp.reply(socket, peer, stray) }
    if fate is :twice { _ = Udp.reply(socket, peer, exchange.reply) }
    if fate is not :lost { _ = Udp.reply(socket, peer, exchange.reply) }
  }
}
