// Runs a long flight through the built server, for what a simulation can't show: real sockets, a
// real kill, speed and overload. Tests of behavior, races and failures go in src/.
//
// It starts in an empty folder, with the program's path in PROGRAM and a free port in PORT.
import exec
import net
import ./client { connect, expect_reply, receive, send, start_server, stop_server }

// An hour at 1,000 readings a second, in packets of the largest size.
const packet_count = 3_600
const late_packet = 1_800

// Each packet's tension is its number, but the late one has the flight's peak.
fn send_packet(socket: net.Socket, number: Int, receipt: Str) {
  samples = " {if number == late_packet { 9000 } else { number }}.125".repeat(1_000)
  expect_reply(
    socket,
    "DATA kite {number} {number} 0.001{samples}",
    "OK DATA kite {number} {receipt}",
  )
}

fn send_flight_with_gap(socket: net.Socket) {
  expect_reply(socket, "END kite {packet_count}", "OK END kite {packet_count} stored")
  for step in 0..packet_count {
    number = step * 7 % packet_count  // This visits each number once, out of order.
    if number == late_packet { continue }
    send_packet(socket, number, "stored")
    if step % 100 == 0 { send_packet(socket, number, "duplicate") }
  }
}

fn check_late_packet(socket: net.Socket) {
  expect_reply(
    socket,
    "PEAK kite",
    "OK PEAK kite 0 end unknown lower_bound=3599.125 at=3599 reason=missing",
  )
  expect_reply(
    socket,
    "GAPS kite",
    "OK GAPS kite 0 end incomplete\ngap packets=1800..1800 after=1799.999 before=1801\ndone",
  )
  send_packet(socket, late_packet, "stored")
  expect_reply(socket, "PEAK kite", "OK PEAK kite 0 end exact peak=9000.125 at=1800")
  expect_reply(socket, "STATUS kite", "OK STATUS kite complete packets=3600/3600 readings=3600000")
}

fn check_overloads(socket: net.Socket) {
  expect_reply(
    socket,
    "SPELLS kite 3000 2000",
    """
      OK SPELLS kite 3000 2000 0 end complete
      spell first=1800 last=1800.999 exact peak=9000.125 at=1800
      spell first=2000 last=3599.999 exact peak=3599.125 at=3599
      done
      """,
  )
  expect_reply(
    socket,
    "LOAD kite 3000 2000",
    "OK LOAD kite 3000 2000 0 end exceeded spells=2 seconds=1600.998",
  )
}

fn check_longest_list(socket: net.Socket) {
  var list: Text = "kite"
  for number in 0..299 {
    name = number.zero_pad(3)
    expect_reply(socket, "DATA {name} 0 0 1 3500 3500", "OK DATA {name} 0 stored")
    expect_reply(socket, "END {name} 1", "OK END {name} 1 stored")
    list.add(",{name}")
  }

  if list.size != 1_200 { panic("the list has {list.size} bytes") }
  expect_reply(
    socket,
    "LOAD {list} 3000 2000",
    "OK LOAD {list} 3000 2000 0 end exceeded spells=301 seconds=1899.998",
  )
  expect_reply(socket, "LOAD {list}0 3000 2000", "ERR LOAD invalid list")
}

fn check_last_minute(socket: net.Socket) {
  var from: Text = "3540", readings = 0
  loop {
    send(socket, "RECORD kite {from} end")
    page = receive(socket)
    lines = page.lines()
    readings += lines.size - 2
    from = lines[lines.size - 1].strip_prefix("next ") else break
  }

  if readings != 60_000 { panic("the last minute has {readings} readings") }
}

fn check_flood_of_queries(sensor: net.Socket, engineer: net.Socket) {
  for _ in 0..100 { send(engineer, "PEAK kite") }
  expect_reply(sensor, "DATA next 0 0 1 5", "OK DATA next 0 stored")

  var answered = 0, refused = 0
  for _ in 0..100 {
    match receive(engineer) {
      "OK PEAK kite 0 end exact peak=9000.125 at=1800" => answered += 1
      "ERR PEAK kite 0 end busy" => refused += 1
      else => panic("a query got the wrong reply")
    }
  }

  if answered < 32 or refused == 0 { panic("{answered} were answered and {refused} refused") }
}

// Work takes no time in a simulation, so only here can a shutdown catch a query partway.
fn check_shutdown(server: exec.Child, sensor: net.Socket, engineer: net.Socket) {
  for _ in 0..30 { send(engineer, "PEAK kite") }

  // The server reads datagrams in order, so by this reply it has read the queries too.
  expect_reply(sensor, "END next 1", "OK END next 1 stored")
  stop_server(server)

  for _ in 0..30 {
    match receive(engineer) {
      "OK PEAK kite 0 end exact peak=9000.125 at=1800" | "ERR PEAK kite 0 end down" => {}
      else => panic("a query got the wrong reply at a shutdown")
    }
  }
}

fn main() {
  socket = connect()

  killed = start_server()
  send_flight_with_gap(socket)
  _ = exec.stop(killed, :kill, 10s)

  server = start_server()
  check_late_packet(socket)
  check_overloads(socket)
  check_longest_list(socket)
  check_last_minute(socket)
  check_flood_of_queries(socket, connect())
  check_shutdown(server, socket, connect())
}
