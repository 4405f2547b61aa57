// Starts the built server and talks to it, for the scripts in this folder.
import exec
import net
import settings
import tasks

// Each script is given a free port of its own.
pub fn server_port() -> net.Port { settings.port("PORT") else panic("PORT isn't set") }

pub fn start_server(data: Str = "data") -> exec.Child {
  program = Env.get("PROGRAM") else panic("PROGRAM isn't set")
  command = exec.any_program(program, ["--listen", "127.0.0.1:{server_port()}", "--data", data])
  :started(server) = exec.start(command, exec.Start { output: :pipe, error: :inherit })
    else panic("the server didn't start")
  if Exec.stream(server, :output)?.next() is none { panic("the server didn't start") }
  server
}

pub fn stop_server(server: exec.Child) {
  if exec.stop(server, :term, 10s) is not :exited(0) { panic("the server didn't stop cleanly") }
}

// Runs the server for as long as the check takes, and expects it to stop cleanly.
pub fn with_server<E>(data: Str = "data", check: fn(net.Socket) fails E) {
  server = start_server(data)
  check(connect())
  stop_server(server)
}

pub fn connect() -> net.Socket {
  :ok(socket) = Udp.connect("127.0.0.1", server_port()) else panic("no socket")
  socket
}

pub fn send(socket: net.Socket, request: Str) {
  if Udp.write(socket, "{request}\n") is not :sent { panic("couldn't send") }
}

pub fn receive(socket: net.Socket) -> Text {
  var bytes = List<u8>()
  :ok(_, _) =
    tasks.limit_waits(60s, () => Udp.receive(socket, edit bytes, 1_400)) else panic("no reply")
  bytes.utf8_lossy().trim_end()
}

pub fn expect_reply(socket: net.Socket, request: Str, expected: Str) {
  send(socket, request)
  reply = receive(socket)
  if reply != expected { panic("expected {expected}, but got {reply}") }
}
