// Starts the built server and talks to it, for the scripts in this folder.
import exec
import net
import tasks

pub fn start_server(port: net.Port, data: Str = "data") -> exec.Child {
  program = Env.get("PROGRAM") else panic("PROGRAM isn't set")
  command = exec.any_program(program, ["--listen", "127.0.0.1:{port}", "--data", data])
  :started(server) = exec.start(command, exec.Start { output: :pipe, error: :inherit })
    else panic("the server didn't start")
  if Exec.stream(server, :output)?.next() is none { panic("the server didn't start") }
  server
}

pub fn connect(port: net.Port) -> net.Socket {
  :ok(socket) = Udp.connect("127.0.0.1", port) else panic("no socket")
  socket
}

pub fn send(socket: net.Socket, request: Str) {
  if Udp.write(socket, "{request}\n") is not :sent { panic("couldn't send") }
}

pub fn receive(socket: net.Socket) -> Text {
  var bytes = List<u8>()
  :ok(_, _) =
    tasks.limit_waits(60s, () => Udp.receive(socket, edit bytes, 1_400)) else panic("no reply")
  bytes.utf8_lossy().trim_end()
}

pub fn expect_reply(socket: net.Socket, request: Str, expected: Str) {
  send(socket, request)
  reply = receive(socket)
  if reply != expected { panic("expected {expected}, but got {reply}") }
}
