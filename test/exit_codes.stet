// Checks the exit codes that README.md gives for a server that can't start.
import io
import ./client { expect_reply, server_port, with_server }
import ./shell { run_bash }

fn expect_exit(arguments: Str, expected: Int) {
  code = run_bash("\"$PROGRAM\" {arguments}").code()
  if code != expected {
    panic("with {arguments}, the server exited with {code}, not {expected}")
  }
}

fn check_second_server() {
  with_server(socket => {
    expect_reply(socket, "END kite 0", "OK END kite 0 stored")
    expect_exit("--data other", 2)
    expect_exit("--listen 127.0.0.1:{server_port() + 1} --data data", 3)
    expect_exit("--listen 127.0.0.1:{server_port()} --data other", 1)

    // The first one goes on answering.
    expect_reply(socket, "END kite 0", "OK END kite 0 duplicate")
  })
}

fn check_damaged_data() {
  with_server("damaged", socket => expect_reply(socket, "END kite 0", "OK END kite 0 stored"))
  var journal = io.read("damaged/state.1")
  journal[journal.find_bytes("kite") else panic("the flight isn't in the journal")] ^= 1
  io.save("damaged/state.1", journal)
  expect_exit("--listen 127.0.0.1:{server_port()} --data damaged", 4)
}

fn main() {
  check_second_server()
  check_damaged_data()
}
