// Runs the real main on a simulated network, disk and clock. A file that uses these helpers needs
// `with scenarios`.
import server/scenarios { udp_connect_to, write_bytes }
import ../main

pub fn with_server(scenario: fn()) {
  scenarios.run(main.main, settings: ["--listen", "127.0.0.1:8090"], scenario)
}

// Sends one datagram, and returns the reply, which is empty if there wasn't one.
pub fn send(request: [u8], client: Str = "client") -> Text {
  udp_connect_to(client, 8090)
  write_bytes(client, concat([request, "\n"]), 15s).bytes().utf8_lossy().trim_end()
}

// Sends the sensor's messages in turn, and expects each to be stored.
pub fn send_all(messages: [Str]) {
  for message in messages { expect send(message).ends_with(" stored") }
}
