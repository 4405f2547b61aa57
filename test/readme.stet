// Runs README.md's `record` helper against the built server. Only its port is changed.
import exec
import io
import net
import settings
import ./client { connect, expect_reply, start_server }

const readme: [u8] = embed "../README.md"

// Returns a bash function as README.md shows it, on one line or several.
fn helper(name: Str) -> Text {
  text = readme.utf8_lossy()
  opening = "\n{name}() \{"
  rest = text.cut_text(opening).1 else panic("README.md doesn't define {name}")
  closing = if rest.starts_with("\n") { "\n}\n" } else { "}\n" }
  "{opening}{rest.cut_text(closing).0}{closing}"
}

fn expect_record(port: net.Port, flight: Str, lines: Str, warning: Str, code: Int) {
  ask = helper("ask").replace("/9000", "/{port}")
  io.save("record.sh", "{ask}{helper("record")}record \"$1\"\n")
  ran = exec.run(exec.any_program("bash", ["record.sh", flight]), timeout: 60s)
  output = ran.unchecked_output.utf8_lossy()
  errors = ran.error.utf8_lossy()
  if output != lines {
    panic("record {flight} printed the wrong {output.lines().size} lines")
  }

  if errors != warning { panic("record {flight} warned {errors}, and not {warning}") }
  if ran.code() != code {
    panic("record {flight} returned {ran.code()}, and not {code}")
  }
}

fn main() {
  port = settings.port("PORT") else panic("PORT isn't set")
  server = start_server(port)
  socket = connect(port)

  // These take several pages.
  var samples = "", lines = ""
  for time in 0..1_000 {
    samples.add(" {5_000 + time}")
    lines.add("{time} {5_000 + time}\n")
  }

  expect_reply(socket, "DATA e 0 0 1{samples}", "OK DATA e 0 stored")
  expect_reply(socket, "END e 1", "OK END e 1 stored")
  expect_record(port, "e", lines, "", 0)

  expect_reply(socket, "END e 0", "ERR END e 0 conflict")
  expect_record(port, "e", lines, "the flight is disputed, so its record may be wrong\n", 1)

  expect_record(port, "f", "", "the record stops short: ERR RECORD f 0 end no_such_flight\n", 1)
  if exec.stop(server, :term, 10s) is not :exited(0) { panic("the server didn't stop cleanly") }
}
