// Runs README.md's `record` helper against the built server. Only its port is changed.
import exec
import net
import settings
import tasks
import ./client { connect, expect_reply, receive, send, start_server }
import ./link { Exchange, Fate, with_link }

const readme: [u8] = embed "../README.md"

// Returns a bash function as README.md shows it, on one line or several.
fn helper(name: Str) -> Text {
  text = readme.utf8_lossy()
  opening = "\n{name}() \{"
  rest = text.cut_text(opening).1 else panic("README.md doesn't define {name}")
  closing = if rest.starts_with("\n") { "\n}\n" } else { "}\n" }
  "{opening}{rest.cut_text(closing).0}{closing}"
}

fn expect_record(port: net.Port, flight: Str, lines: Str, warning: Str, code: Int) {
  ask = helper("ask").replace("/9000", "/{port}")
  script = "{ask}{helper("record")}record {flight}"
  ran = exec.run(exec.any_program("bash", ["-c", script]), timeout: 120s) catch e {
    panic("bash didn't finish: {e}")
  }

  output = ran.unchecked_output.utf8_lossy()
  errors = ran.error.utf8_lossy()
  if output != lines {
    panic("record {flight} printed the wrong {output.lines().size} lines")
  }

  if errors != warning { panic("record {flight} warned {errors}, and not {warning}") }
  if ran.code() != code {
    panic("record {flight} returned {ran.code()}, and not {code}")
  }
}

fn fetch_pages(socket: net.Socket, flight: Str) -> List<Exchange> {
  var pages = List<Exchange>(), from: Text = "0"
  loop {
    request = "RECORD {flight} {from} end"
    send(socket, request)
    reply = receive(socket)
    pages.push(Exchange { request: "{request}\n", reply: "{reply}\n" })
    from = reply.cut_text("\nnext ").1 else return pages
  }
}

fn lines_of(pages: [Exchange]) -> Text {
  var text = ""
  for page in pages {
    lines = page.reply.lines()
    for line in lines[1..lines.size - 1] { text.add("{line}\n") }
  }

  text
}

const no_reply = "the record stops short: no reply\n"

// Each loss takes `ask`'s whole timeout, so these run side by side.
fn check_second_page_lost(pages: [Exchange], lines: Str) {
  _ = tasks.all(
    () => with_link(pages, [:delivered, :lost], port => expect_record(port, "e", lines, "", 0)),
    () => with_link(
      pages,
      [Fate.delivered] + List.filled(5, Fate.lost),
      port => expect_record(port, "e", lines_of(pages[..1]), no_reply, 1),
    ),
  )
}

fn main() {
  port = settings.port("PORT") else panic("PORT isn't set")
  server = start_server(port)
  socket = connect(port)

  // These take several pages.
  var samples = "", lines = ""
  for time in 0..1_000 {
    samples.add(" {5_000 + time}")
    lines.add("{time} {5_000 + time}\n")
  }

  expect_reply(socket, "DATA e 0 0 1{samples}", "OK DATA e 0 stored")
  expect_reply(socket, "END e 1", "OK END e 1 stored")
  expect_record(port, "e", lines, "", 0)
  check_second_page_lost(fetch_pages(socket, "e"), lines)

  expect_reply(socket, "END e 0", "ERR END e 0 conflict")
  expect_record(port, "e", lines, "the flight is disputed, so its record may be wrong\n", 1)

  expect_record(port, "f", "", "the record stops short: ERR RECORD f 0 end no_such_flight\n", 1)
  if exec.stop(server, :term, 10s) is not :exited(0) { panic("the server didn't stop cleanly") }
}
