// Backs the built server's data up and restores it, with README.md's commands just as it shows
// them.
import exec
import net
import settings
import ./client { connect, expect_reply, start_server }

const readme: [u8] = embed "../README.md"

// Returns the first block of commands after these words.
fn commands_after(words: Str) -> Text {
  text = readme.utf8_lossy()
  rest = text.cut_text(words).1 else panic("README.md doesn't say {words}")
  block = rest.cut_text("```bash\n").1 else panic("no commands follow {words}")
  block.cut_text("```").0
}

fn succeeds_in_bash(commands: Str) -> Bool {
  ran = exec.run(exec.any_program("bash", ["-c", commands]), timeout: 120s) catch e {
    panic("bash didn't finish: {e}")
  }

  ran.code() == 0
}

fn run(commands: Str) {
  if not succeeds_in_bash(commands) { panic("this failed: {commands}") }
}

fn back_up() -> Text { commands_after("To back up") }

fn restore() -> Text { commands_after("To restore") }

fn with_server(check: fn(net.Socket)) {
  port = settings.port("PORT") else panic("PORT isn't set")
  server = start_server(port)
  check(connect(port))
  if exec.stop(server, :term, 10s) is not :exited(0) { panic("the server didn't stop cleanly") }
}

fn dispute(socket: net.Socket) {
  expect_reply(socket, "DATA d 0 0 1 5", "OK DATA d 0 stored")
  expect_reply(socket, "END d 1", "OK END d 1 stored")
  expect_reply(socket, "DATA d 0 0 1 5000", "ERR DATA d 0 conflict")
}

fn check_dispute(socket: net.Socket) {
  expect_reply(socket, "LOAD d 800 700", "OK LOAD d 800 700 0 end unknown reason=conflict")
  expect_reply(
    socket,
    "STATUS d",
    "OK STATUS d disputed packets=1/1 readings=1 first_conflict=DATA:0 was=complete",
  )
}

fn main() {
  with_server(dispute)
  run(back_up())
  run("rm -r data")
  run(restore())
  with_server(check_dispute)
}
