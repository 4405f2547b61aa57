// Backs the built server's data up and restores it, with README.md's commands just as it shows
// them.
import io
import net
import ./client { expect_reply, with_server }
import ./shell { readme_block, run_bash }

fn succeeds_in_bash(commands: Str) -> Bool { run_bash(commands).code() == 0 }

fn run(commands: Str) {
  if not succeeds_in_bash(commands) { panic("this failed: {commands}") }
}

fn back_up() -> Text { readme_block(`echo "backed up"`) }

fn restore() -> Text { readme_block(`echo "restored"`) }

fn dispute(socket: net.Socket) {
  expect_reply(socket, "DATA d 0 0 1 5", "OK DATA d 0 stored")
  expect_reply(socket, "END d 1", "OK END d 1 stored")
  expect_reply(socket, "DATA d 0 0 1 5000", "ERR DATA d 0 conflict")
}

fn check_dispute(socket: net.Socket) {
  expect_reply(socket, "LOAD d 800 700", "OK LOAD d 800 700 0 end unknown reason=conflict")
  expect_reply(
    socket,
    "STATUS d",
    "OK STATUS d disputed packets=1/1 readings=1 first_conflict=DATA:0 was=complete",
  )
}

fn check_later_flight(socket: net.Socket) {
  check_dispute(socket)
  expect_reply(socket, "STATUS later", "OK STATUS later complete packets=0/0 readings=0")
}

// A limit on the size of files stands in for a disk that fills up partway.
fn run_out_of_room(commands: Str) {
  if succeeds_in_bash("ulimit -c 0 -f 8\n{commands}") { panic("this hid a failure: {commands}") }
}

// Whatever goes wrong, neither the folder nor the last backup gives way to part of a copy.
fn check_unfinished_copies() {
  whole = io.read("backup.tar.gz")
  run_out_of_room(back_up())
  if io.read("backup.tar.gz") != whole { panic("an unfinished backup replaced a whole one") }
  run_out_of_room(restore())
  with_server(check_later_flight)

  var copies = List.filled_by(8, i => copy whole[..i * (whole.size - 1) / 7])
  copies.push(copy whole)
  copies[8][whole.size - 8] ^= 1  // That's in the checksum, so it never matches the contents.
  for bytes in copies {
    io.save("backup.tar.gz", bytes)
    if succeeds_in_bash(restore()) { panic("a bad backup of {bytes.size} bytes was restored") }
    with_server(check_later_flight)
  }

  io.save("backup.tar.gz", whole)
}

// The backup isn't mixed with the folder that it replaces, and that folder is kept.
fn check_restore_over_folder() {
  run(restore())
  with_server(socket => {
    check_dispute(socket)
    expect_reply(socket, "STATUS later", "ERR STATUS later no_such_flight")
  })

  run("rm -r data && mv data.~1~ data")
  with_server(check_later_flight)
}

fn check_second_backup() {
  first = io.read("backup.tar.gz")
  run(back_up())
  if io.read("backup.tar.gz.~1~") != first { panic("the earlier backup wasn't kept") }
  run(restore())
  with_server(check_later_flight)

  // As with the server's own files, this machine's other users can't read them.
  run("[[ $(stat -c %a backup.tar.gz) == 600 && $(stat -c %a data) == 700 ]]")
}

fn main() {
  with_server(dispute)
  run(back_up())
  run("rm -r data")
  run(restore())
  with_server(check_dispute)

  with_server(socket => expect_reply(socket, "END later 0", "OK END later 0 stored"))
  check_unfinished_copies()
  check_restore_over_folder()
  check_second_backup()
}
