// Runs the built server on data that earlier versions saved. Each folder in old_data/ is named for
// the commit whose build wrote it. Its files called `room` only reserved space, and are left out.
import io
import net
import system
import ./client { expect_reply, with_server }

const old_files = embed "old_data/"

fn with_data_from(commit: Str, check: fn(net.Socket)) {
  io.make_folders("./{commit}/store")
  for (name, bytes) in old_files {
    if name.starts_with(commit) { io.save(system.any_path(name), bytes) }
  }

  with_server(commit, check)
}

// It was sent `DATA k 0 4000000000 1 5`, `END k 2`, `DATA whole 0 4000000000 1 7`, `END whole 1`.
fn check_first_version(socket: net.Socket) {
  expect_reply(socket, "STATUS k", "OK STATUS k incomplete packets=1/2 readings=1")
  unknown = "unknown lower_bound=5 at=4000000000 reason=missing"
  expect_reply(socket, "PEAK k", "OK PEAK k 0 end {unknown}")
  expect_reply(socket, "PEAK k 4000000000 end", "OK PEAK k 4000000000 end {unknown}")
  expect_reply(
    socket,
    "GAPS k",
    "OK GAPS k 0 end incomplete\ngap packets=1..1 after=4000000000 before=end\ndone",
  )

  expect_reply(socket, "PEAK whole", "OK PEAK whole 0 end exact peak=7 at=4000000000")

  expect_reply(socket, "LOAD k 7 7", "OK LOAD k 7 7 0 end unknown reason=missing")
  expect_reply(socket, "LOAD whole 7 7", "OK LOAD whole 7 7 0 end within")
  expect_reply(socket, "LOAD whole,k 7 7", "OK LOAD whole,k 7 7 0 end unknown reason=missing")
  expect_reply(
    socket,
    "SPELLS k 4 4",
    """
      OK SPELLS k 4 4 0 end incomplete
      spell first=4000000000 last=4000000000 {unknown}
      gap packets=1..1 after=4000000000 before=end
      done
      """,
  )

  // An old flight that's only disputed now does name its conflict.
  expect_reply(socket, "END whole 0", "ERR END whole 0 conflict")
  expect_reply(
    socket,
    "STATUS whole",
    "OK STATUS whole disputed packets=1/1 readings=1 first_conflict=END:0 was=complete",
  )
}

// It was sent `DATA a 0 0 1 100 120`, `DATA a 1 2 1 900 300`, `END a 2`, `DATA a 0 0 1 3 4`.
fn check_old_dispute(socket: net.Socket) {
  expect_reply(socket, "PEAK a", "OK PEAK a 0 end unknown lower_bound=900 at=2 reason=conflict")
  expect_reply(socket, "LOAD a 1000 900", "OK LOAD a 1000 900 0 end unknown reason=conflict")
  expect_reply(
    socket,
    "SPELLS a 500 100",
    """
      OK SPELLS a 500 100 0 end disputed
      spell first=1 last=3 unknown lower_bound=900 at=2 reason=conflict
      done
      """,
  )

  status = "OK STATUS a disputed packets=2/2 readings=4 first_conflict=unknown was=unknown"
  expect_reply(socket, "STATUS a", status)
  expect_reply(socket, "END a 9", "ERR END a 9 conflict")
  expect_reply(socket, "STATUS a", status)
}

fn main() {
  with_data_from("6d2a5a6", check_first_version)
  with_data_from("2038daf", check_old_dispute)
}
