// These tests call `reply_to` on a store of their own, for failures that a scenario can't cause.
import sim
import system { FakeDisk }
import server/saved_state_disk

with Fs, Disk, FileInfo, FileControl = FakeDisk.new(), Queries = Semaphore(max_queries_at_once)

fn send(request: Str) -> Text { (reply_to("{request}\n") else panic("no reply")).trim_end() }

// Returns a store with two flights of one packet each.
fn sound_store() -> saved_state_disk.OpenStore<State> {
  var opened = saved_state_disk.open_in(database, "data")
  with saved_state.Store = edit opened {
    for name in ["damaged", "sound"] {
      expect send("DATA {name} 0 0 1 5") == "OK DATA {name} 0 stored"
    }
  }

  opened
}

// The same, but the packets of the flight "damaged" can no longer be read.
fn damaged_store() -> saved_state_disk.OpenStore<State> {
  var opened = sound_store()
  opened.fail_reads("damaged")
  opened
}

test "a packet gets an error if the disk can't read its flight" {
  sim.allow_panics(1)  // The store stops a change that can't read a row, which counts as a panic.
  with saved_state.Store = damaged_store() {
    expect send("DATA damaged 1 1 1 5") == "ERR DATA damaged 1 down"
  }
}

table sample_arguments(verb: protocol.Verb) -> Str {
  :data                     => "1 1 1 5"
  :end                      => "2"
  :status                   => ""
  :peak or :record or :gaps => "0 9"
  :spells or :load          => "4 3 0 9"
}

// There are more tries than permits for queries, in case a failure keeps one.
test "whatever the request, a failed read is reported, and changes and blocks nothing" {
  verb = each(protocol.Verb.all)
  if verb is :data | :end { sim.allow_panics(1) }  // Only these make a change.
  with saved_state.Store = damaged_store() {
    status = "OK STATUS damaged open packets=1/? readings=1"
    for _ in 0..=max_queries_at_once {
      reply = send("{verb.word} damaged {sample_arguments(verb)}")
      expect reply == match verb {
        :data => "ERR DATA damaged 1 down"
        :end => "ERR END damaged 2 down"
        :status => status  // It reads no packets.
        :peak | :record | :gaps => "ERR {verb.word} damaged 0 9 down"
        :spells | :load => "ERR {verb.word} damaged 4 3 0 9 down"
      }
    }

    expect send("STATUS damaged") == status
    expect send("{verb.word} sound {sample_arguments(verb)}").starts_with("OK {verb.word} sound")
  }
}

test "a flight that can't be read is never left out of a list's verdict" {
  list = each("sound,damaged", "damaged,sound")
  with saved_state.Store = damaged_store() {
    expect send("LOAD {list} 9 9 0 0") == "ERR LOAD {list} 9 9 0 0 down"

    // These answers don't depend on its packets.
    expect send("LOAD {list},zz 9 9 0 0") == "ERR LOAD {list},zz 9 9 0 0 no_such_flight"
    expect send("END sound 0") == "ERR END sound 0 conflict"
    expect send("LOAD {list} 9 9 0 0") == "OK LOAD {list} 9 9 0 0 unknown reason=conflict"
  }
}

// Returns the reply to a request that was read just before a shutdown.
fn send_while_stopping(request: Str) -> Text {
  tasks.cancel_when(() => send(request), () => {})
}

test "a query that begins during a shutdown is told that the server is down, and not busy" {
  with saved_state.Store = sound_store() {
    expect send_while_stopping("PEAK sound") == "ERR PEAK sound 0 end down"
  }
}

test "neither a crowd nor a shutdown refuses the sensor, and a query is told which it was" {
  verb = each(protocol.Verb.all)
  is_crowded = each(false, true)
  is_stopping = each(false, true)

  // The test holds one permit itself.
  with saved_state.Store = sound_store(), Queries = Semaphore(if is_crowded { 1 } else { 2 }) {
    request = "{verb.word} sound {sample_arguments(verb)}"
    reply = tasks.all(
      () => semaphore.with_permit(Queries, forever, () => tasks.sleep(2s)),
      () => {
        _ = tasks.sleep(1s)
        if is_stopping { send_while_stopping(request) } else { send(request) }
      },
    ).1

    if verb is :data | :end {
      expect reply.ends_with(" stored")
    } else if is_stopping {
      expect reply.ends_with(" down")
    } else if is_crowded {
      expect reply.ends_with(" busy")
    } else {
      expect reply.starts_with("OK ")
    }
  }
}
