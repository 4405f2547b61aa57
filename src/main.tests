// How the whole server stands up to bad datagrams, failures, shutdowns and races.
import sim
import server/scenarios { checkpoint, power_loss, send_sigterm, set_disk_fault, start, wait }
import ./helpers/server { send, send_all, with_server }

with scenarios

// ## Bad datagrams

test "a bad request gets an error, and anything else gets no reply" {
  with_server(() => {
    expect send("DATA kite 0 0 0 10") == "ERR DATA invalid spacing"

    // 65,506 bytes
    expect send("DATA kite 0 0 1{" 5".repeat(32_745)}") == "ERR DATA invalid samples"
    expect send("ERR DATA invalid spacing") == ""
    expect send("OK DATA kite 0 stored") == ""
    expect send(" ") == ""
  })
}

test "nothing is saved from a datagram with two lines" {
  with_server(() => {
    expect send("DATA b 0 0 1 5\n6 7") == "ERR DATA invalid newline"
    expect send("STATUS b") == "ERR STATUS b no_such_flight"
  })
}

test "a request's case and its bytes matter, but its spacing doesn't" {
  with_server(() => {
    send_all(["DATA slack 0 0 1 -3 -0.5 -1.5 -2 0", "END slack 1"])
    expect send("STATUS Slack") == "ERR STATUS Slack no_such_flight"
    expect send("status slack") == ""
    expect send(concat(["STATUS sl", [0xFF], "ck"])) == "ERR STATUS invalid arguments"
    for request in ["STATUS slack", "STATUS\tslack", "  STATUS   slack  "] {
      expect send(request) == "OK STATUS slack complete packets=1/1 readings=5"
    }
  })
}

test "a wrong name comes before a wrong count of words, except in SPELLS and LOAD" {
  with_server(() => {
    for request in ["PEAK a/b 1", "STATUS a/b 1", "END a/b", "DATA a/b 0"] {
      expect send(request) == "ERR {request.cut(' ').0} invalid flight"
    }

    for verb in ["SPELLS", "LOAD"] {
      expect send("{verb} a/b 1") == "ERR {verb} invalid arguments"
    }
  })
}

// ## Failures and shutdowns

test "a confirmed packet survives a power failure" {
  with_server(() => {
    expect send("DATA kite 0 0 1 10") == "OK DATA kite 0 stored"
    power_loss()
    start([])
    expect send("DATA kite 0 0 1 10") == "OK DATA kite 0 duplicate"
  })
}

test "a confirmed end survives a power failure, and so does a dispute" {
  with_server(() => {
    expect send("DATA kite 0 0 1 10") == "OK DATA kite 0 stored"
    expect send("END kite 1") == "OK END kite 1 stored"
    power_loss()
    start([])
    expect send("PEAK kite") == "OK PEAK kite 0 end exact peak=10 at=0"

    expect send("DATA kite 0 0 1 99") == "ERR DATA kite 0 conflict"
    power_loss()
    start([])
    expect send("PEAK kite") == "OK PEAK kite 0 end unknown lower_bound=10 at=0 reason=conflict"
  })
}

test "a packet that can't be saved isn't confirmed" {
  with_server(() => {
    set_disk_fault(:full)
    expect send("DATA kite 0 0 1 10") == "ERR DATA kite 0 down"
    set_disk_fault(:ok)
    expect send("DATA kite 0 0 1 10") == "OK DATA kite 0 stored"
  })
}

test "a shutdown saves and confirms the packets that the server has read" {
  with_server(() => {
    set_disk_fault(:slow(1s))
    since = checkpoint()
    (first, second, _) = tasks.all(
      () => send("DATA kite 0 0 1 10", "first"),
      () => {
        wait(100ms)
        send("DATA kite 1 1 1 10", "second")
      },
      () => {
        wait(200ms)
        send_sigterm()
      },
    )
    expect since.exit_codes() == [0]
    expect [first, second] == ["OK DATA kite 0 stored", "OK DATA kite 1 stored"]

    set_disk_fault(:ok)
    start([])
    expect send("DATA kite 0 0 1 10") == "OK DATA kite 0 duplicate"
    expect send("DATA kite 1 1 1 10") == "OK DATA kite 1 duplicate"
  })
}

// A save can outlast the 5 s that a canceled task's cleanups get.
test "whenever a shutdown comes, a request that's under way gets its usual reply" {
  (request, expected) = each(
    ("DATA kite 1 1 1 10", "OK DATA kite 1 stored"),
    ("DATA kite 0 0 1 10", "OK DATA kite 0 duplicate"),
    ("DATA kite 0 0 1 99", "ERR DATA kite 0 conflict"),
    ("END kite 1", "OK END kite 1 stored"),
  )
  sync_time = each(1s, 8s)
  delay = each(10ms, 900ms, 7s)

  with_server(() => {
    send_all(["DATA kite 0 0 1 10"])
    set_disk_fault(:slow(sync_time))
    (reply, _) = tasks.all(
      () => send(request),
      () => {
        wait(delay)
        send_sigterm()
      },
    )

    expect reply == expected
  })
}

// ## Messages that arrive at once

// With `only: []` there are no faults, and just the order of the server's tasks changes.
test "when copies of packets arrive at once, each is stored once, and no early peak is exact" {
  with_server(() => {
    send_all(["END kite 2"])
    requests = ["DATA kite 0 0 1 5", "DATA kite 1 1 1 9", "DATA kite 1 1 1 9", "PEAK kite"]
    replies = simulate(only: [], () => tasks.map_index(4, i => send(requests[i], "client-{i}")))

    expect replies[..3].sorted()
      == ["OK DATA kite 0 stored", "OK DATA kite 1 duplicate", "OK DATA kite 1 stored"]
    expect replies[3].starts_with("OK PEAK kite 0 end unknown ")
      or replies[3] == "OK PEAK kite 0 end exact peak=9 at=1"
    expect send("STATUS kite") == "OK STATUS kite complete packets=2/2 readings=2"
  })
}

test "when two packets that overlap arrive at once, only one is stored" {
  with_server(() => {
    replies =
      simulate(only: [], () => tasks.map_index(2, i => send("DATA kite {i} 5 1 7 8", "client-{i}")))
    refused = replies.find_where(reply => reply.ends_with(" conflict")) else panic("no conflict")
    expect send("STATUS kite")
      == "OK STATUS kite disputed packets=1/? readings=2 first_conflict=DATA:{refused} was=open"
  })
}

// As below, `simulate` tries a fault at each write and sync.
test "whatever fails as two conflicts arrive at once, a dispute is saved with one of them" {
  with_server(() => {
    send_all(["DATA kite 0 0 1 5", "END kite 1"])
    requests = ["DATA kite 0 0 1 9", "END kite 2"]
    replies = simulate(() => tasks.map_index(2, i => send(requests[i], "sensor-{i}")))
    power_loss()
    start([])

    expect send("END kite 3") == "ERR END kite 3 conflict"
    var causes: List<Text> = ["DATA:0", "END:2"]
    if not replies.any(reply => reply.ends_with(" conflict")) { causes.push("END:3") }
    status = send("STATUS kite")
    expect causes.any(
      cause => status
        == "OK STATUS kite disputed packets=1/1 readings=1 first_conflict={cause} was=complete"
    )
  })
}

// This runs many times, each with a different fault inside `simulate`: a crash, a power loss, a
// full disk or a failed sync, at each write and sync in turn. The packet is sent twice at once,
// since "duplicate" is a confirmation too.
test "whatever fails, a packet is saved whole or leaves a gap, and a confirmed one is kept" {
  with_server(() => {
    send_all(["DATA kite 0 0 1 5", "END kite 2"])
    late = "DATA kite 1 1 1 9 8"
    replies = simulate(() => tasks.map_index(2, i => send(late, "sensor-{i}")))
    power_loss()
    start([])

    settled = "OK PEAK kite 0 end exact peak=9 at=1"
    peak = send("PEAK kite")
    if peak != settled {
      expect peak == "OK PEAK kite 0 end unknown lower_bound=5 at=0 reason=missing"
      expect not replies.any(reply => reply.starts_with("OK"))
      expect send(late) == "OK DATA kite 1 stored"
    }

    expect send("PEAK kite") == settled
    expect send("STATUS kite") == "OK STATUS kite complete packets=2/2 readings=3"
  })
}
