// These tests run the real main on a simulated network, disk and clock.
import server/scenarios {
  checkpoint, power_loss, send_sigterm, set_disk_fault, start, udp_connect_to, wait, write_bytes,
}

with scenarios

fn with_server(scenario: fn()) {
  scenarios.run(main, settings: ["--listen", "127.0.0.1:8090"], scenario)
}

// Sends one datagram, and returns the reply, which is empty if there wasn't one.
fn send(request: Str, client: Str = "client") -> Text {
  udp_connect_to(client, 8090)
  write_bytes(client, "{request}\n", 15s).bytes().utf8_lossy().trim_end()
}

test "a packet is stored once, and a different one can't take its number" {
  with_server(() => {
    expect send("DATA kite 0 0 0.5 10 20") == "OK DATA kite 0 stored"
    expect send("DATA kite 0 0.0 0.50 10.0 20\r") == "OK DATA kite 0 duplicate"
    expect send("DATA kite 0 0 0.5 10 21") == "ERR DATA kite 0 conflict"
    expect send("DATA other 0 0 0.5 10 21") == "OK DATA other 0 stored"
  })
}

test "a bad request gets an error, and anything else gets no reply" {
  with_server(() => {
    expect send("DATA kite 0 0 0 10") == "ERR DATA invalid spacing"
    expect send("ERR DATA invalid spacing") == ""
    expect send("OK DATA kite 0 stored") == ""
    expect send(" ") == ""
  })
}

test "nothing is saved from a datagram with two lines" {
  with_server(() => {
    expect send("DATA b 0 0 1 5\n6 7") == "ERR DATA invalid newline"
    expect send("STATUS b") == "ERR STATUS b no_such_flight"
  })
}

test "a confirmed packet survives a power failure" {
  with_server(() => {
    expect send("DATA kite 0 0 1 10") == "OK DATA kite 0 stored"
    power_loss()
    start([])
    expect send("DATA kite 0 0 1 10") == "OK DATA kite 0 duplicate"
  })
}

test "a packet that can't be saved isn't confirmed" {
  with_server(() => {
    set_disk_fault(:full)
    expect send("DATA kite 0 0 1 10") == "ERR DATA kite 0 down"
    set_disk_fault(:ok)
    expect send("DATA kite 0 0 1 10") == "OK DATA kite 0 stored"
  })
}

test "a shutdown saves the packets that the server has read" {
  with_server(() => {
    set_disk_fault(:slow(1s))
    since = checkpoint()
    _ = tasks.all(
      () => send("DATA kite 0 0 1 10", "first"),
      () => {
        wait(100ms)
        send("DATA kite 1 1 1 10", "second")
      },
      () => {
        wait(200ms)
        send_sigterm()
      },
    )
    expect since.exit_codes() == [0]

    set_disk_fault(:ok)
    start([])
    expect send("DATA kite 0 0 1 10") == "OK DATA kite 0 duplicate"
    expect send("DATA kite 1 1 1 10") == "OK DATA kite 1 duplicate"
  })
}

test "a duplicate isn't counted, and a packet that runs backward puts the flight in dispute" {
  with_server(() => {
    expect send("STATUS kite") == "ERR STATUS kite no_such_flight"
    expect send("DATA kite 2 10 1 5 6") == "OK DATA kite 2 stored"
    expect send("DATA kite 0 0 1 5 6 7") == "OK DATA kite 0 stored"
    expect send("DATA kite 2 10 1 5 6") == "OK DATA kite 2 duplicate"
    expect send("STATUS kite") == "OK STATUS kite open packets=2/? readings=5"

    expect send("DATA kite 1 {each("2", "9")} 1 5 6") == "ERR DATA kite 1 conflict"
    expect send("DATA kite 1 3 1 5 6") == "OK DATA kite 1 stored"
    expect send("STATUS kite") == "OK STATUS kite disputed packets=3/? readings=7"
  })
}

test "a flight is complete once its end and all of its packets have arrived, in any order" {
  with_server(() => {
    expect send("END kite 2") == "OK END kite 2 stored"
    expect send("DATA kite 1 5 1 7") == "OK DATA kite 1 stored"
    expect send("STATUS kite") == "OK STATUS kite incomplete packets=1/2 readings=1"
    expect send("DATA kite 0 0 1 7") == "OK DATA kite 0 stored"
    expect send("END kite 2") == "OK END kite 2 duplicate"
    expect send("STATUS kite") == "OK STATUS kite complete packets=2/2 readings=2"
  })
}

test "an end has to agree with the packets, and with an earlier end" {
  with_server(() => {
    for name in ["a", "b", "c"] { _ = send("DATA {name} 1 5 1 7") }
    for name in ["b", "c"] { _ = send("END {name} 2") }

    expect send("END a 1") == "ERR END a 1 conflict"
    expect send("END b 3") == "ERR END b 3 conflict"
    expect send("DATA c 2 9 1 7") == "ERR DATA c 2 conflict"
    expect send("STATUS a") == "OK STATUS a disputed packets=1/? readings=1"
    expect send("STATUS b") == "OK STATUS b disputed packets=1/2 readings=1"
    expect send("STATUS c") == "OK STATUS c disputed packets=1/2 readings=1"
  })
}

test "a peak is only a lower bound until a late packet fills the gap" {
  with_server(() => {
    _ = send("DATA kite 0 0 1 100 120 110")
    _ = send("DATA kite 2 3 0.5 640 300")
    expect send("PEAK kite 1 3") == "OK PEAK kite 1 3 unknown lower_bound=640 at=3 reason=missing"

    _ = send("DATA kite 1 2.1 0.01 500 812.5 700")
    expect send("PEAK kite 1 3") == "OK PEAK kite 1 3 exact peak=812.5 at=2.11"
  })
}

test "a page of the record fits in 1,400 bytes, even with the longest name and numbers" {
  with_server(() => {
    name = "k".repeat(64)
    first = "3999999990.000000001"
    _ = send("END {name} 2")
    _ = send("DATA {name} 0 {first} 0.00000001{" -999999999.999".repeat(1000)}")
    reply = send("RECORD {name} {first} 3999999999.999999999")
    expect reply.lines()[1] == "{first} -999999999.999"
    expect reply.ends_with("\nnext 3999999990.000000331") and reply.size < 1400
  })
}

// With `only: []` there are no faults, and just the order of the server's tasks changes.
test "when copies of packets arrive at once, each is stored once, and no early peak is exact" {
  with_server(() => {
    _ = send("END kite 2")
    requests = ["DATA kite 0 0 1 5", "DATA kite 1 1 1 9", "DATA kite 1 1 1 9", "PEAK kite"]
    replies = simulate(only: [], () => tasks.map_index(4, i => send(requests[i], "client-{i}")))

    expect replies[..3].sorted()
      == ["OK DATA kite 0 stored", "OK DATA kite 1 duplicate", "OK DATA kite 1 stored"]
    expect replies[3].starts_with("OK PEAK kite 0 end unknown ")
      or replies[3] == "OK PEAK kite 0 end exact peak=9 at=1"
    expect send("STATUS kite") == "OK STATUS kite complete packets=2/2 readings=2"
  })
}

test "when two packets that overlap arrive at once, only one is stored" {
  with_server(() => {
    _ = simulate(
      only: [],
      () => tasks.map_index(2, i => send("DATA kite {i} 5 1 7 8", "client-{i}")),
    )
    expect send("STATUS kite") == "OK STATUS kite disputed packets=1/? readings=2"
  })
}

// This runs many times, each with a different fault inside `simulate`: a crash, a power loss, a
// full disk or a failed sync, at each write and sync in turn. The packet is sent twice at once,
// since "duplicate" is a confirmation too.
test "whatever fails, a packet is saved whole or leaves a gap, and a confirmed one is kept" {
  with_server(() => {
    for request in ["DATA kite 0 0 1 5", "END kite 2"] { expect send(request).starts_with("OK") }
    late = "DATA kite 1 1 1 9 8"
    replies = simulate(() => tasks.map_index(2, i => send(late, "sensor-{i}")))
    power_loss()
    start([])

    settled = "OK PEAK kite 0 end exact peak=9 at=1"
    peak = send("PEAK kite")
    if peak != settled {
      expect peak == "OK PEAK kite 0 end unknown lower_bound=5 at=0 reason=missing"
      expect not replies.any(reply => reply.starts_with("OK"))
      expect send(late) == "OK DATA kite 1 stored"
    }

    expect send("PEAK kite") == settled
    expect send("STATUS kite") == "OK STATUS kite complete packets=2/2 readings=3"
  })
}
