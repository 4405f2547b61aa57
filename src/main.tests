// These tests run the real main on a simulated network, disk and clock.
import sim
import server/scenarios { checkpoint, kill, power_loss, send_sigterm, set_disk_fault, start, wait }
import ./helpers/server { send, send_all, with_server }

with scenarios

test "a packet is stored once, and a different one can't take its number" {
  with_server(() => {
    expect send("DATA kite 0 0 0.5 10 20") == "OK DATA kite 0 stored"
    expect send("DATA kite 0 0.0 0.50 10.0 20\r") == "OK DATA kite 0 duplicate"
    expect send("DATA kite 0 0 0.5 10 21") == "ERR DATA kite 0 conflict"
    expect send("DATA other 0 0 0.5 10 21") == "OK DATA other 0 stored"
  })
}

test "a bad request gets an error, and anything else gets no reply" {
  with_server(() => {
    expect send("DATA kite 0 0 0 10") == "ERR DATA invalid spacing"

    // 65,506 bytes
    expect send("DATA kite 0 0 1{" 5".repeat(32_745)}") == "ERR DATA invalid samples"
    expect send("ERR DATA invalid spacing") == ""
    expect send("OK DATA kite 0 stored") == ""
    expect send(" ") == ""
  })
}

test "nothing is saved from a datagram with two lines" {
  with_server(() => {
    expect send("DATA b 0 0 1 5\n6 7") == "ERR DATA invalid newline"
    expect send("STATUS b") == "ERR STATUS b no_such_flight"
  })
}

test "a confirmed packet survives a power failure" {
  with_server(() => {
    expect send("DATA kite 0 0 1 10") == "OK DATA kite 0 stored"
    power_loss()
    start([])
    expect send("DATA kite 0 0 1 10") == "OK DATA kite 0 duplicate"
  })
}

test "a confirmed end survives a power failure, and so does a dispute" {
  with_server(() => {
    expect send("DATA kite 0 0 1 10") == "OK DATA kite 0 stored"
    expect send("END kite 1") == "OK END kite 1 stored"
    power_loss()
    start([])
    expect send("PEAK kite") == "OK PEAK kite 0 end exact peak=10 at=0"

    expect send("DATA kite 0 0 1 99") == "ERR DATA kite 0 conflict"
    power_loss()
    start([])
    expect send("PEAK kite") == "OK PEAK kite 0 end unknown lower_bound=10 at=0 reason=conflict"
  })
}

test "a packet that can't be saved isn't confirmed" {
  with_server(() => {
    set_disk_fault(:full)
    expect send("DATA kite 0 0 1 10") == "ERR DATA kite 0 down"
    set_disk_fault(:ok)
    expect send("DATA kite 0 0 1 10") == "OK DATA kite 0 stored"
  })
}

test "a shutdown saves and confirms the packets that the server has read" {
  with_server(() => {
    set_disk_fault(:slow(1s))
    since = checkpoint()
    (first, second, _) = tasks.all(
      () => send("DATA kite 0 0 1 10", "first"),
      () => {
        wait(100ms)
        send("DATA kite 1 1 1 10", "second")
      },
      () => {
        wait(200ms)
        send_sigterm()
      },
    )
    expect since.exit_codes() == [0]
    expect [first, second] == ["OK DATA kite 0 stored", "OK DATA kite 1 stored"]

    set_disk_fault(:ok)
    start([])
    expect send("DATA kite 0 0 1 10") == "OK DATA kite 0 duplicate"
    expect send("DATA kite 1 1 1 10") == "OK DATA kite 1 duplicate"
  })
}

// A save can outlast the 5 s that a canceled task's cleanups get.
test "whenever a shutdown comes, a request that's under way gets its usual reply" {
  (request, expected) = each(
    ("DATA kite 1 1 1 10", "OK DATA kite 1 stored"),
    ("DATA kite 0 0 1 10", "OK DATA kite 0 duplicate"),
    ("DATA kite 0 0 1 99", "ERR DATA kite 0 conflict"),
    ("END kite 1", "OK END kite 1 stored"),
  )
  sync_time = each(1s, 8s)
  delay = each(10ms, 900ms, 7s)

  with_server(() => {
    send_all(["DATA kite 0 0 1 10"])
    set_disk_fault(:slow(sync_time))
    (reply, _) = tasks.all(
      () => send(request),
      () => {
        wait(delay)
        send_sigterm()
      },
    )

    expect reply == expected
  })
}

test "a duplicate isn't counted, and a packet that runs backward puts the flight in dispute" {
  with_server(() => {
    expect send("STATUS kite") == "ERR STATUS kite no_such_flight"
    expect send("DATA kite 2 10 1 5 6") == "OK DATA kite 2 stored"
    expect send("DATA kite 0 0 1 5 6 7") == "OK DATA kite 0 stored"
    expect send("DATA kite 2 10 1 5 6") == "OK DATA kite 2 duplicate"
    expect send("STATUS kite") == "OK STATUS kite open packets=2/? readings=5"

    expect send("DATA kite 1 {each("2", "9")} 1 5 6") == "ERR DATA kite 1 conflict"
    expect send("DATA kite 1 3 1 5 6") == "OK DATA kite 1 stored"
    expect send("STATUS kite")
      == "OK STATUS kite disputed packets=3/? readings=7 first_conflict=DATA:1 was=open"
  })
}

test "a flight is complete once its end and all of its packets have arrived, in any order" {
  with_server(() => {
    expect send("END kite 2") == "OK END kite 2 stored"
    expect send("DATA kite 1 5 1 7") == "OK DATA kite 1 stored"
    expect send("STATUS kite") == "OK STATUS kite incomplete packets=1/2 readings=1"
    expect send("DATA kite 0 0 1 7") == "OK DATA kite 0 stored"
    expect send("END kite 2") == "OK END kite 2 duplicate"
    expect send("STATUS kite") == "OK STATUS kite complete packets=2/2 readings=2"
  })
}

test "an end has to agree with the packets, and with an earlier end" {
  with_server(() => {
    for name in ["a", "b", "c"] { send_all(["DATA {name} 1 5 1 7"]) }
    for name in ["b", "c"] { send_all(["END {name} 2"]) }

    expect send("END a 1") == "ERR END a 1 conflict"
    expect send("END b 3") == "ERR END b 3 conflict"
    expect send("DATA c 2 9 1 7") == "ERR DATA c 2 conflict"
    expect send("STATUS a")
      == "OK STATUS a disputed packets=1/? readings=1 first_conflict=END:1 was=open"
    expect send("STATUS b")
      == "OK STATUS b disputed packets=1/2 readings=1 first_conflict=END:3 was=incomplete"
    expect send("STATUS c")
      == "OK STATUS c disputed packets=1/2 readings=1 first_conflict=DATA:2 was=incomplete"
  })
}

test "a flight that was complete says so when its name is used again" {
  with_server(() => {
    send_all(["DATA a 0 0 1 100 120", "DATA a 1 2 1 900 300", "END a 2"])
    expect send("STATUS a") == "OK STATUS a complete packets=2/2 readings=4"
    expect send("DATA a 0 0 1 3 4") == "ERR DATA a 0 conflict"
    expect send("STATUS a")
      == "OK STATUS a disputed packets=2/2 readings=4 first_conflict=DATA:0 was=complete"
    expect send("PEAK a") == "OK PEAK a 0 end unknown lower_bound=900 at=2 reason=conflict"
  })
}

test "neither a later message nor a restart changes a flight's first conflict" {
  with_server(() => {
    send_all(["DATA b 0 0 1 100 120", "DATA b 1 2 1 900 300"])
    expect send("DATA b 1 2 1 1500 2000") == "ERR DATA b 1 conflict"
    expect send("END b 2") == "OK END b 2 stored"
    expect send("END b 5") == "ERR END b 5 conflict"

    status = "OK STATUS b disputed packets=2/2 readings=4 first_conflict=DATA:1 was=open"
    expect send("STATUS b") == status
    if each(true, false) { kill() } else { power_loss() }
    start([])
    expect send("STATUS b") == status
  })
}

test "the first conflict can be an end" {
  with_server(() => {
    send_all(["DATA c 0 0 1 10", "END c 3"])
    expect send("END c 0") == "ERR END c 0 conflict"
    expect send("STATUS c")
      == "OK STATUS c disputed packets=1/3 readings=1 first_conflict=END:0 was=incomplete"
  })
}

test "a flight whose very first message is a conflict was open" {
  with_server(() => {
    expect send("DATA d 1 0 1 5 6") == "ERR DATA d 1 conflict"
    expect send("STATUS d")
      == "OK STATUS d disputed packets=0/? readings=0 first_conflict=DATA:1 was=open"
  })
}

test "a peak is only a lower bound until a late packet fills the gap" {
  with_server(() => {
    send_all(["DATA kite 0 0 1 100 120 110", "DATA kite 2 3 0.5 640 300"])
    expect send("PEAK kite 1 3") == "OK PEAK kite 1 3 unknown lower_bound=640 at=3 reason=missing"

    send_all(["DATA kite 1 2.1 0.01 500 812.5 700"])
    expect send("PEAK kite 1 3") == "OK PEAK kite 1 3 exact peak=812.5 at=2.11"
  })
}

test "a page of the record fits in 1,400 bytes, even with the longest name and numbers" {
  with_server(() => {
    name = "k".repeat(64)
    first = "3999999990.000000001"
    send_all(["END {name} 2", "DATA {name} 0 {first} 0.00000001{" -999999999.999".repeat(1000)}"])
    reply = send("RECORD {name} {first} 3999999999.999999999")
    expect reply.lines()[1] == "{first} -999999999.999"
    expect reply.ends_with("\nnext 3999999990.000000331") and reply.size < 1400
  })
}

test "a page of gaps fits in 1,400 bytes too" {
  with_server(() => {
    name = "k".repeat(64)
    for pair in 0..20 {
      send_all(["DATA {name} {4_000_000_000 + 2 * pair} {3_999_999_000 + pair}.000000001 1 5"])
    }

    reply = send("GAPS {name} 3999999000.000000001 3999999999.999999999")
    expect reply.lines()[1]
      == "gap packets=4000000001..4000000001 after=3999999000.000000001 before=3999999001.000000001"
    expect reply.ends_with("\nnext 3999999013.000000002") and reply.size < 1400
  })
}

// With `only: []` there are no faults, and just the order of the server's tasks changes.
test "when copies of packets arrive at once, each is stored once, and no early peak is exact" {
  with_server(() => {
    send_all(["END kite 2"])
    requests = ["DATA kite 0 0 1 5", "DATA kite 1 1 1 9", "DATA kite 1 1 1 9", "PEAK kite"]
    replies = simulate(only: [], () => tasks.map_index(4, i => send(requests[i], "client-{i}")))

    expect replies[..3].sorted()
      == ["OK DATA kite 0 stored", "OK DATA kite 1 duplicate", "OK DATA kite 1 stored"]
    expect replies[3].starts_with("OK PEAK kite 0 end unknown ")
      or replies[3] == "OK PEAK kite 0 end exact peak=9 at=1"
    expect send("STATUS kite") == "OK STATUS kite complete packets=2/2 readings=2"
  })
}

test "when two packets that overlap arrive at once, only one is stored" {
  with_server(() => {
    replies =
      simulate(only: [], () => tasks.map_index(2, i => send("DATA kite {i} 5 1 7 8", "client-{i}")))
    refused = replies.find_where(reply => reply.ends_with(" conflict")) else panic("no conflict")
    expect send("STATUS kite")
      == "OK STATUS kite disputed packets=1/? readings=2 first_conflict=DATA:{refused} was=open"
  })
}

// As below, `simulate` tries a fault at each write and sync.
test "whatever fails as two conflicts arrive at once, a dispute is saved with one of them" {
  with_server(() => {
    send_all(["DATA kite 0 0 1 5", "END kite 1"])
    requests = ["DATA kite 0 0 1 9", "END kite 2"]
    replies = simulate(() => tasks.map_index(2, i => send(requests[i], "sensor-{i}")))
    power_loss()
    start([])

    expect send("END kite 3") == "ERR END kite 3 conflict"
    var causes: List<Text> = ["DATA:0", "END:2"]
    if not replies.any(reply => reply.ends_with(" conflict")) { causes.push("END:3") }
    status = send("STATUS kite")
    expect causes.any(
      cause => status
        == "OK STATUS kite disputed packets=1/1 readings=1 first_conflict={cause} was=complete"
    )
  })
}

// This runs many times, each with a different fault inside `simulate`: a crash, a power loss, a
// full disk or a failed sync, at each write and sync in turn. The packet is sent twice at once,
// since "duplicate" is a confirmation too.
test "whatever fails, a packet is saved whole or leaves a gap, and a confirmed one is kept" {
  with_server(() => {
    send_all(["DATA kite 0 0 1 5", "END kite 2"])
    late = "DATA kite 1 1 1 9 8"
    replies = simulate(() => tasks.map_index(2, i => send(late, "sensor-{i}")))
    power_loss()
    start([])

    settled = "OK PEAK kite 0 end exact peak=9 at=1"
    peak = send("PEAK kite")
    if peak != settled {
      expect peak == "OK PEAK kite 0 end unknown lower_bound=5 at=0 reason=missing"
      expect not replies.any(reply => reply.starts_with("OK"))
      expect send(late) == "OK DATA kite 1 stored"
    }

    expect send("PEAK kite") == settled
    expect send("STATUS kite") == "OK STATUS kite complete packets=2/2 readings=3"
  })
}

// ## Spells and the verdict on the load

test "a spell lasts while the pull stays above its release, across packets and rates" {
  with_server(() => {
    send_all([
      "DATA a 0 0 1 100 950 1200 980 1100 900",
      "DATA a 1 6 0.25 950 800 1000 1300 1300 700",
      "END a 2",
    ])

    expect send("SPELLS a 1000 900") == """
      OK SPELLS a 1000 900 0 end complete
      spell first=1 last=4 exact peak=1200 at=2
      spell first=6.5 last=7 exact peak=1300 at=6.75
      done
      """
    expect send("LOAD a 1000.0 900") == "OK LOAD a 1000 900 0 end exceeded spells=2 seconds=3.5"
    expect send("LOAD a 1000 1000") == "OK LOAD a 1000 1000 0 end exceeded spells=3 seconds=0.25"
    expect send("LOAD a 1300 900") == "OK LOAD a 1300 900 0 end within"

    // The second spell ends on the window's edge, and is whole.
    expect send("SPELLS a 1000 900 3 7") == """
      OK SPELLS a 1000 900 3 7 complete
      spell first=3 last=4 unknown lower_bound=1100 at=4 reason=window
      spell first=6.5 last=7 exact peak=1300 at=6.75
      done
      """
    expect send("LOAD a 1000 900 3 7") == "OK LOAD a 1000 900 3 7 exceeded spells=2 seconds=1.5"
    expect send("LOAD a 1000 900 3 3") == "OK LOAD a 1000 900 3 3 within"
    expect send("LOAD a 1000 900 6.8 6.9") == "OK LOAD a 1000 900 6.8 6.9 no_readings"
  })
}

test "the spells beside a gap are unknown, until a late packet joins them" {
  with_server(() => {
    send_all(["DATA b 0 0 1 100 1200 950", "DATA b 2 5 1 1100 1050 200 1400 300", "END b 3"])
    expect send("SPELLS b 1000 900") == """
      OK SPELLS b 1000 900 0 end incomplete
      spell first=1 last=2 unknown lower_bound=1200 at=1 reason=missing
      gap packets=1..1 after=2 before=5
      spell first=5 last=6 unknown lower_bound=1100 at=5 reason=missing
      spell first=8 last=8 exact peak=1400 at=8
      done
      """
    expect send("SPELLS b 1000 900 5 5") == """
      OK SPELLS b 1000 900 5 5 incomplete
      spell first=5 last=5 unknown lower_bound=1100 at=5 reason=missing
      done
      """
    expect send("LOAD b 1000 900") == "OK LOAD b 1000 900 0 end exceeded min_spells=2 min_seconds=2"
    expect send("LOAD b 1500 900") == "OK LOAD b 1500 900 0 end unknown reason=missing"
    expect send("LOAD b 1500 900 5 end") == "OK LOAD b 1500 900 5 end within"

    send_all(["DATA b 1 3 0.5 1600 990"])
    expect send("SPELLS b 1000 900") == """
      OK SPELLS b 1000 900 0 end complete
      spell first=1 last=6 exact peak=1600 at=3
      spell first=8 last=8 exact peak=1400 at=8
      done
      """
    expect send("LOAD b 1000 900") == "OK LOAD b 1000 900 0 end exceeded spells=2 seconds=5"
    expect send("LOAD b 1500 900") == "OK LOAD b 1500 900 0 end exceeded spells=1 seconds=5"
  })
}

test "a flight's last spell is exact once it has ended, and none is once it's disputed" {
  with_server(() => {
    send_all(["DATA c 0 0 1 1200 100 1100"])
    expect send("SPELLS c 1000 900") == """
      OK SPELLS c 1000 900 0 end open
      spell first=0 last=0 exact peak=1200 at=0
      spell first=2 last=2 unknown lower_bound=1100 at=2 reason=missing
      gap packets=1..? after=2 before=end
      done
      """

    send_all(["END c 1"])
    expect send("SPELLS c 1000 900 1 end") == """
      OK SPELLS c 1000 900 1 end complete
      spell first=2 last=2 exact peak=1100 at=2
      done
      """

    expect send("END c 0") == "ERR END c 0 conflict"
    expect send("SPELLS c 1000 900 1 end") == """
      OK SPELLS c 1000 900 1 end disputed
      spell first=2 last=2 unknown lower_bound=1100 at=2 reason=conflict
      done
      """
    expect send("LOAD c 1000 900") == "OK LOAD c 1000 900 0 end unknown reason=conflict"
    expect send("LOAD c 5000 900") == "OK LOAD c 5000 900 0 end unknown reason=conflict"
  })
}

test "a query about overloads fails as any other does" {
  with_server(() => {
    expect send("LOAD a 1000") == "ERR LOAD invalid arguments"
    expect send("LOAD a 1000.0001 900") == "ERR LOAD invalid limit"
    expect send("LOAD zz 1000 900") == "ERR LOAD zz 1000 900 0 end no_such_flight"
    expect send("SPELLS a 900 1000") == "ERR SPELLS invalid release"
    expect send("SPELLS a 1000 900 7 3") == "ERR SPELLS invalid window"
    expect send("SPELLS zz 1000 900") == "ERR SPELLS zz 1000 900 0 end no_such_flight"
  })
}

// ## One verdict on several flights

// Both are complete. Over a limit of 1000, p has one spell and q has two, and neither passes 1300.
fn send_overloaded_flights() {
  send_all([
    "DATA p 0 0 1 100 1200 1100 200",
    "END p 1",
    "DATA q 0 0 0.5 300 1300 950 800 1050",
    "END q 1",
  ])
}

test "a list's spells are totaled, in the same window on each flight's own clock" {
  with_server(() => {
    send_overloaded_flights()
    expect send("LOAD p,q 1000 900") == "OK LOAD p,q 1000 900 0 end exceeded spells=3 seconds=1.5"
    expect send("LOAD q,p 1300 900") == "OK LOAD q,p 1300 900 0 end within"
    expect send("LOAD p,q 1000 900 1 2") == "OK LOAD p,q 1000 900 1 2 exceeded spells=2 seconds=1"
    expect send("LOAD p,q 1000 900 3 end") == "OK LOAD p,q 1000 900 3 end no_readings"
    expect send("LOAD p,q 1000 900 4 end") == "OK LOAD p,q 1000 900 4 end no_readings"
  })
}

test "a spell never runs from one flight into another" {
  with_server(() => {
    send_overloaded_flights()
    send_all(["DATA r 0 2.5 1 1400 1000 100", "END r 1"])
    expect send("LOAD q,r 1000 900") == "OK LOAD q,r 1000 900 0 end exceeded spells=3 seconds=1.5"
    expect send("LOAD r,p,q 1000 900")
      == "OK LOAD r,p,q 1000 900 0 end exceeded spells=4 seconds=2.5"
  })
}

test "one flight's gap, dispute or absence shows in the whole list's answer" {
  with_server(() => {
    send_overloaded_flights()
    send_all(["DATA s 0 0 1 100 200"])
    expect send("LOAD p,s 1000 900")
      == "OK LOAD p,s 1000 900 0 end exceeded min_spells=1 min_seconds=1"
    expect send("LOAD p,s 1500 900") == "OK LOAD p,s 1500 900 0 end unknown reason=missing"

    send_all(["END s 1"])
    expect send("LOAD p,s 1500 900") == "OK LOAD p,s 1500 900 0 end within"

    expect send("END s 0") == "ERR END s 0 conflict"
    expect send("LOAD p,s 1000 900") == "OK LOAD p,s 1000 900 0 end unknown reason=conflict"
    expect send("LOAD s,zz 1000 900") == "ERR LOAD s,zz 1000 900 0 end no_such_flight"
  })
}

// Both are complete. g is a quiet flight from time 0. u reaches 5000, on a clock that counts from
// 1970.
fn send_flights_on_different_clocks() {
  send_all(["DATA g 0 0 1 100 100", "END g 1", "DATA u 0 1799000000 1 100 5000", "END u 1"])
}

test "a list doesn't clear a flight whose clock has another origin" {
  with_server(() => {
    send_flights_on_different_clocks()
    for list in ["g,u", "u,g"] {
      expect send("LOAD {list} 1000 900 0 60") == "OK LOAD {list} 1000 900 0 60 no_readings"
    }

    expect send("LOAD g 1000 900 0 60") == "OK LOAD g 1000 900 0 60 within"
    expect send("LOAD g,u 1000 900") == "OK LOAD g,u 1000 900 0 end exceeded spells=1 seconds=0"
    expect send("LOAD g,u 5000 900") == "OK LOAD g,u 5000 900 0 end within"
  })
}

test "a flight that measured nothing isn't cleared by a list, and hides no spell or gap" {
  with_server(() => {
    send_flights_on_different_clocks()
    send_all(["END z 0", "DATA o 0 0 1 100"])
    for list in ["g,z", "z,g"] {
      expect send("LOAD {list} 1000 900") == "OK LOAD {list} 1000 900 0 end no_readings"
    }

    expect send("LOAD z,u,g 1000 900") == "OK LOAD z,u,g 1000 900 0 end exceeded spells=1 seconds=0"
    expect send("LOAD z,o,g 1000 900") == "OK LOAD z,o,g 1000 900 0 end unknown reason=missing"
  })
}

// b's spell arrives after a's is confirmed, so no moment has it alone, at `min_seconds=1`.
test "while packets arrive, a list's verdict is that of one moment" {
  with_server(() => {
    send_all(["DATA a 0 0 1 1", "DATA b 0 0 1 1"])
    moments = [
      "unknown reason=missing",
      "exceeded min_spells=1 min_seconds=0",
      "exceeded min_spells=2 min_seconds=1",
    ]

    _ = simulate(
      only: [],
      () => tasks.all(
        () => send_all(["DATA a 1 1 1 9", "DATA b 1 1 1 9 9"]),
        () => tasks.map(["a,b", "b,a"], list => {
          for _ in 0..3 {
            reply = send("LOAD {list} 5 5", "engineer-{list}")
            expect moments.any(verdict => reply == "OK LOAD {list} 5 5 0 end {verdict}")
          }
        }),
      ),
    )

    expect send("LOAD a,b 5 5") == "OK LOAD a,b 5 5 0 end {moments[2]}"
  })
}

test "a list is refused for an empty or repeated name, or in any request but LOAD" {
  with_server(() => {
    send_overloaded_flights()
    for list in ["p,,q", "p,", ",p", ",", "p,p", "p,q,p", "zz,zz", "p,a/b", "p,{"k".repeat(65)}"] {
      expect send("LOAD {list} 1000 900") == "ERR LOAD invalid flight"
    }

    expect send("LOAD p, q 1000 900") == "ERR LOAD invalid arguments"
    for verb in ["SPELLS", "DATA", "END", "STATUS", "PEAK", "RECORD", "GAPS"] {
      expect send("{verb} p,q 1000 900") == "ERR {verb} invalid flight"
    }
  })
}

test "the total of the seconds is exact, even past the clock's range and 64 bits" {
  with_server(() => {
    for name in ["a", "b", "c", "d", "e"] {
      send_all(["DATA {name} 0 0.000000001 1 5", "DATA {name} 1 4000000000 1 5", "END {name} 2"])
    }

    expect send("LOAD a,b 4 4")
      == "OK LOAD a,b 4 4 0 end exceeded spells=2 seconds=7999999999.999999998"
    expect send("LOAD a,b,c,d,e 4 4")
      == "OK LOAD a,b,c,d,e 4 4 0 end exceeded spells=5 seconds=19999999999.999999995"
  })
}

// ## The whole server against a plain model
// The proofs take the store's word for its tables. This checks it on disk, across restarts, with
// numbers whose keys differ in length and two flights whose names begin alike.

type Slot = Int where 0 <= it < 6
type Event = deliver(is_second: Bool, slot: Slot) | end(is_second: Bool) | lose_power
type Events = List<Event> where it.size <= 16

// Each packet has two readings a second apart, and begins at ten times its number.
const numbers = [0, 1, 255, 256, 257, 65_536]
const total = 65_537

data ModelFlight { name: Text, arrived: Set<Int> = Set(), has_ended: Bool = false }

fn expected_record(flight: ModelFlight, from: Int, to: Int) -> List<Text> {
  var lines = List<Text>(), next = 0
  for number in flight.arrived.keys().sorted() {
    if number > next and from < 10 * number and (next == 0 or 10 * next - 9 < to) {
      lines.push(gap_line(next, "{number - 1}", "{10 * number}"))
    }

    for time in [10 * number, 10 * number + 1] {
      if from <= time <= to { lines.push("{time} {time % 7}") }
    }

    next = number + 1
  }

  if (not flight.has_ended or next < total) and (next == 0 or 10 * next - 9 < to) {
    lines.push(gap_line(next, if flight.has_ended { "{total - 1}" } else { "?" }, "end"))
  }

  lines
}

fn gap_line(first: Int, last: Str, before: Str) -> Text {
  after: Text = if first == 0 { "start" } else { "{10 * first - 9}" }
  "gap packets={first}..{last} after={after} before={before}"
}

fn check_window(flight: ModelFlight, from: Int, to: Int) {
  expected = expected_record(flight, from, to)
  record = send("RECORD {flight.name} {from} {to}")
  expect record.lines()[1..].join("\n") == (expected + ["done"]).join("\n")

  times =
    flight.arrived.keys().flat_map(n => [10 * n, 10 * n + 1]).filter(time => from <= time <= to)
  highest =
    times.min_by(time => (-(time % 7), time)).map(time => "{time % 7} at={time}") else "none"
  has_gap = expected.any(line => line.starts_with("gap"))
  verdict = if has_gap {
    "unknown lower_bound={highest} reason=missing"
  } else {
    "exact peak={highest}"
  }

  expect send("PEAK {flight.name} {from} {to}") == "OK PEAK {flight.name} {from} {to} {verdict}"
}

test "whatever arrives and however often the power fails, the server matches a plain model" (
  events: Events,
) {
  with_server(() => {
    var flights = [ModelFlight { name: "k" }, ModelFlight { name: "k1" }]
    for event in events {
      match event {
        :deliver(is_second, slot) => {
          edit flight = flights[Int(is_second)]
          number = numbers[slot]
          time = 10 * number
          receipt = if flight.arrived.add(number) { "stored" } else { "duplicate" }
          expect send("DATA {flight.name} {number} {time} 1 {time % 7} {(time + 1) % 7}")
            == "OK DATA {flight.name} {number} {receipt}"
        }
        :end(is_second) => {
          edit flight = flights[Int(is_second)]
          receipt = if flight.has_ended { "duplicate" } else { "stored" }
          flight.has_ended = true
          expect send("END {flight.name} {total}") == "OK END {flight.name} {total} {receipt}"
        }
        :lose_power => {
          power_loss()
          start([])
        }
      }
    }

    for flight in flights {
      if flight.arrived.is_empty() and not flight.has_ended { continue }
      stage = if flight.has_ended { "incomplete" } else { "open" }
      count = flight.arrived.size
      expect send("STATUS {flight.name}")
        == "OK STATUS {flight.name} {stage} packets={count}/{if flight.has_ended { "{total}" } else { "?" }} readings={2 * count}"
      for _ in 0..5 {
        a = max(10 * numbers[Sim.below(6)] + Sim.below(4) - 1, 0)
        b = max(10 * numbers[Sim.below(6)] + Sim.below(4) - 1, 0)
        check_window(flight, min(a, b), max(a, b))
      }
    }
  })
}
