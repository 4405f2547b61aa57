// The engineer's questions about one flight, from the datagram to its reply.
import server/scenarios
import ../helpers/server { send, send_all, with_server }

with scenarios

// ## Peaks and pages

test "a peak is only a lower bound until a late packet fills the gap" {
  with_server(() => {
    send_all(["DATA kite 0 0 1 100 120 110", "DATA kite 2 3 0.5 640 300"])
    expect send("PEAK kite 1 3") == "OK PEAK kite 1 3 unknown lower_bound=640 at=3 reason=missing"

    send_all(["DATA kite 1 2.1 0.01 500 812.5 700"])
    expect send("PEAK kite 1 3") == "OK PEAK kite 1 3 exact peak=812.5 at=2.11"
  })
}

test "a page of the record fits in 1,400 bytes, even with the longest name and numbers" {
  with_server(() => {
    name = "k".repeat(64)
    first = "3999999990.000000001"
    send_all(["END {name} 2", "DATA {name} 0 {first} 0.00000001{" -999999999.999".repeat(1000)}"])
    reply = send("RECORD {name} {first} 3999999999.999999999")
    expect reply.lines()[1] == "{first} -999999999.999"
    expect reply.ends_with("\nnext 3999999990.000000331") and reply.size < 1400
  })
}

test "a page of gaps fits in 1,400 bytes too" {
  with_server(() => {
    name = "k".repeat(64)
    for pair in 0..20 {
      send_all(["DATA {name} {4_000_000_000 + 2 * pair} {3_999_999_000 + pair}.000000001 1 5"])
    }

    reply = send("GAPS {name} 3999999000.000000001 3999999999.999999999")
    expect reply.lines()[1]
      == "gap packets=4000000001..4000000001 after=3999999000.000000001 before=3999999001.000000001"
    expect reply.ends_with("\nnext 3999999013.000000002") and reply.size < 1400
  })
}

// ## Spells and the verdict on the load

test "a spell lasts while the pull stays above its release, across packets and rates" {
  with_server(() => {
    send_all([
      "DATA a 0 0 1 100 950 1200 980 1100 900",
      "DATA a 1 6 0.25 950 800 1000 1300 1300 700",
      "END a 2",
    ])

    expect send("SPELLS a 1000 900") == """
      OK SPELLS a 1000 900 0 end complete
      spell first=1 last=4 exact peak=1200 at=2
      spell first=6.5 last=7 exact peak=1300 at=6.75
      done
      """
    expect send("LOAD a 1000.0 900") == "OK LOAD a 1000 900 0 end exceeded spells=2 seconds=3.5"
    expect send("LOAD a 1000 1000") == "OK LOAD a 1000 1000 0 end exceeded spells=3 seconds=0.25"
    expect send("LOAD a 1300 900") == "OK LOAD a 1300 900 0 end within"

    // The second spell ends on the window's edge, and is whole.
    expect send("SPELLS a 1000 900 3 7") == """
      OK SPELLS a 1000 900 3 7 complete
      spell first=3 last=4 unknown lower_bound=1100 at=4 reason=window
      spell first=6.5 last=7 exact peak=1300 at=6.75
      done
      """
    expect send("LOAD a 1000 900 3 7") == "OK LOAD a 1000 900 3 7 exceeded spells=2 seconds=1.5"
    expect send("LOAD a 1000 900 3 3") == "OK LOAD a 1000 900 3 3 within"
    expect send("LOAD a 1000 900 6.8 6.9") == "OK LOAD a 1000 900 6.8 6.9 no_readings"
  })
}

test "the spells beside a gap are unknown, until a late packet joins them" {
  with_server(() => {
    send_all(["DATA b 0 0 1 100 1200 950", "DATA b 2 5 1 1100 1050 200 1400 300", "END b 3"])
    expect send("SPELLS b 1000 900") == """
      OK SPELLS b 1000 900 0 end incomplete
      spell first=1 last=2 unknown lower_bound=1200 at=1 reason=missing
      gap packets=1..1 after=2 before=5
      spell first=5 last=6 unknown lower_bound=1100 at=5 reason=missing
      spell first=8 last=8 exact peak=1400 at=8
      done
      """
    expect send("SPELLS b 1000 900 5 5") == """
      OK SPELLS b 1000 900 5 5 incomplete
      spell first=5 last=5 unknown lower_bound=1100 at=5 reason=missing
      done
      """
    expect send("LOAD b 1000 900") == "OK LOAD b 1000 900 0 end exceeded min_spells=2 min_seconds=2"
    expect send("LOAD b 1500 900") == "OK LOAD b 1500 900 0 end unknown reason=missing"
    expect send("LOAD b 1500 900 5 end") == "OK LOAD b 1500 900 5 end within"

    send_all(["DATA b 1 3 0.5 1600 990"])
    expect send("SPELLS b 1000 900") == """
      OK SPELLS b 1000 900 0 end complete
      spell first=1 last=6 exact peak=1600 at=3
      spell first=8 last=8 exact peak=1400 at=8
      done
      """
    expect send("LOAD b 1000 900") == "OK LOAD b 1000 900 0 end exceeded spells=2 seconds=5"
    expect send("LOAD b 1500 900") == "OK LOAD b 1500 900 0 end exceeded spells=1 seconds=5"
  })
}

test "a flight's last spell is exact once it has ended, and none is once it's disputed" {
  with_server(() => {
    send_all(["DATA c 0 0 1 1200 100 1100"])
    expect send("SPELLS c 1000 900") == """
      OK SPELLS c 1000 900 0 end open
      spell first=0 last=0 exact peak=1200 at=0
      spell first=2 last=2 unknown lower_bound=1100 at=2 reason=missing
      gap packets=1..? after=2 before=end
      done
      """

    send_all(["END c 1"])
    expect send("SPELLS c 1000 900 1 end") == """
      OK SPELLS c 1000 900 1 end complete
      spell first=2 last=2 exact peak=1100 at=2
      done
      """

    expect send("END c 0") == "ERR END c 0 conflict"
    expect send("SPELLS c 1000 900 1 end") == """
      OK SPELLS c 1000 900 1 end disputed
      spell first=2 last=2 unknown lower_bound=1100 at=2 reason=conflict
      done
      """
    expect send("LOAD c 1000 900") == "OK LOAD c 1000 900 0 end unknown reason=conflict"
    expect send("LOAD c 5000 900") == "OK LOAD c 5000 900 0 end unknown reason=conflict"
  })
}

test "a slack line has spells too, if the thresholds are below zero" {
  with_server(() => {
    send_all(["DATA slack 0 0 1 -3 -0.5 -1.5 -2 0", "END slack 1"])
    expect send("SPELLS slack -1 -2") == """
      OK SPELLS slack -1 -2 0 end complete
      spell first=1 last=2 exact peak=-0.5 at=1
      spell first=4 last=4 exact peak=0 at=4
      done
      """
    expect send("LOAD slack -1 -2 0 4000000000")
      == "OK LOAD slack -1 -2 0 end exceeded spells=2 seconds=1"
    expect send("LOAD slack 0 0") == "OK LOAD slack 0 0 0 end within"
  })
}

test "a query about overloads fails as any other does" {
  with_server(() => {
    expect send("LOAD a 1000") == "ERR LOAD invalid arguments"
    expect send("LOAD a 1000.0001 900") == "ERR LOAD invalid limit"
    expect send("LOAD zz 1000 900") == "ERR LOAD zz 1000 900 0 end no_such_flight"
    expect send("SPELLS a 900 1000") == "ERR SPELLS invalid release"
    expect send("SPELLS a 1000 900 7 3") == "ERR SPELLS invalid window"
    expect send("SPELLS zz 1000 900") == "ERR SPELLS zz 1000 900 0 end no_such_flight"
  })
}
