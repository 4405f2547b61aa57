// One verdict on several flights. list_limit.tests has the limit on a list's length.
import sim
import tasks
import server/scenarios
import ../helpers/server { send, send_all, with_server }

with scenarios

// Both are complete. Over a limit of 1000, p has one spell and q has two, and neither passes 1300.
fn send_overloaded_flights() {
  send_all([
    "DATA p 0 0 1 100 1200 1100 200",
    "END p 1",
    "DATA q 0 0 0.5 300 1300 950 800 1050",
    "END q 1",
  ])
}

// Both are complete. g is a quiet flight from time 0. u reaches 5000, on a clock that counts from
// 1970.
fn send_flights_on_different_clocks() {
  send_all(["DATA g 0 0 1 100 100", "END g 1", "DATA u 0 1799000000 1 100 5000", "END u 1"])
}

test "a list's spells are totaled, in the same window on each flight's own clock" {
  with_server(() => {
    send_overloaded_flights()
    expect send("LOAD p,q 1000 900") == "OK LOAD p,q 1000 900 0 end exceeded spells=3 seconds=1.5"
    expect send("LOAD q,p 1300 900") == "OK LOAD q,p 1300 900 0 end within"
    expect send("LOAD p,q 1000 900 1 2") == "OK LOAD p,q 1000 900 1 2 exceeded spells=2 seconds=1"
    expect send("LOAD p,q 1000 900 3 end") == "OK LOAD p,q 1000 900 3 end no_readings"
    expect send("LOAD p,q 1000 900 4 end") == "OK LOAD p,q 1000 900 4 end no_readings"
  })
}

test "a spell never runs from one flight into another" {
  with_server(() => {
    send_overloaded_flights()
    send_all(["DATA r 0 2.5 1 1400 1000 100", "END r 1"])
    expect send("LOAD q,r 1000 900") == "OK LOAD q,r 1000 900 0 end exceeded spells=3 seconds=1.5"
    expect send("LOAD r,p,q 1000 900")
      == "OK LOAD r,p,q 1000 900 0 end exceeded spells=4 seconds=2.5"
  })
}

test "one flight's gap, dispute or absence shows in the whole list's answer" {
  with_server(() => {
    send_overloaded_flights()
    send_all(["DATA s 0 0 1 100 200"])
    expect send("LOAD p,s 1000 900")
      == "OK LOAD p,s 1000 900 0 end exceeded min_spells=1 min_seconds=1"
    expect send("LOAD p,s 1500 900") == "OK LOAD p,s 1500 900 0 end unknown reason=missing"

    send_all(["END s 1"])
    expect send("LOAD p,s 1500 900") == "OK LOAD p,s 1500 900 0 end within"

    expect send("END s 0") == "ERR END s 0 conflict"
    expect send("LOAD p,s 1000 900") == "OK LOAD p,s 1000 900 0 end unknown reason=conflict"
    expect send("LOAD s,zz 1000 900") == "ERR LOAD s,zz 1000 900 0 end no_such_flight"
  })
}

test "a list doesn't clear a flight whose clock has another origin" {
  with_server(() => {
    send_flights_on_different_clocks()
    for list in ["g,u", "u,g"] {
      expect send("LOAD {list} 1000 900 0 60") == "OK LOAD {list} 1000 900 0 60 no_readings"
    }

    expect send("LOAD g 1000 900 0 60") == "OK LOAD g 1000 900 0 60 within"
    expect send("LOAD g,u 1000 900") == "OK LOAD g,u 1000 900 0 end exceeded spells=1 seconds=0"
    expect send("LOAD g,u 5000 900") == "OK LOAD g,u 5000 900 0 end within"
  })
}

test "a flight that measured nothing isn't cleared by a list, and hides no spell or gap" {
  with_server(() => {
    send_flights_on_different_clocks()
    send_all(["END z 0", "DATA o 0 0 1 100"])
    for list in ["g,z", "z,g"] {
      expect send("LOAD {list} 1000 900") == "OK LOAD {list} 1000 900 0 end no_readings"
    }

    expect send("LOAD z,u,g 1000 900") == "OK LOAD z,u,g 1000 900 0 end exceeded spells=1 seconds=0"
    expect send("LOAD z,o,g 1000 900") == "OK LOAD z,o,g 1000 900 0 end unknown reason=missing"
  })
}

// b's spell arrives after a's is confirmed, so no moment has it alone, at `min_seconds=1`.
test "while packets arrive, a list's verdict is that of one moment" {
  with_server(() => {
    send_all(["DATA a 0 0 1 1", "DATA b 0 0 1 1"])
    moments = [
      "unknown reason=missing",
      "exceeded min_spells=1 min_seconds=0",
      "exceeded min_spells=2 min_seconds=1",
    ]

    _ = simulate(
      only: [],
      () => tasks.all(
        () => send_all(["DATA a 1 1 1 9", "DATA b 1 1 1 9 9"]),
        () => tasks.map(["a,b", "b,a"], list => {
          for _ in 0..3 {
            reply = send("LOAD {list} 5 5", "engineer-{list}")
            expect moments.any(verdict => reply == "OK LOAD {list} 5 5 0 end {verdict}")
          }
        }),
      ),
    )

    expect send("LOAD a,b 5 5") == "OK LOAD a,b 5 5 0 end {moments[2]}"
  })
}

test "a list is refused for an empty or repeated name, or in any request but LOAD" {
  with_server(() => {
    send_overloaded_flights()
    for list in ["p,,q", "p,", ",p", ",", "p,p", "p,q,p", "zz,zz", "p,a/b", "p,{"k".repeat(65)}"] {
      expect send("LOAD {list} 1000 900") == "ERR LOAD invalid flight"
    }

    expect send("LOAD p, q 1000 900") == "ERR LOAD invalid arguments"
    for verb in ["SPELLS", "DATA", "END", "STATUS", "PEAK", "RECORD", "GAPS"] {
      expect send("{verb} p,q 1000 900") == "ERR {verb} invalid flight"
    }
  })
}

test "the total of the seconds is exact, even past the clock's range and 64 bits" {
  with_server(() => {
    for name in ["a", "b", "c", "d", "e"] {
      send_all(["DATA {name} 0 0.000000001 1 5", "DATA {name} 1 4000000000 1 5", "END {name} 2"])
    }

    expect send("LOAD a,b 4 4")
      == "OK LOAD a,b 4 4 0 end exceeded spells=2 seconds=7999999999.999999998"
    expect send("LOAD a,b,c,d,e 4 4")
      == "OK LOAD a,b,c,d,e 4 4 0 end exceeded spells=5 seconds=19999999999.999999995"
  })
}
