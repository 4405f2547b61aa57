// What the sensor's messages are told, and how they show in a flight's status.
import server/scenarios { kill, power_loss, start }
import ../helpers/server { send, send_all, with_server }

with scenarios

test "a packet is stored once, and a different one can't take its number" {
  with_server(() => {
    expect send("DATA kite 0 0 0.5 10 20") == "OK DATA kite 0 stored"
    expect send("DATA kite 0 0.0 0.50 10.0 20\r") == "OK DATA kite 0 duplicate"
    expect send("DATA kite 0 0 0.5 10 21") == "ERR DATA kite 0 conflict"
    expect send("DATA other 0 0 0.5 10 21") == "OK DATA other 0 stored"
  })
}

test "a duplicate isn't counted, and a packet that runs backward puts the flight in dispute" {
  with_server(() => {
    expect send("STATUS kite") == "ERR STATUS kite no_such_flight"
    expect send("DATA kite 2 10 1 5 6") == "OK DATA kite 2 stored"
    expect send("DATA kite 0 0 1 5 6 7") == "OK DATA kite 0 stored"
    expect send("DATA kite 2 10 1 5 6") == "OK DATA kite 2 duplicate"
    expect send("STATUS kite") == "OK STATUS kite open packets=2/? readings=5"

    expect send("DATA kite 1 {each("2", "9")} 1 5 6") == "ERR DATA kite 1 conflict"
    expect send("DATA kite 1 3 1 5 6") == "OK DATA kite 1 stored"
    expect send("STATUS kite")
      == "OK STATUS kite disputed packets=3/? readings=7 first_conflict=DATA:1 was=open"
  })
}

test "a flight is complete once its end and all of its packets have arrived, in any order" {
  with_server(() => {
    expect send("END kite 2") == "OK END kite 2 stored"
    expect send("DATA kite 1 5 1 7") == "OK DATA kite 1 stored"
    expect send("STATUS kite") == "OK STATUS kite incomplete packets=1/2 readings=1"
    expect send("DATA kite 0 0 1 7") == "OK DATA kite 0 stored"
    expect send("END kite 2") == "OK END kite 2 duplicate"
    expect send("STATUS kite") == "OK STATUS kite complete packets=2/2 readings=2"
  })
}

test "an end has to agree with the packets, and with an earlier end" {
  with_server(() => {
    for name in ["a", "b", "c"] { send_all(["DATA {name} 1 5 1 7"]) }
    for name in ["b", "c"] { send_all(["END {name} 2"]) }

    expect send("END a 1") == "ERR END a 1 conflict"
    expect send("END b 3") == "ERR END b 3 conflict"
    expect send("DATA c 2 9 1 7") == "ERR DATA c 2 conflict"
    expect send("STATUS a")
      == "OK STATUS a disputed packets=1/? readings=1 first_conflict=END:1 was=open"
    expect send("STATUS b")
      == "OK STATUS b disputed packets=1/2 readings=1 first_conflict=END:3 was=incomplete"
    expect send("STATUS c")
      == "OK STATUS c disputed packets=1/2 readings=1 first_conflict=DATA:2 was=incomplete"
  })
}

test "a flight that was complete says so when its name is used again" {
  with_server(() => {
    send_all(["DATA a 0 0 1 100 120", "DATA a 1 2 1 900 300", "END a 2"])
    expect send("STATUS a") == "OK STATUS a complete packets=2/2 readings=4"
    expect send("DATA a 0 0 1 3 4") == "ERR DATA a 0 conflict"
    expect send("STATUS a")
      == "OK STATUS a disputed packets=2/2 readings=4 first_conflict=DATA:0 was=complete"
    expect send("PEAK a") == "OK PEAK a 0 end unknown lower_bound=900 at=2 reason=conflict"
  })
}

test "neither a later message nor a restart changes a flight's first conflict" {
  with_server(() => {
    send_all(["DATA b 0 0 1 100 120", "DATA b 1 2 1 900 300"])
    expect send("DATA b 1 2 1 1500 2000") == "ERR DATA b 1 conflict"
    expect send("END b 2") == "OK END b 2 stored"
    expect send("END b 5") == "ERR END b 5 conflict"

    status = "OK STATUS b disputed packets=2/2 readings=4 first_conflict=DATA:1 was=open"
    expect send("STATUS b") == status
    if each(true, false) { kill() } else { power_loss() }
    start([])
    expect send("STATUS b") == status
  })
}

test "the first conflict can be an end" {
  with_server(() => {
    send_all(["DATA c 0 0 1 10", "END c 3"])
    expect send("END c 0") == "ERR END c 0 conflict"
    expect send("STATUS c")
      == "OK STATUS c disputed packets=1/3 readings=1 first_conflict=END:0 was=incomplete"
  })
}

test "a flight whose very first message is a conflict was open" {
  with_server(() => {
    expect send("DATA d 1 0 1 5 6") == "ERR DATA d 1 conflict"
    expect send("STATUS d")
      == "OK STATUS d disputed packets=0/? readings=0 first_conflict=DATA:1 was=open"
  })
}

test "a start time that jumps forward is stored, and the next good packet is then a conflict" {
  with_server(() => {
    send_all(["DATA jump 0 0 1 100", "DATA jump 1 9000 1 100"])
    expect send("DATA jump 2 2 1 5000") == "ERR DATA jump 2 conflict"
    send_all(["END jump 3"])
    expect send("GAPS jump") == """
      OK GAPS jump 0 end disputed
      gap packets=2..2 after=9000 before=end
      done
      """
    expect send("PEAK jump") == "OK PEAK jump 0 end unknown lower_bound=100 at=0 reason=conflict"
  })
}

test "a packet with too many decimal places isn't rounded, and stays missing" {
  with_server(() => {
    expect send("DATA fast 0 0 0.0009765625 1 2 3") == "ERR DATA invalid spacing"
    expect send("STATUS fast") == "ERR STATUS fast no_such_flight"

    send_all(["DATA fast 0 0 0.000976563 1 2 3"])
    expect send("DATA fast 1 1 1 5000.0625") == "ERR DATA invalid samples"
    send_all(["END fast 2"])
    expect send("RECORD fast") == """
      OK RECORD fast 0 end incomplete
      0 1
      0.000976563 2
      0.001953126 3
      gap packets=1..1 after=0.001953126 before=end
      done
      """
    expect send("LOAD fast 800 650") == "OK LOAD fast 800 650 0 end unknown reason=missing"
  })
}

test "a flight that ended with no packets is complete, until a packet disputes it" {
  with_server(() => {
    send_all(["END void 0"])
    expect send("SPELLS void 5 5") == "OK SPELLS void 5 5 0 end complete\ndone"

    expect send("DATA void 0 0 1 5") == "ERR DATA void 0 conflict"
    expect send("STATUS void")
      == "OK STATUS void disputed packets=0/0 readings=0 first_conflict=DATA:0 was=complete"
    expect send("PEAK void") == "OK PEAK void 0 end unknown lower_bound=none reason=conflict"
  })
}
