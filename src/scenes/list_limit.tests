// A list of flights may have 1,200 bytes, so that its reply always fits in 1,400.
import server/scenarios
import ../helpers/in_memory { parsed }
import ../helpers/server { send, send_all, with_server }
import ../replies
import ../verdicts

with scenarios

// Returns the names from kite-7.boot-000 on, which take 16 bytes each with a comma.
fn boots(count: Int) -> List<Text> { List.filled_by(count, i => "kite-7.boot-{i.zero_pad(3)}") }

test "a list of 1,200 bytes gets its verdict and a longer one is refused, good news or bad" {
  with_server(() => {
    for name in boots(85) + ["kite-7.boot-1000", "g"] {
      send_all(["DATA {name} 0 0 1 100 1200 1200 100", "END {name} 1"])
    }

    longest = "{boots(74).join(",")},kite-7.boot-1000"
    expect longest.size == 1_200
    expect send("LOAD {longest} 1300 900") == "OK LOAD {longest} 1300 900 0 end within"
    expect send("LOAD {longest} 1000 900")
      == "OK LOAD {longest} 1000 900 0 end exceeded spells=75 seconds=75"

    fills_a_datagram = List.filled_by(10_900, i => i.zero_pad(5))
    for list in [boots(75) + ["g"], boots(85), fills_a_datagram] {
      for limit in [1300, 1000] {
        expect send("LOAD {list.join(",")} {limit} 900") == "ERR LOAD invalid list"
      }
    }
  })
}

test "a list's length is checked after the count of words, and before the names" {
  with_server(() => {
    // These have an empty, a repeated, a wrong and an unknown name.
    for ending in [",,gg", ",g,g", ",a/b", ",zzz"] {
      list = "{boots(74).join(",")},kite-7.boot-1{ending}"
      expect list.size == 1_201
      expect send("LOAD {list} 1000 900") == "ERR LOAD invalid list"
      expect send("LOAD {list} x x") == "ERR LOAD invalid list"
      expect send("LOAD {list} 1000") == "ERR LOAD invalid arguments"
    }

    expect send("LOAD g,g 1000 900") == "ERR LOAD invalid flight"
    expect send("LOAD {"k".repeat(1_201)} 1000 900") == "ERR LOAD invalid list"
    expect send("SPELLS {"k".repeat(1_201)} 1000 900") == "ERR SPELLS invalid flight"
  })
}

// The numbers are the longest that there are, and each state of the flights has another verdict.
test "whatever is saved, a list is invalid just if it's over 1,200 bytes, and its reply fits" {
  size = each(1_199, 1_200, 1_201, 1_290, 1_400)
  arguments = "-999999999.998 -999999999.999 1000000000.000000001 3999999999.999999999"
  low = "DATA * 0 2000000000 1 -1000000000"
  high = "DATA * 0 2000000000 86399.999999999 5 5"
  exceeded = "spells=23 seconds=1987199.999999977"
  (messages, opening, ending): (List<Text>, Str, Text) = each(
    ([], "ERR", "no_such_flight"),
    (["END * 0"], "OK", "no_readings"),
    ([low], "OK", "unknown reason=missing"),
    ([low, "END * 1"], "OK", "within"),
    ([low, high], "OK", "unknown reason=conflict"),
    ([high], "OK", "exceeded min_{exceeded.replace(" ", " min_")}"),
    ([high, "END * 1"], "OK", "exceeded {exceeded}"),
  )

  // 23 names share the bytes that their 22 commas leave.
  names = List.filled_by(23, i => i.zero_pad((size - 22 + i) / 23))
  expect names.join(",").size == size

  with_server(() => {
    for name in names {
      // These aren't all stored, since one of the states is a dispute.
      for message in messages { _ = send(message.replace("*", name)) }
    }

    request = "LOAD {names.join(",")} {arguments}"
    reply = send(request)
    expect reply
      == if size > 1_200 { "ERR LOAD invalid list" } else { "{opening} {request} {ending}" }
    expect "{reply}\n".size <= 1_400
  })
}

// No flights could give figures as long as these.
test "the longest list leaves room in its reply for any verdict" {
  list = List.filled_by(19, i => i.zero_pad(if i == 0 { 48 } else { 63 })).join(",")
  expect list.size == 1_200
  request =
    parsed("LOAD {list} -999999999.999 -999999999.999 3999999999.999999998 3999999999.999999999")
  figures = verdicts.Figures { spells: 1 << 56, duration: i128.max_value() }
  expect replies.reply(request, :ok(replies.verdict_text(:exceeded_at_least(figures)))).size
    <= 1_400
}
