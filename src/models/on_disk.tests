// Compares the whole server with a plain model. The proofs take the store's word for its tables.
// This checks it on disk, across restarts, with numbers whose keys differ in length and two flights
// whose names begin alike.
import sim
import server/scenarios { power_loss, start }
import ../helpers/server { send, with_server }

with scenarios

type Slot = Int where 0 <= it < 6
type Event = deliver(is_second: Bool, slot: Slot) | end(is_second: Bool) | lose_power
type Events = List<Event> where it.size <= 16

// Each packet has two readings a second apart, and begins at ten times its number.
const numbers = [0, 1, 255, 256, 257, 65_536]
const total = 65_537

data ModelFlight { name: Text, arrived: Set<Int> = Set(), has_ended: Bool = false }

fn expected_record(flight: ModelFlight, from: Int, to: Int) -> List<Text> {
  var lines = List<Text>(), next = 0
  for number in flight.arrived.keys().sorted() {
    if number > next and from < 10 * number and (next == 0 or 10 * next - 9 < to) {
      lines.push(gap_line(next, "{number - 1}", "{10 * number}"))
    }

    for time in [10 * number, 10 * number + 1] {
      if from <= time <= to { lines.push("{time} {time % 7}") }
    }

    next = number + 1
  }

  if (not flight.has_ended or next < total) and (next == 0 or 10 * next - 9 < to) {
    lines.push(gap_line(next, if flight.has_ended { "{total - 1}" } else { "?" }, "end"))
  }

  lines
}

fn gap_line(first: Int, last: Str, before: Str) -> Text {
  after: Text = if first == 0 { "start" } else { "{10 * first - 9}" }
  "gap packets={first}..{last} after={after} before={before}"
}

fn check_window(flight: ModelFlight, from: Int, to: Int) {
  expected = expected_record(flight, from, to)
  record = send("RECORD {flight.name} {from} {to}")
  expect record.lines()[1..].join("\n") == (expected + ["done"]).join("\n")

  times =
    flight.arrived.keys().flat_map(n => [10 * n, 10 * n + 1]).filter(time => from <= time <= to)
  highest =
    times.min_by(time => (-(time % 7), time)).map(time => "{time % 7} at={time}") else "none"
  has_gap = expected.any(line => line.starts_with("gap"))
  verdict = if has_gap {
    "unknown lower_bound={highest} reason=missing"
  } else {
    "exact peak={highest}"
  }

  expect send("PEAK {flight.name} {from} {to}") == "OK PEAK {flight.name} {from} {to} {verdict}"
}

test "whatever arrives and however often the power fails, the server matches a plain model" (
  events: Events,
) {
  with_server(() => {
    var flights = [ModelFlight { name: "k" }, ModelFlight { name: "k1" }]
    for event in events {
      match event {
        :deliver(is_second, slot) => {
          edit flight = flights[Int(is_second)]
          number = numbers[slot]
          time = 10 * number
          receipt = if flight.arrived.add(number) { "stored" } else { "duplicate" }
          expect send("DATA {flight.name} {number} {time} 1 {time % 7} {(time + 1) % 7}")
            == "OK DATA {flight.name} {number} {receipt}"
        }
        :end(is_second) => {
          edit flight = flights[Int(is_second)]
          receipt = if flight.has_ended { "duplicate" } else { "stored" }
          flight.has_ended = true
          expect send("END {flight.name} {total}") == "OK END {flight.name} {total} {receipt}"
        }
        :lose_power => {
          power_loss()
          start([])
        }
      }
    }

    for flight in flights {
      if flight.arrived.is_empty() and not flight.has_ended { continue }
      stage = if flight.has_ended { "incomplete" } else { "open" }
      count = flight.arrived.size
      expect send("STATUS {flight.name}")
        == "OK STATUS {flight.name} {stage} packets={count}/{if flight.has_ended { "{total}" } else { "?" }} readings={2 * count}"
      for _ in 0..5 {
        a = max(10 * numbers[Sim.below(6)] + Sim.below(4) - 1, 0)
        b = max(10 * numbers[Sim.below(6)] + Sim.below(4) - 1, 0)
        check_window(flight, min(a, b), max(a, b))
      }
    }
  })
}
