// A plain model of peaks, the record and its gaps. It's written from SPEC.md, and calls nothing of
// the server's.
import sim
import ../helpers/in_memory { ask, received, seconds }
import ./flights { Batch, fly, Sent, Small }

type Delivery = packet(Small) | end

// Whether packet `number` could have a reading at `time`, going only by the packets that arrived.
fn could_be_at(flight: [Sent], arrived: Set<Int>, number: Int, time: Int) -> Bool {
  arrived.all(other => flight[other].times.all(t => if other < number {
    t < time
  } else {
    t > time
  }))
}

test "whatever is lost, repeated or reordered, the answers match a plain model" (
  batches: [Batch; 4],
  deliveries: List<Delivery>,
) {
  flight = fly(batches)
  var arrived = Set<Int>(), has_ended = false, datagrams = List<Text>()
  for delivery in deliveries {
    match delivery {
      :packet(number) => {
        _ = arrived.add(number)
        datagrams.push(flight[number].datagram)
      }
      :end => {
        has_ended = true
        datagrams.push("END k 4")
      }
    }
  }

  if datagrams.is_empty() { return }
  saved = received(datagrams.map(datagram => datagram[..]))

  // Before the end arrives, there may be a fifth packet for all that the server knows.
  missing = List.filled_by(if has_ended { 4 } else { 5 }, i => i).filter(i => not arrived.has(i))
  for _ in 0..10 {
    from = Sim.below(30)
    to = from + Sim.below(20)
    window = "{seconds(from)} {seconds(to)}"

    var seen = List<(Int, Int)>(), is_unknown = false
    for time in from..=to {
      if missing.any(number => could_be_at(flight, arrived, number, time)) { is_unknown = true }
      for number in arrived {
        if flight[number].times.find(time) is some(i) { seen.push((time, flight[number].loads[i])) }
      }
    }

    best = seen.min_by(((time, load)) => (-load, time))
    highest = if best is some((time, load)) { "{load} at={seconds(time)}" } else { "none" }
    expect ask(saved, "PEAK k {window}")
      == if is_unknown {
        "unknown lower_bound={highest} reason=missing"
      } else {
        "exact peak={highest}"
      }

    record = ask(saved, "RECORD k {window}")
    lines = record.lines()
    expect lines[1..].filter(line => not line.starts_with("gap")).join("\n")
      == (seen.map(((time, load)) => "{seconds(time)} {load}") + ["done"]).join("\n")
    expect record.contains("gap") == is_unknown
    expect ask(saved, "GAPS k {window}") == lines.filter(line => not line[0].is_digit()).join("\n")
  }
}
