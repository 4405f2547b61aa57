// Makes up flights for the plain models. Their times are a few nanoseconds, so that windows often
// begin or end right at the edge of a packet or a gap.
import ../helpers/in_memory { seconds }

pub type Small = Int where 0 <= it <= 3

pub data Batch { pause: Small, slowness: Small, loads: [Small; 3], is_short: Bool }

pub data Sent { datagram: Text, times: List<Int>, loads: List<Int> }

pub fn fly(batches: [Batch]) -> List<Sent> {
  var flight = List<Sent>(), free_from = 0
  for number, batch in batches {
    start = free_from + batch.pause
    spacing = batch.slowness + 1
    loads = batch.loads[..if batch.is_short { 1 } else { 3 }].map(load => Int(load))
    times = List.filled_by(loads.size, i => start + i * spacing)
    words = loads.map(load => "{load}").join(" ")
    flight.push(Sent {
      datagram: "DATA k {number} {seconds(start)} {seconds(spacing)} {words}",
      times,
      loads,
    })

    free_from = times[times.size - 1] + 1
  }

  flight
}
