// Finds the peak load in a window, and decides whether it can be trusted.
part proofs/peaks

import ./gaps
import ./packets { Packet, PacketCount, Reading, Sequence }
import ./state { Flight, FlightName, State }
import ./timeline { Cursor, Gap, Window }

// Only a spell can be cut short by its window.
pub type Doubt = missing | conflict | window

// The reading is the highest that has arrived, or none if the window has none. If several are
// equal, it's the earliest.
pub type Peak = exact(Reading?) | unknown(lower_bound: Reading?, reason: Doubt)

pub fn find_peak(saved: State, name: FlightName, flight: Flight, window: Window) -> Peak {
  proved require flight == saved.summary(name)

  // **Peaks.** Whichever packets were lost, and whatever they held, the answer is true of the
  // flight.
  claim every sent: List<Packet> {
    if packets.is_flight(sent) and saved.holds_part_of(name, sent) {
      result.is_true_of(sent, window)
    }
  }

  claim if flight.is_disputed { result is :unknown(_, :conflict) }

  claim if not flight.is_disputed { result is :exact(_) | :unknown(_, :missing) }

  // It's exact whenever no missing packet could fall within the window, and only then.
  claim if saved.is_in_order(name) and not flight.is_disputed {
    (result is :exact(_)) == gaps.is_settled(saved, name, window)
  }

  // Exact or not, it's the highest reading that has arrived, and the earliest of any that tie.
  claim if saved.is_in_order(name) {
    is_highest(result.reading(), saved, name, window, packets.max_packets)
  }

  span = saved.span_around(name, window)
  var search = Search(window)
  for row in saved.packets_in(name, span) {
    invariant search.window == window
    invariant if saved.is_in_order(name) {
      gaps.is_walking(saved, name, span, search.cursor, _rest.rows_left())
    }

    invariant if saved.is_in_order(name) { has_searched(search, saved, name) }
    invariant every sent: List<Packet> {
      if packets.is_flight(sent) and saved.holds_part_of(name, sent) { search.is_right_for(sent) }
    }

    key = row.key()
    packet = row.value()
    prove key.0 == name and saved.has_row(key, packet)

    prove if saved.is_in_order(name) { gaps.is_next(saved, name, search.cursor, packet, window) }

    spec before = search
    search.add(packet)
    proof {
      if saved.is_in_order(name) { search_goes_on(before, search, packet, saved, name) }
    }
  }

  prove if saved.is_in_order(name) { gaps.is_finished(saved, name, search.cursor, window) }
  proof {
    if saved.is_in_order(name) { search_ends(search, saved, name) }
  }

  search.finish(flight.total, flight.is_disputed)
}

// Takes a flight's packets one at a time and in order, so a long flight needn't fit in memory.
type Search {
  window: Window,
  cursor: Cursor = Cursor {},
  highest: Reading? = none,
  has_gap: Bool = false,
}

fn Search.new(window: Window) -> Search {
  claim result.window == window
  claim every sent: List<Packet> { result.is_right_for(sent) }

  Search { window }
}

fn Search.add(edit self, packet: Packet) {
  claim @window == old @window
  claim @cursor == Cursor.past(packet)
  claim @has_gap == (old @has_gap or (old @cursor).gap_before(packet, @window) is not none)
  claim is_higher_of(@highest, old @highest, packet, @window)
  claim every sent: List<Packet> {
    if packets.is_flight(sent)
        and sent.get(packet.sequence) == packet
        and (old self).is_right_for(sent) {
      @is_right_for(sent)
    }
  }

  if @cursor.gap_before(packet, @window) is not none { @has_gap = true }
  @cursor = Cursor.past(packet)
  @highest = highest_of(@highest, packet, @window)
}

fn Search.finish(self, total: PacketCount?, is_disputed: Bool) -> Peak {
  claim if is_disputed { result is :unknown(_, :conflict) }
  claim every sent: List<Packet> {
    if packets.is_flight(sent) and (total is none or total == sent.size) and @is_right_for(sent) {
      result.is_true_of(sent, @window)
    }
  }

  if is_disputed { return :unknown(@highest, :conflict) }
  if @has_gap or @cursor.gap_at_end(total, @window) is not none {
    return :unknown(@highest, :missing)
  }

  :exact(@highest)
}

fn highest_of(so_far: Reading?, packet: Packet, window: Window) -> Reading? {
  claim is_higher_of(result, so_far, packet, window)

  var highest = so_far
  for index in 0..packet.samples.size {
    reading = packet.reading(index)
    if not window.has(reading.time) { continue }
    if highest is some(best) and best.tension >= reading.tension { continue }
    highest = reading
  }

  highest
}

// ## Terms for claims
// `sent` is everything that the sensor sent, including the packets that never arrived.

// An exact peak is a real reading that no other in the window exceeds. A lower bound is a real one.
pub spec fn Peak.is_true_of(self, sent: [Packet], window: Window) -> Bool {
  match self {
    :exact(highest) => is_real(highest, sent, window)
      and every i in 0..sent.size { tops(highest, sent[i], window) }
    :unknown(highest, _) => is_real(highest, sent, window)
  }
}

// Whether this is the highest reading in the window, of the saved packets below `limit`.
pub spec fn is_highest(
  highest: Reading?,
  saved: State,
  name: Text,
  window: Window,
  limit: Int,
) -> Bool {
  (if highest is some(best) {
    any number: Sequence {
      number < limit
        and saved.packet(name, number) is some(packet)
        and was_taken(best, packet, window)
    }
  })
    and every number: Sequence {
      if number < limit and saved.packet(name, number) is some(packet) {
        tops(highest, packet, window)
          and if highest is some(best) { is_first(best, packet, window) }
      }
    }
}

spec fn Search.is_right_for(self, sent: [Packet]) -> Bool {
  @cursor.is_in(sent)
    and is_real(@highest, sent, @window)
    and (@has_gap or every i in 0..@cursor.next { tops(@highest, sent[i], @window) })
}

spec fn is_real(highest: Reading?, sent: [Packet], window: Window) -> Bool {
  if highest is some(reading) {
    any i in 0..sent.size { was_taken(reading, sent[i], window) }
  }
}

// Whether `highest` is the higher of `so_far` and the packet's readings, and the first if they tie.
spec fn is_higher_of(highest: Reading?, so_far: Reading?, packet: Packet, window: Window) -> Bool {
  tops(highest, packet, window)
    and (highest == so_far
      or (highest is some(best)
        and was_taken(best, packet, window)
        and is_first(best, packet, window)
        and if so_far is some(earlier) { best.tension > earlier.tension }))
}

// Whether all that the packet read in the window before `best` is lower.
spec fn is_first(best: Reading, packet: Packet, window: Window) -> Bool {
  every i in 0..packet.samples.size {
    if window.from <= packet.true_time(i) < best.time { packet.samples[i] < best.tension }
  }
}

pub spec fn Peak.reading(self) -> Reading? {
  match self {
    :exact(highest) | :unknown(highest, _) => highest
  }
}

pub spec fn was_taken(reading: Reading, packet: Packet, window: Window) -> Bool {
  window.from <= reading.time <= window.to and any i in 0..packet.samples.size {
    reading.time == packet.true_time(i) and reading.tension == packet.samples[i]
  }
}

spec fn tops(highest: Reading?, packet: Packet, window: Window) -> Bool {
  every i in 0..packet.samples.size {
    if window.from <= packet.true_time(i) <= window.to {
      highest is some(reading) and packet.samples[i] <= reading.tension
    }
  }
}
