// Finds the peak load in a window, and decides whether it can be trusted.
import ./packets { Packet, PacketCount, Reading }
import ./timeline { Cursor, Window }

// Only a spell can be cut short by its window.
pub type Doubt = missing | conflict | window

// The reading is the highest that has arrived, or none if the window has none. If several are
// equal, it's the earliest.
pub type Peak = exact(Reading?) | unknown(lower_bound: Reading?, reason: Doubt)

// Takes a flight's packets one at a time and in order, so a long flight needn't fit in memory.
pub type Search {
  pub readonly window: Window,
  pub readonly cursor: Cursor = Cursor {},
  pub readonly highest: Reading? = none,
  pub readonly has_gap: Bool = false,
}

pub fn Search.new(window: Window) -> Search {
  claim result.window == window
  claim every sent: List<Packet> { result.is_right_for(sent) }

  Search { window }
}

pub fn Search.add(edit self, packet: Packet) {
  claim @window == old @window
  claim @cursor == Cursor.past(packet)
  claim @has_gap == (old @has_gap or (old @cursor).gap_before(packet, @window) is not none)
  claim is_higher_of(@highest, old @highest, packet, @window)
  claim every sent: List<Packet> {
    if packets.is_flight(sent)
        and sent.get(packet.sequence) == packet
        and (old self).is_right_for(sent) {
      @is_right_for(sent)
    }
  }

  if @cursor.gap_before(packet, @window) is not none { @has_gap = true }
  @cursor = Cursor.past(packet)
  @highest = highest_of(@highest, packet, @window)
}

pub fn Search.finish(self, total: PacketCount?, is_disputed: Bool) -> Peak {
  claim if is_disputed { result is :unknown(_, :conflict) }
  claim every sent: List<Packet> {
    if packets.is_flight(sent) and (total is none or total == sent.size) and @is_right_for(sent) {
      result.is_true_of(sent, @window)
    }
  }

  if is_disputed { return :unknown(@highest, :conflict) }
  if @has_gap or @cursor.gap_at_end(total, @window) is not none {
    return :unknown(@highest, :missing)
  }

  :exact(@highest)
}

fn highest_of(so_far: Reading?, packet: Packet, window: Window) -> Reading? {
  claim tops(result, packet, window)
  claim if so_far is some(earlier) { result is some(best) and best.tension >= earlier.tension }
  claim result == so_far or (result is some(best) and was_taken(best, packet, window))
  claim is_higher_of(result, so_far, packet, window)

  var highest = so_far
  for index in 0..packet.samples.size {
    reading = packet.reading(index)
    if not window.has(reading.time) { continue }
    if highest is some(best) and best.tension >= reading.tension { continue }
    highest = reading
  }

  highest
}

// ## Terms for claims
// `sent` is everything that the sensor sent, including the packets that never arrived.

// An exact peak is a real reading that no other in the window exceeds. A lower bound is a real one.
pub spec fn Peak.is_true_of(self, sent: [Packet], window: Window) -> Bool {
  match self {
    :exact(highest) => is_real(highest, sent, window)
      and every i in 0..sent.size { tops(highest, sent[i], window) }
    :unknown(highest, _) => is_real(highest, sent, window)
  }
}

pub spec fn Search.is_right_for(self, sent: [Packet]) -> Bool {
  @cursor.is_in(sent)
    and is_real(@highest, sent, @window)
    and (@has_gap or every i in 0..@cursor.next { tops(@highest, sent[i], @window) })
}

spec fn is_real(highest: Reading?, sent: [Packet], window: Window) -> Bool {
  if highest is some(reading) {
    any i in 0..sent.size { was_taken(reading, sent[i], window) }
  }
}

// Whether `highest` is the higher of `so_far` and the packet's readings, and the first if they tie.
pub spec fn is_higher_of(
  highest: Reading?,
  so_far: Reading?,
  packet: Packet,
  window: Window,
) -> Bool {
  tops(highest, packet, window)
    and (highest == so_far
      or (highest is some(best)
        and was_taken(best, packet, window)
        and is_first(best, packet, window)
        and if so_far is some(earlier) { best.tension > earlier.tension }))
}

// Whether all that the packet read in the window before `best` is lower.
pub spec fn is_first(best: Reading, packet: Packet, window: Window) -> Bool {
  every i in 0..packet.samples.size {
    if window.from <= packet.true_time(i) < best.time { packet.samples[i] < best.tension }
  }
}

pub spec fn Peak.reading(self) -> Reading? {
  match self {
    :exact(highest) | :unknown(highest, _) => highest
  }
}

pub spec fn was_taken(reading: Reading, packet: Packet, window: Window) -> Bool {
  window.from <= reading.time <= window.to and any i in 0..packet.samples.size {
    reading.time == packet.true_time(i) and reading.tension == packet.samples[i]
  }
}

pub spec fn tops(highest: Reading?, packet: Packet, window: Window) -> Bool {
  every i in 0..packet.samples.size {
    if window.from <= packet.true_time(i) <= window.to {
      highest is some(reading) and packet.samples[i] <= reading.tension
    }
  }
}
