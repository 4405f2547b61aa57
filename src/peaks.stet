// Finds the peak load in a window, and decides whether it can be trusted.
import ./packets { Packet, PacketCount, Reading }
import ./timeline { Cursor, Window }

pub type Doubt = missing | conflict

// The reading is the highest that has arrived, or none if the window has none. If several are
// equal, it's the earliest.
pub type Peak = exact(Reading?) | unknown(lower_bound: Reading?, reason: Doubt)

// Takes a flight's packets one at a time and in order, so a long flight needn't fit in memory.
pub type Search {
  window: Window,
  cursor: Cursor = Cursor {},
  highest: Reading? = none,
  has_gap: Bool = false,
}

pub fn Search.new(window: Window) -> Search { Search { window } }

pub fn Search.add(edit self, packet: Packet) {
  if @cursor.gap_before(packet, @window) is not none { @has_gap = true }
  @cursor = Cursor.past(packet)
  @highest = highest_of(@highest, packet, @window)
}

pub fn Search.finish(self, total: PacketCount?, is_disputed: Bool) -> Peak {
  if is_disputed { return :unknown(@highest, :conflict) }
  if @has_gap or @cursor.gap_at_end(total, @window) is not none {
    return :unknown(@highest, :missing)
  }

  :exact(@highest)
}

fn highest_of(so_far: Reading?, packet: Packet, window: Window) -> Reading? {
  var highest = so_far
  for index in 0..packet.samples.size {
    reading = packet.reading(index)
    if not window.has(reading.time) { continue }
    if highest is some(best) and best.tension >= reading.tension { continue }
    highest = reading
  }

  highest
}
