// One batch of readings from the sensor, and when each of them was taken.

// Times are whole nanoseconds on the sensor's clock, so that placing a reading never rounds. The
// range is wide enough for a clock that counts from 1970.
pub const max_time = 4_000_000_000 * 1_000_000_000
pub const max_spacing = 86_400 * 1_000_000_000
pub const max_samples = 1_000
pub const max_packets = 1 << 32

pub type Time = Int where 0 <= it <= max_time
pub type Spacing = Int where 1 <= it <= max_spacing

// The protocol gives a time in seconds, so the units of this are nanoseconds.
pub type Seconds = Decimal(9)

// A sum of times from several flights' clocks. Three of them can outgrow an Int.
pub type TotalTime = i128 where it >= 0

// A flight's packets are numbered 0, 1, 2 and so on, in the order of their times.
pub type Sequence = Int where 0 <= it < max_packets
pub type PacketCount = Int where 0 <= it <= max_packets

// A slack line can read a little below zero.
pub type Newtons = Decimal(3)
pub type Tension = Newtons where -1_000_000_000 <= it <= 1_000_000_000

pub data Reading { time: Time, tension: Tension }

pub data Packet { sequence: Sequence, start: Time, spacing: Spacing, samples: List<Tension> }
  where 1 <= samples.size <= max_samples and start + (samples.size - 1) * spacing <= max_time

pub fn Packet.reading(self, index: Int) -> Reading {
  require 0 <= index < @samples.size

  claim result.time == @true_time(index) and result.tension == @samples[index]

  Reading { time: @start + index * @spacing, tension: @samples[index] }
}

pub fn Packet.last_time(self) -> Time { @reading(@samples.size - 1).time }

// Whether one sensor could have sent `packet` between its nearest neighbors by number. Readings
// go forward in time, so each packet that's missing in between needs a nanosecond of its own. The
// spacings don't matter, since the rate may change from any packet to the next.
pub fn fits_between(before: Packet?, packet: Packet, after: Packet?) -> Bool {
  fits_before = if before is some(earlier) {
    earlier.can_precede(packet)
  } else {
    packet.start >= packet.sequence
  }

  fits_after = if after is some(later) { packet.can_precede(later) } else { true }
  fits_before and fits_after
}

// Whether this could be one of a flight's `total` packets. Those after it need a nanosecond each
// too.
pub fn Packet.fits_in(self, total: PacketCount) -> Bool {
  0 <= total - 1 - @sequence <= max_time - @last_time()
}

fn Packet.can_precede(self, later: Packet) -> Bool {
  0 < later.sequence - @sequence <= later.start - @last_time()
}

// ## Terms for claims

pub spec fn Packet.true_time(self, index: Int) -> Int { @start + index * @spacing }

pub spec fn Packet.true_end(self) -> Int { @true_time(@samples.size - 1) }

// Readings go forward in time, so every packet takes at least a nanosecond. These three say whether
// that leaves room for the packets before this one, between it and a later one, and after it.
pub spec fn Packet.has_room_before(self) -> Bool { @start >= @sequence }

pub spec fn Packet.has_room_until(self, later: Packet) -> Bool {
  @sequence < later.sequence and @true_end() + (later.sequence - @sequence) <= later.start
}

pub spec fn Packet.has_room_after(self, total: Int) -> Bool {
  @sequence < total and @true_end() + (total - @sequence - 1) <= max_time
}

// Whether these could be all the packets that a sensor sent in one flight, at whatever rates.
pub spec fn is_flight(sent: [Packet]) -> Bool {
  every i in 0..sent.size {
    sent[i].sequence == i and every j in 0..i { sent[j].true_end() < sent[i].start }
  }
}

// A real flight's packets always leave room for each other.
pub proof fn flight_has_room(sent: [Packet]) {
  require is_flight(sent)

  claim every i in 0..sent.size {
    sent[i].has_room_before() and sent[i].has_room_after(sent.size)
  }

  claim every i in 0..sent.size {
    every j in 0..i { sent[j].has_room_until(sent[i]) }
  }

  prove every i in 0..sent.size {
    every j in 0..i { sent[j].has_room_until(sent[i]) }
  }
}
