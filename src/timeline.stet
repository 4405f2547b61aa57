// Finds the stretches of a flight where packets are missing. Only a skipped number makes a gap. The
// time between two packets says nothing, because the sensor's rate changes.
import ./packets { Packet, PacketCount, Sequence, Time }

// Both ends are included.
pub data Window { from: Time, to: Time } where from <= to

pub const whole_flight = Window { from: 0, to: packets.max_time }

pub fn Window.has(self, time: Time) -> Bool { @from <= time <= @to }

// Adds a nanosecond before the window, so that a walk begins with a reading that's outside it.
pub fn Window.with_lead_in(self) -> Window { Window { from: max(@from - 1, 0), to: @to } }

// A run of missing packets, whose readings could be at any time between two that have arrived.
pub data Gap {
  first: PacketCount,
  last: Sequence?,  // none if the flight hasn't ended
  after: Time?,     // none at the start of the flight
  before: Time?,    // none at its end
}

// The first time at which a missing reading could be, or none if the clock has run out.
pub fn Gap.earliest(self) -> Time? {
  if @after is some(time) { Time.of(time + 1) } else { 0 }
}

fn Gap.touches(self, window: Window) -> Bool {
  if @after is some(time) and time >= window.to { return false }
  if @before is some(time) and time <= window.from { return false }
  true
}

// How far a walk through a flight's packets has got. It may begin at any packet that starts no
// later than the window does, since what it skips is then outside the window.
pub data Cursor { next: PacketCount = 0, latest: Time? = none }

pub fn Cursor.past(packet: Packet) -> Cursor {
  Cursor { next: packet.sequence + 1, latest: packet.last_time() }
}

// Returns the gap between here and the next packet that has arrived, if it touches the window.
pub fn Cursor.gap_before(self, packet: Packet, window: Window) -> Gap? {
  // There's a gap exactly if a number was skipped, and the window reaches between the two readings.
  claim (result is not none)
    == (packet.sequence > @next and window.from < packet.start and @precedes(window.to))

  if packet.sequence <= @next { return none }
  gap = Gap { first: @next, last: packet.sequence - 1, after: @latest, before: packet.start }
  if gap.touches(window) { gap } else { none }
}

// The same for the rest of the flight. Until its total is known, more packets may always follow.
pub fn Cursor.gap_at_end(self, total: PacketCount?, window: Window) -> Gap? {
  spec has_ended = total is some(count) and count <= @next
  spec reaches_it = @precedes(if total is none { window.to } else { window.last_time() })
  claim (result is not none) == (not has_ended and reaches_it)

  var gap = Gap { first: @next, last: none, after: @latest, before: none }
  if total is some(count) {
    if count <= @next { return none }
    gap.last = count - 1

    // The end says that these packets were sent. So a window that runs to the end takes them in,
    // even if the first version saved an end that leaves them no time on the clock.
    if window.to == packets.max_time { return gap }
  }

  if gap.touches(window) { gap } else { none }
}

// ## Terms for claims

// A packet that an end counts has to be somewhere. So claims have one more instant after the clock
// runs out, which is only in a window that runs to the end.
pub const past_clock = packets.max_time + 1
pub type Instant = Int where 0 <= it <= past_clock

pub spec fn Window.last_time(self) -> Int {
  if @to == packets.max_time { past_clock } else { @to }
}

pub spec fn Gap.has_packet(self, number: Int) -> Bool {
  @first <= number and if @last is some(last) { number <= last }
}

pub spec fn Gap.first_time(self) -> Int {
  if @after is some(time) { time + 1 } else { 0 }
}

pub spec fn Gap.last_time(self) -> Int {
  if @before is some(time) { return time - 1 }
  if @last is none { packets.max_time } else { past_clock }
}

pub spec fn Gap.reaches(self, window: Window) -> Bool {
  max(@first_time(), window.from) <= min(@last_time(), window.last_time())
}

pub spec fn Cursor.first_time(self) -> Int {
  if @latest is some(time) { time + 1 } else { 0 }
}

spec fn Cursor.precedes(self, time: Int) -> Bool {
  if @latest is some(latest) { latest < time }
}

// Whether this is a place in the flight whose packets were `sent`.
pub spec fn Cursor.is_in(self, sent: [Packet]) -> Bool {
  match @latest {
    none => @next == 0
    some(time) => 1 <= @next <= sent.size and time == sent[@next - 1].true_end()
  }
}
