// One batch of readings from the sensor, and when each of them was taken.

// Times are whole nanoseconds on the sensor's clock, so that placing a reading never rounds. The
// range is wide enough for a clock that counts from 1970.
pub const max_time = 4_000_000_000 * 1_000_000_000
pub const max_spacing = 86_400 * 1_000_000_000
pub const max_samples = 1_000

pub type Time = Int where 0 <= it <= max_time
pub type Spacing = Int where 1 <= it <= max_spacing

// A flight's packets are numbered 0, 1, 2 and so on, in the order of their times.
pub type Sequence = Int where 0 <= it < 1 << 32

// A slack line can read a little below zero.
pub type Newtons = Decimal(3)
pub type Tension = Newtons where -1_000_000_000 <= it <= 1_000_000_000

pub data Packet { sequence: Sequence, start: Time, spacing: Spacing, samples: List<Tension> }
  where 1 <= samples.size <= max_samples and start + (samples.size - 1) * spacing <= max_time
