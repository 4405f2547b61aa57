// Judges a whole window against the line's load limit.
import ./packets { Reading, Time }
import ./peaks { Doubt }
import ./spells { Finder, Spell, Thresholds }
import ./state { Flight, FlightName, State }
import ./timeline { Cursor, Window }

pub data Figures { spells: Size = 0, duration: Time = 0 }

pub type Verdict =
  | unknown(Doubt)
  | exceeded_at_least(Figures)
  | exceeded(Figures)
  | within
  | no_readings

pub fn judge(
  saved: State,
  name: FlightName,
  flight: Flight,
  thresholds: Thresholds,
  window: Window,
) -> Verdict {
  if flight.is_disputed { return :unknown(:conflict) }

  span = saved.span_around(name, window)
  var tally = Tally { finder: Finder { thresholds, window } }, cursor = Cursor {}
  for row in saved.packets_in(name, span) {
    packet = row.value()
    if cursor.gap_before(packet, window) is not none { tally.add_gap() }
    for index in 0..packet.samples.size {
      reading = packet.reading(index)
      if window.has(reading.time) { tally.add(reading) }
    }

    cursor = Cursor.past(packet)
  }

  if cursor.gap_at_end(flight.total, window) is not none { tally.add_gap() }
  tally.finish()
}

// Takes the window's readings and gaps in order of time. It keeps no spell once it has ended.
type Tally {
  finder: Finder,
  figures: Figures = Figures {},
  has_reading: Bool = false,
  has_gap: Bool = false,

  // A gap doesn't release the line, since the missing packets could join the spells around it.
  is_released: Bool = true,
}

fn Tally.add(edit self, reading: Reading) {
  @has_reading = true
  if reading.tension <= @finder.thresholds.release {
    @is_released = true
  } else if reading.tension > @finder.thresholds.limit and @is_released {
    @is_released = false
    @figures.spells += 1
  }

  @add_duration(@finder.add(reading))
}

fn Tally.add_gap(edit self) {
  @has_gap = true
  @add_duration(@finder.end_run(:missing))
}

fn Tally.add_duration(edit self, ended: Spell?) {
  spell = ended else return
  @figures.duration = Time.of(@figures.duration + spell.last - spell.first)
    else panic("a flight's readings are in order, so its spells don't overlap")
}

fn Tally.finish(edit self) -> Verdict {
  @add_duration(@finder.end_run(none))
  if @figures.spells > 0 {
    return if @has_gap { :exceeded_at_least(@figures) } else { :exceeded(@figures) }
  }

  if @has_gap { return :unknown(:missing) }
  if @has_reading { :within } else { :no_readings }
}
