// Judges a whole window, of one flight or several, against the line's load limit.
part proofs/verdicts, proofs/totals

import ./charts { Chart }
import ./gaps
import ./packets { Packet, Reading, Tension, Time, TotalTime }
import ./peaks { Doubt }
import ./spells { Finder, Spell, Thresholds }
import ./state { Flight, FlightName, FlightNames, State }
import ./timeline { Cursor, past_clock, Window }

pub data Figures { spells: Size = 0, duration: TotalTime = 0 }

pub type Verdict =
  | unknown(Doubt)
  | exceeded_at_least(Figures)
  | exceeded(Figures)
  | within
  | no_readings

// Gives one verdict on several flights. Returns none if the server hasn't heard of one of them.
pub fn judge_all(
  saved: State,
  names: FlightNames,
  thresholds: Thresholds,
  window: Window,
) -> Verdict? {
  claim (result is none) == any name in names { not saved.has_flight(name) }
  claim if saved.is_valid() and result is some(given) {
    given.is_due_for_all(saved, names, thresholds, window)
  }

  // These two answers hold whatever the other flights' packets do, so none is read for them.
  var flights = List<Flight>()
  for at, name in names {
    invariant flights.size == at
    invariant every i in 0..at {
      saved.has_flight(names[i]) and flights[i] == saved.summary(names[i])
    }

    flights.push(try saved.flight(name))
  }

  if flights.any(flight => flight.is_disputed) { return :unknown(:conflict) }

  var findings = Findings {}
  for at, name in names {
    invariant if saved.is_valid() {
      findings.matches(seen_total(saved, names[..at], thresholds, window))
    }

    findings = findings.plus(examine(saved, name, flights[at], thresholds, window))
  }

  findings.verdict()
}

// What a window holds, over any number of flights. A flight is empty if it has no reading there.
data Findings {
  figures: Figures = Figures {},
  has_gap: Bool = false,
  has_empty_flight: Bool = false,
}

fn Findings.plus(self, other: Findings) -> Findings {
  Findings {
    figures: @figures.plus(other.figures),
    has_gap: @has_gap or other.has_gap,
    has_empty_flight: @has_empty_flight or other.has_empty_flight,
  }
}

fn Figures.plus(self, other: Figures) -> Figures {
  Figures {
    spells: Size.of(@spells + other.spells)
      else panic("a request names at most 600 flights, of under 2^42 readings each"),
    duration: @duration.checked_add(other.duration)
      else panic("a request names at most 600 flights, of under 2^62 nanoseconds each"),
  }
}

fn Findings.verdict(self) -> Verdict {
  if @figures.spells > 0 {
    return if @has_gap { :exceeded_at_least(@figures) } else { :exceeded(@figures) }
  }

  if @has_gap { return :unknown(:missing) }
  if @has_empty_flight { :no_readings } else { :within }
}

// Walks one flight's window.
fn examine(
  saved: State,
  name: FlightName,
  flight: Flight,
  thresholds: Thresholds,
  window: Window,
) -> Findings {
  proved require flight == saved.summary(name)

  claim if saved.is_in_order(name) {
    result.matches(total_in(charts.seen(saved, name), thresholds, window))
  }

  spec chart = charts.seen(saved, name)
  span = saved.span_around(name, window)
  var tally = Tally { finder: Finder { thresholds, window } }, cursor = Cursor {}
  for row in saved.packets_in(name, span) {
    invariant tally.finder.thresholds == thresholds and tally.finder.window == window
    invariant if saved.is_in_order(name) {
      gaps.is_walking(saved, name, span, cursor, _rest.rows_left())
    }

    invariant if saved.is_in_order(name) { tally.is_at(chart, cursor.first_time()) }

    key = row.key()
    packet = row.value()
    prove key.0 == name and saved.has_row(key, packet)
    prove if saved.is_in_order(name) { gaps.is_next(saved, name, cursor, packet, window) }
    proof {
      if saved.is_in_order(name) {
        counts_up_to_packet(saved, name, thresholds, window, cursor, packet)
      }
    }

    if cursor.gap_before(packet, window) is not none { tally.add_gap() }
    for index in 0..packet.samples.size {
      invariant tally.finder.thresholds == thresholds and tally.finder.window == window
      invariant if saved.is_in_order(name) { tally.is_at(chart, charts.time_past(packet, index)) }

      proof {
        if saved.is_in_order(name) {
          counts_reading(saved, name, thresholds, window, packet, index)
        }
      }

      reading = packet.reading(index)
      if window.has(reading.time) { tally.add(reading) }
    }

    cursor = Cursor.past(packet)
  }

  prove if saved.is_in_order(name) { gaps.is_finished(saved, name, cursor, window) }
  proof {
    if saved.is_in_order(name) { counts_up_to_end(saved, name, thresholds, window, cursor) }
  }

  if cursor.gap_at_end(flight.total, window) is not none { tally.add_gap() }
  tally.finish()
}

// Takes the window's readings and gaps in order of time. It keeps no spell once it has ended.
type Tally {
  finder: Finder,
  figures: Figures = Figures {},
  has_reading: Bool = false,
  has_gap: Bool = false,

  // A gap doesn't release the line, since the missing packets could join the spells around it.
  is_released: Bool = true,
}

fn Tally.add(edit self, reading: Reading) {
  claim @finder.thresholds == old @finder.thresholds and @finder.window == old @finder.window
  claim every count: Count {
    if (old self).matches(count) and @finder.window.has(reading.time) {
      @matches(count.after_reading(reading.time, reading.tension, @finder.thresholds))
    }
  }

  @has_reading = true
  if reading.tension <= @finder.thresholds.release {
    @is_released = true
  } else if reading.tension > @finder.thresholds.limit and @is_released {
    @is_released = false
    @figures.spells += 1
  }

  @add_duration(@finder.add(reading))
}

fn Tally.add_gap(edit self) {
  @has_gap = true
  @add_duration(@finder.end_run(:missing))
}

fn Tally.add_duration(edit self, ended: Spell?) {
  spell = ended else return
  @figures.duration = Time.of(@figures.duration + spell.last - spell.first)
    else panic("a flight's readings are in order, so its spells don't overlap")
}

fn Tally.finish(edit self) -> Findings {
  claim every count: Count {
    if (old self).matches(count) { result.matches(count.total()) }
  }

  @add_duration(@finder.end_run(none))
  Findings { figures: @figures, has_gap: @has_gap, has_empty_flight: not @has_reading }
}

// ## Terms for claims

// Whether this is the verdict that README.md's table gives, for what has arrived.
pub spec fn Verdict.is_due(
  self,
  saved: State,
  name: Text,
  thresholds: Thresholds,
  window: Window,
) -> Bool {
  if saved.is_disputed(name) { return self is :unknown(:conflict) }
  @fits(total_in(charts.seen(saved, name), thresholds, window))
}

pub spec fn Verdict.is_due_for_all(
  self,
  saved: State,
  names: [FlightName],
  thresholds: Thresholds,
  window: Window,
) -> Bool {
  if names.any(name => saved.is_disputed(name)) { return self is :unknown(:conflict) }
  @fits(seen_total(saved, names, thresholds, window))
}

// The table's rows, after the one for a dispute.
spec fn Verdict.fits(self, total: Total) -> Bool {
  if total.spells > 0 and total.has_gap {
    return self is :exceeded_at_least(figures) and total.has_figures(figures)
  }

  if total.spells > 0 {
    return self is :exceeded(figures) and total.has_figures(figures)
  }

  if total.has_gap { return self is :unknown(:missing) }
  if total.has_empty_flight { self is :no_readings } else { self is :within }
}

// `sent` is everything that the sensor sent, including the packets that never arrived.
pub spec fn Verdict.is_true_of(
  self,
  sent: [Packet],
  thresholds: Thresholds,
  window: Window,
) -> Bool {
  real = total_in(charts.flown(sent), thresholds, window)
  match self {
    :unknown(_) => true
    :exceeded_at_least(figures) =>
      figures.spells <= real.spells and figures.duration <= real.duration
    :exceeded(figures) => real.has_figures(figures)
    :no_readings => real.has_empty_flight
    :within => not real.has_empty_flight and keeps_to_limit(sent, thresholds, window)
  }
}

spec fn keeps_to_limit(sent: [Packet], thresholds: Thresholds, window: Window) -> Bool {
  every packet in sent {
    every i in 0..packet.samples.size {
      if window.from <= packet.true_time(i) <= window.to { packet.samples[i] <= thresholds.limit }
    }
  }
}

// `flown` has what the sensor sent in each flight.
pub spec fn Verdict.is_true_of_all(
  self,
  flown: [List<Packet>],
  thresholds: Thresholds,
  window: Window,
) -> Bool {
  real = real_total(flown, thresholds, window)
  match self {
    :unknown(_) => true
    :exceeded_at_least(figures) =>
      figures.spells <= real.spells and figures.duration <= real.duration
    :exceeded(figures) => real.has_figures(figures)
    :within => every sent in flown { @is_true_of(sent, thresholds, window) }
    :no_readings => flown.any(sent => @is_true_of(sent, thresholds, window))
      and every sent in flown { keeps_to_limit(sent, thresholds, window) }
  }
}

// Whether what's saved under each name is part of the real flight that's in the same place.
pub spec fn holds_parts_of(saved: State, names: [FlightName], flown: [List<Packet>]) -> Bool {
  flown.size == names.size and every i in 0..names.size {
    packets.is_flight(flown[i]) and saved.holds_part_of(names[i], flown[i])
  }
}

// What a whole window holds, over any number of flights.
spec data Total { spells: Int, duration: Int, has_gap: Bool, has_empty_flight: Bool }

spec fn Total.has_figures(self, figures: Figures) -> Bool {
  figures.spells == @spells and figures.duration == @duration
}

spec fn Findings.matches(self, total: Total) -> Bool {
  total.has_figures(@figures)
    and @has_gap == total.has_gap
    and @has_empty_flight == total.has_empty_flight
}

spec fn seen_total(
  saved: State,
  names: [FlightName],
  thresholds: Thresholds,
  window: Window,
) -> Total {
  sum_of(names.map(name => total_in(charts.seen(saved, name), thresholds, window)))
}

spec fn real_total(flown: [List<Packet>], thresholds: Thresholds, window: Window) -> Total {
  sum_of(flown.map(sent => total_in(charts.flown(sent), thresholds, window)))
}

spec fn sum_of(totals: [Total]) -> Total {
  Total {
    spells: totals.sum(total => total.spells),
    duration: totals.sum(total => total.duration),
    has_gap: totals.any(total => total.has_gap),
    has_empty_flight: totals.any(total => total.has_empty_flight),
  }
}

spec fn total_in(chart: Chart, thresholds: Thresholds, window: Window) -> Total {
  count_until(chart, thresholds, window, past_clock + 1).total()
}

// Readings that are all above the release. They're a spell if one is above the limit.
spec data Run { first: Int, last: Int, is_spell: Bool }

// What one flight's window holds up to some instant. A run is counted once it's closed.
spec data Count {
  spells: Int = 0,
  duration: Int = 0,
  run: Run? = none,
  may_join: Bool = false,  // whether a spell has been counted since the last release
  has_reading: Bool = false,
  has_gap: Bool = false,
}

spec fn count_until(chart: Chart, thresholds: Thresholds, window: Window, until: Int) -> Count {
  opaque

  claim result.spells >= 0

  if until <= 0 { return Count {} }
  time = until - 1
  earlier = count_until(chart, thresholds, window, time)
  if not window.from <= time <= window.last_time() { return earlier }
  match chart.at(time) {
    :reading(tension) => earlier.after_reading(time, tension, thresholds)
    :missing => earlier.after_gap()
    :blank => earlier
  }
}

spec fn Count.after_reading(self, time: Int, tension: Tension, thresholds: Thresholds) -> Count {
  if tension <= thresholds.release {
    return Count { ..@closed(), may_join: false, has_reading: true }
  }

  run = @run else Run { first: time, last: time, is_spell: false }
  is_spell = run.is_spell or tension > thresholds.limit
  Count { ..self, run: Run { first: run.first, last: time, is_spell }, has_reading: true }
}

spec fn Count.after_gap(self) -> Count { Count { ..@closed(), has_gap: true } }

spec fn Count.closed(self) -> Count {
  if @run is some(run) and run.is_spell {
    spells = if @may_join { @spells } else { @spells + 1 }
    Count { ..self, spells, duration: @duration + run.last - run.first, run: none, may_join: true }
  } else {
    Count { ..self, run: none }
  }
}

// The window's total, if nothing more is in it.
spec fn Count.total(self) -> Total {
  Total {
    spells: @closed().spells,
    duration: @closed().duration,
    has_gap: @has_gap,
    has_empty_flight: not @has_reading,
  }
}
