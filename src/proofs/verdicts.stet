// Why a tally keeps up with its window's count, and why the real flight's count is no lower.
part of verdicts

// Whether the tally has taken in just what the chart has before `until`.
spec fn Tally.is_at(self, chart: Chart, until: Int) -> Bool {
  @matches(count_until(chart, @finder.thresholds, @finder.window, until))
}

spec fn Tally.matches(self, count: Count) -> Bool {
  @figures.spells == count.closed().spells
    and @figures.duration == count.duration
    and @is_released == not count.closed().may_join
    and @has_gap == count.has_gap
    and @has_reading == count.has_reading
    and match @finder.run {
      none => count.run is none
      some(run) => count.run == Run {
        first: run.first,
        last: run.last,
        is_spell: run.highest.tension > @finder.thresholds.limit,
      }
    }
}

// A stretch with no readings counts once, however long it is.
proof fn counts_stretch(
  chart: Chart,
  thresholds: Thresholds,
  window: Window,
  from: Int,
  until: Int,
  has_gap: Bool,
) {
  spec first = max(from, window.from)
  spec end = min(until, window.last_time() + 1)

  require 0 <= from <= until
  require every time in first..end {
    chart.at(time) is :blank or (has_gap and chart.at(time) is :missing)
  }

  require if has_gap and first < end { chart.at(first) is :missing }

  decreases until

  spec before = count_until(chart, thresholds, window, from)
  claim count_until(chart, thresholds, window, until)
    == if has_gap and first < end { before.after_gap() } else { before }

  if from < until {
    counts_stretch(chart, thresholds, window, from, until - 1, has_gap)
  }
}

proof fn counts_up_to_packet(
  saved: State,
  name: Text,
  thresholds: Thresholds,
  window: Window,
  cursor: Cursor,
  packet: Packet,
) {
  require saved.is_in_order(name), gaps.is_next(saved, name, cursor, packet, window)

  spec chart = charts.seen(saved, name)
  spec before = count_until(chart, thresholds, window, cursor.first_time())
  spec has_gap = cursor.gap_before(packet, window) is not none
  claim count_until(chart, thresholds, window, packet.start)
    == if has_gap { before.after_gap() } else { before }

  if window.from < packet.start { charts.sees_between(saved, name, cursor, packet) }
  counts_stretch(chart, thresholds, window, cursor.first_time(), packet.start, has_gap)
}

proof fn counts_reading(
  saved: State,
  name: Text,
  thresholds: Thresholds,
  window: Window,
  packet: Packet,
  index: Int,
) {
  require saved.is_in_order(name), saved.packet(name, packet.sequence) == packet
  require 0 <= index < packet.samples.size

  spec chart = charts.seen(saved, name)
  spec from = charts.time_past(packet, index)
  spec before = count_until(chart, thresholds, window, from)
  spec reading = packet.reading(index)
  claim count_until(chart, thresholds, window, charts.time_past(packet, index + 1))
    == if window.has(reading.time) {
      before.after_reading(reading.time, reading.tension, thresholds)
    } else {
      before
    }

  charts.sees_reading(saved, name, packet, index)
  counts_stretch(chart, thresholds, window, from, reading.time, false)
}

proof fn counts_up_to_end(
  saved: State,
  name: Text,
  thresholds: Thresholds,
  window: Window,
  cursor: Cursor,
) {
  require saved.is_in_order(name), gaps.is_finished(saved, name, cursor, window)

  spec chart = charts.seen(saved, name)
  spec before = count_until(chart, thresholds, window, cursor.first_time())
  spec has_gap = cursor.gap_at_end(saved.total(name), window) is not none
  claim count_until(chart, thresholds, window, past_clock + 1)
    == if has_gap { before.after_gap() } else { before }

  if cursor.first_time() <= window.last_time() { charts.sees_end(saved, name, cursor) }
  counts_stretch(chart, thresholds, window, cursor.first_time(), past_clock + 1, has_gap)
}

// ## The real flight

// Whether nothing that comes from `time` on could put this count ahead of the real one.
spec fn Count.trails(self, real: Count, time: Int) -> Bool {
  // The real flight's current spell may still be to come in this count.
  lead = if real.closed().may_join and not @closed().may_join { 1 } else { 0 }

  // A gap may have closed part of it here, too.
  closed_early = if real.run is some(whole) and whole.is_spell {
    (if @run is some(run) { run.first } else { whole.last }) - whole.first
  } else {
    0
  }

  (@has_gap or self == real)
    and @closed().spells + lead <= real.closed().spells
    and @duration <= real.duration + closed_early
    and (if real.run is some(whole) { whole.first <= whole.last < time })
    and if @run is some(run) {
      real.run is some(whole)
        and whole.first <= run.first <= run.last
        and run.last == whole.last
        and (whole.is_spell or not run.is_spell)
    }
}

proof fn part_trails_whole(
  part: Chart,
  whole: Chart,
  thresholds: Thresholds,
  window: Window,
  until: Int,
) {
  require part.is_part_of(whole)

  claim count_until(part, thresholds, window, until)
    .trails(count_until(whole, thresholds, window, until), until)

  if until > 0 {
    part_trails_whole(part, whole, thresholds, window, until - 1)
  }
}

proof fn overload_is_counted(
  chart: Chart,
  thresholds: Thresholds,
  window: Window,
  time: Int,
  until: Int,
) {
  spec count = count_until(chart, thresholds, window, until)
  claim count.spells >= (if count.may_join { 1 } else { 0 })
  claim if window.from <= time <= window.to
      and time < until
      and chart.at(time) is :reading(tension)
      and tension > thresholds.limit {
    count.closed().spells > 0
  }

  if until > 0 {
    overload_is_counted(chart, thresholds, window, time, until - 1)
  }
}

proof fn verdict_is_true(
  verdict: Verdict,
  saved: State,
  name: Text,
  thresholds: Thresholds,
  window: Window,
  sent: [Packet],
) {
  require saved.is_in_order(name), packets.is_flight(sent), saved.holds_part_of(name, sent)
  require verdict.is_due(saved, name, thresholds, window)

  claim verdict.is_true_of(sent, thresholds, window)

  spec flown = charts.flown(sent)
  charts.seen_is_part_of_flown(saved, name, sent)
  part_trails_whole(charts.seen(saved, name), flown, thresholds, window, past_clock + 1)
  if verdict is :within { no_spell_means_within(sent, thresholds, window) }
}

proof fn no_spell_means_within(sent: [Packet], thresholds: Thresholds, window: Window) {
  spec flown = charts.flown(sent)

  require packets.is_flight(sent), total_in(flown, thresholds, window).spells <= 0

  claim keeps_to_limit(sent, thresholds, window)

  prove every number in 0..sent.size {
    every index in 0..sent[number].samples.size {
      if window.from <= sent[number].true_time(index) <= window.to {
        sent[number].samples[index] <= thresholds.limit
      }
    }
  } by {
    charts.flown_has_reading(sent, number, index)
    overload_is_counted(flown, thresholds, window, sent[number].true_time(index), past_clock + 1)
  }
}
