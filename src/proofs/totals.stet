// Why the verdicts on single flights add up to the one that's due for a list, in any order, and why
// that's true of the real flights.
part of verdicts

spec fn Count.plus(self, other: Count) -> Count {
  Count {
    spells: @spells + other.spells,
    duration: @duration + other.duration,
    has_reading: @has_reading and other.has_reading,
    has_gap: @has_gap or other.has_gap,
  }
}

// No time is counted without a spell, so a verdict that has no figures leaves nothing out.
spec fn Count.is_sane(self) -> Bool {
  @spells > 0 or (@spells == 0 and @duration == 0 and not @may_join)
}

proof fn count_is_sane(chart: Chart, thresholds: Thresholds, window: Window, until: Int) {
  claim count_until(chart, thresholds, window, until).is_sane()

  if until > 0 { count_is_sane(chart, thresholds, window, until - 1) }
}

proof fn total_grows(
  saved: State,
  names: [FlightName],
  thresholds: Thresholds,
  window: Window,
  at: Int,
) {
  require 0 <= at < names.size

  spec before = seen_total(saved, names[..at], thresholds, window)
  spec count = count_of(charts.seen(saved, names[at]), thresholds, window)
  claim seen_total(saved, names[..at + 1], thresholds, window) == before.plus(count)
  claim before.is_sane() and count.is_sane()

  count_is_sane(charts.seen(saved, names[at]), thresholds, window, past_clock + 1)
  if at > 0 { total_grows(saved, names, thresholds, window, at - 1) }
}

// **The order of the names never changes the verdict.**
pub proof fn order_is_ignored(
  saved: State,
  a: [FlightName],
  on_a: Verdict,
  b: [FlightName],
  on_b: Verdict,
  thresholds: Thresholds,
  window: Window,
) {
  require is_permutation(a, b)
  require on_a.is_due_for_all(saved, a, thresholds, window)
  require on_b.is_due_for_all(saved, b, thresholds, window)

  claim on_a == on_b

  // The prover knows that reordering keeps a sum. This carries over a dispute, a gap or a reading.
  permutation_has_same_items(a, b)
}

// **A list of one flight gets that flight's own verdict.**
pub proof fn one_is_judged_alone(
  verdict: Verdict,
  saved: State,
  names: [FlightName],
  thresholds: Thresholds,
  window: Window,
) {
  require saved.is_valid(), names.size == 1
  require verdict.is_due_for_all(saved, names, thresholds, window)

  claim verdict.is_due(saved, names[0], thresholds, window)
  claim every sent: List<Packet> {
    if packets.is_flight(sent) and saved.holds_part_of(names[0], sent) {
      verdict.is_true_of(sent, thresholds, window)
    }
  } by {
    verdict_is_true(verdict, saved, names[0], thresholds, window, sent)
  }
}

// ## The real flights

spec fn Count.is_part_of(self, real: Count) -> Bool {
  @spells <= real.spells
    and @duration <= real.duration
    and if not @has_gap {
      @spells == real.spells and @duration == real.duration and @has_reading == real.has_reading
    }
}

proof fn total_is_part(seen: [Count], real: [Count]) {
  require seen.size == real.size
  require every i in 0..seen.size { seen[i].is_part_of(real[i]) and seen[i].is_sane() }

  decreases seen.size

  claim total_of(seen).is_part_of(total_of(real))
  claim total_of(seen).spells >= 0
  claim every count in seen { count.spells <= total_of(seen).spells }

  if seen.size > 0 { total_is_part(seen[..seen.size - 1], real[..seen.size - 1]) }
}

pub proof fn total_is_true(
  verdict: Verdict,
  saved: State,
  names: [FlightName],
  thresholds: Thresholds,
  window: Window,
  flown: [List<Packet>],
) {
  require saved.is_valid(), holds_parts_of(saved, names, flown)
  require verdict.is_due_for_all(saved, names, thresholds, window)

  claim verdict.is_true_of_all(flown, thresholds, window)

  spec seen = names.map(name => count_of(charts.seen(saved, name), thresholds, window))
  spec real = flown.map(sent => count_of(charts.flown(sent), thresholds, window))
  prove every i in 0..names.size { seen[i].is_part_of(real[i]) and seen[i].is_sane() } by {
    charts.seen_is_part_of_flown(saved, names[i], flown[i])
    part_trails_whole(
      charts.seen(saved, names[i]),
      charts.flown(flown[i]),
      thresholds,
      window,
      past_clock + 1,
    )
    count_is_sane(charts.seen(saved, names[i]), thresholds, window, past_clock + 1)
  }

  total_is_part(seen, real)
  if verdict is :within | :no_readings {
    prove every i in 0..names.size { keeps_to_limit(flown[i], thresholds, window) } by {
      // The total has no spell and no gap, so no flight has. What was seen is then what was flown.
      prove seen[i].spells == 0 and not seen[i].has_gap
      no_spell_means_within(flown[i], thresholds, window)
    }
  }
}
