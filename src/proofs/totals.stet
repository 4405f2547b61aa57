// Why the verdict that's due for a list doesn't depend on its order, and is true of the real
// flights.
part of verdicts

// **The order of the names never changes the verdict.**
pub proof fn order_is_ignored(
  saved: State,
  a: [FlightName],
  on_a: Verdict,
  b: [FlightName],
  on_b: Verdict,
  thresholds: Thresholds,
  window: Window,
) {
  require is_permutation(a, b)
  require on_a.is_due_for_all(saved, a, thresholds, window)
  require on_b.is_due_for_all(saved, b, thresholds, window)

  claim on_a == on_b

  // The prover knows that reordering keeps a sum. This carries over what any one flight has.
  permutation_has_same_items(a, b)
}

// **A list of one flight gets that flight's own verdict.**
pub proof fn one_is_judged_alone(
  verdict: Verdict,
  saved: State,
  names: [FlightName],
  thresholds: Thresholds,
  window: Window,
) {
  require saved.is_valid(), names.size == 1
  require verdict.is_due_for_all(saved, names, thresholds, window)

  claim verdict.is_due(saved, names[0], thresholds, window)
  claim every sent: List<Packet> {
    if packets.is_flight(sent) and saved.holds_part_of(names[0], sent) {
      verdict.is_true_of(sent, thresholds, window)
    }
  } by {
    verdict_is_true(verdict, saved, names[0], thresholds, window, sent)
  }
}

// ## The real flights

spec fn Total.is_part_of(self, real: Total) -> Bool {
  @spells <= real.spells
    and @duration <= real.duration
    and if not @has_gap {
      @spells == real.spells
        and @duration == real.duration
        and @has_empty_flight == real.has_empty_flight
    }
}

proof fn total_is_part(seen: [Total], real: [Total]) {
  require seen.size == real.size
  require every i in 0..seen.size { seen[i].is_part_of(real[i]) and seen[i].spells >= 0 }

  decreases seen.size

  claim sum_of(seen).is_part_of(sum_of(real))
  claim sum_of(seen).spells >= 0
  claim every total in seen { total.spells <= sum_of(seen).spells }

  if seen.size > 0 { total_is_part(seen[..seen.size - 1], real[..seen.size - 1]) }
}

pub proof fn total_is_true(
  verdict: Verdict,
  saved: State,
  names: [FlightName],
  thresholds: Thresholds,
  window: Window,
  flown: [List<Packet>],
) {
  require saved.is_valid(), holds_parts_of(saved, names, flown)
  require verdict.is_due_for_all(saved, names, thresholds, window)

  claim verdict.is_true_of_all(flown, thresholds, window)

  spec seen = names.map(name => total_in(charts.seen(saved, name), thresholds, window))
  spec real = flown.map(sent => total_in(charts.flown(sent), thresholds, window))
  prove every i in 0..names.size { seen[i].is_part_of(real[i]) and seen[i].spells >= 0 } by {
    charts.seen_is_part_of_flown(saved, names[i], flown[i])
    part_trails_whole(
      charts.seen(saved, names[i]),
      charts.flown(flown[i]),
      thresholds,
      window,
      past_clock + 1,
    )
  }

  total_is_part(seen, real)
  if verdict is :within | :no_readings {
    prove every i in 0..names.size { keeps_to_limit(flown[i], thresholds, window) } by {
      // The total has no spell and no gap, so no flight has. What was seen is then what was flown.
      prove seen[i].spells == 0 and not seen[i].has_gap
      no_spell_means_within(flown[i], thresholds, window)
    }
  }
}
