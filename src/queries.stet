// Answers the engineer's questions about a flight. Nothing here changes the state.
import ./gaps
import ./listings { Listing }
import ./packets { Packet, Reading, Sequence }
import ./pages { Page }
import ./peaks { Peak, Search }
import ./protocol { peak_text, Query, total_time_text }
import ./spells { Thresholds }
import ./state { Conflict, Flight, FlightName, FlightNames, State }
import ./timeline { Cursor, Gap, Window }
import ./verdicts { Verdict }

// Returns none if the server hasn't heard of the flight.
pub fn answer(state: State, name: FlightName, query: Query) -> Text? {
  claim (result is none) == not state.has_flight(name)

  // **Stages.** A status or a listing calls a flight complete exactly if it has its end and all of
  // its packets, and isn't disputed.
  claim if state.is_valid() and query is not :peak(_) and result is some(text) {
    text.starts_with("complete") == (state.is_complete(name) and not state.is_disputed(name))
  } by {
    state.counts_show_completeness(name)
  }

  // The reply says "exact" just when it's so, and the peak that it gives is as `find_peak` claims.
  claim if state.is_valid() and query is :peak(window) and result is some(text) {
    text.starts_with("exact")
        == (gaps.is_settled(state, name, window) and not state.is_disputed(name))
      and any peak: Peak {
        text == peak_text(peak)
          and is_highest(peak.reading(), state, name, window, packets.max_packets)
          and every sent: List<Packet> {
            if packets.is_flight(sent) and state.holds_part_of(name, sent) {
              peak.is_true_of(sent, window)
            }
          }
      }
  }

  // **Whichever version saved the flight,** an exact peak overlooks no packet that its end counts.
  claim if state.is_valid() and query is :peak(window) and result is some(text) {
    if text.starts_with("exact") { gaps.shuts_out_the_missing(state, name, window) }
  } by {
    if query is :peak(window) { gaps.settled_shuts_out(state, name, window) }
  }

  // A listing's reply is the right page of the window that was asked for.
  claim if state.is_valid() and listing_for(query) is some(listing) and result is some(text) {
    any page: Page {
      text == page_text(state.summary(name), page)
        and listings.is_right_until(page, timeline.past_clock + 1, state, name, listing)
    }
  }

  flight = try state.flight(name)
  match query {
    :status => status(flight)
    :peak(window) => peak_text(find_peak(state, name, flight, window))
    :record(window) | :gaps(window) => {
      listing = Listing { window, content: if query is :record(_) { :readings } else { :nothing } }
      page_text(flight, listings.first_page(state, name, flight, listing))
    }
    :spells(thresholds, window) => {
      listing = Listing { window, content: :spells(thresholds) }
      page_text(flight, listings.first_page(state, name, flight, listing))
    }
  }
}

// Answers `LOAD`. Returns none if the server hasn't heard of one of the flights.
pub fn answer_load(
  state: State,
  names: FlightNames,
  thresholds: Thresholds,
  window: Window,
) -> Text? {
  claim (result is none) == any name in names { not state.has_flight(name) }

  // **Verdicts.** The reply is the verdict that's due. Whichever packets were lost, and whatever
  // they held, it's true of the flights.
  claim if state.is_valid() and result is some(text) {
    any verdict: Verdict {
      text == verdict_text(verdict)
        and text.starts_with("within") == (verdict is :within)
        and verdict.is_due_for_all(state, names, thresholds, window)
        and every flown: List<List<Packet>> {
          if verdicts.holds_parts_of(state, names, flown) {
            verdict.is_true_of_all(flown, thresholds, window)
          }
        }
    }
  }

  // A list is `within` exactly if each of its flights would be, if it were asked about alone.
  claim if state.is_valid() and result is some(text) {
    text.starts_with("within")
      == every name in names { Verdict.within.is_due(state, name, thresholds, window) }
  }

  // A list of one flight gets that flight's own verdict.
  claim if state.is_valid() and names is [name] and result is some(text) {
    any verdict: Verdict {
      text == verdict_text(verdict)
        and text.starts_with("within") == (verdict is :within)
        and verdict.is_due(state, name, thresholds, window)
        and every sent: List<Packet> {
          if packets.is_flight(sent) and state.holds_part_of(name, sent) {
            verdict.is_true_of(sent, thresholds, window)
          }
        }
    }
  }

  given = try verdicts.judge_all(state, names, thresholds, window)
  prove every flown: List<List<Packet>> {
    if state.is_valid() and verdicts.holds_parts_of(state, names, flown) {
      given.is_true_of_all(flown, thresholds, window)
    }
  } by {
    verdicts.total_is_true(given, state, names, thresholds, window, flown)
  }

  proof {
    if state.is_valid() and names.size == 1 {
      verdicts.one_is_judged_alone(given, state, names, thresholds, window)
    }
  }

  verdict_text(given)
}

fn status(flight: Flight) -> Text {
  expected = if flight.total is some(total) { "{total}" } else { "?" }
  text = "{stage(flight)} packets={flight.packets}/{expected} readings={flight.readings}"
  if flight.is_disputed { "{text} {cause_text(flight.first_conflict)}" } else { text }
}

fn stage(flight: Flight) -> Str {
  if flight.is_disputed { "disputed" } else { flight.stage().name }
}

fn cause_text(first_conflict: Conflict?) -> Text {
  conflict = first_conflict else return "first_conflict=unknown was=unknown"
  message = match conflict.message {
    :packet(sequence) => "DATA:{sequence}"
    :end(total) => "END:{total}"
  }

  "first_conflict={message} was={conflict.stage_before.name}"
}

fn find_peak(state: State, name: FlightName, flight: Flight, window: Window) -> Peak {
  proved require flight == state.summary(name)

  // **Peaks.** Whichever packets were lost, and whatever they held, the answer is true of the
  // flight.
  claim every sent: List<Packet> {
    if packets.is_flight(sent) and state.holds_part_of(name, sent) {
      result.is_true_of(sent, window)
    }
  }

  claim if flight.is_disputed { result is :unknown(_, :conflict) }

  claim if not flight.is_disputed { result is :exact(_) | :unknown(_, :missing) }

  // It's exact whenever no missing packet could fall within the window, and only then.
  claim if state.is_in_order(name) and not flight.is_disputed {
    (result is :exact(_)) == gaps.is_settled(state, name, window)
  }

  // Exact or not, it's the highest reading that has arrived, and the earliest of any that tie.
  claim if state.is_in_order(name) {
    is_highest(result.reading(), state, name, window, packets.max_packets)
  }

  span = state.span_around(name, window)
  var search = Search(window)
  for row in state.packets_in(name, span) {
    invariant search.window == window
    invariant if state.is_in_order(name) {
      gaps.is_walking(state, name, span, search.cursor, _rest.rows_left())
    }

    invariant if state.is_in_order(name) { has_searched(search, state, name) }
    invariant every sent: List<Packet> {
      if packets.is_flight(sent) and state.holds_part_of(name, sent) { search.is_right_for(sent) }
    }

    key = row.key()
    packet = row.value()
    prove key.0 == name and state.has_row(key, packet)

    prove if state.is_in_order(name) { gaps.is_next(state, name, search.cursor, packet, window) }

    spec before = search
    search.add(packet)
    proof {
      if state.is_in_order(name) { search_goes_on(before, search, packet, state, name) }
    }
  }

  prove if state.is_in_order(name) { gaps.is_finished(state, name, search.cursor, window) }
  proof {
    if state.is_in_order(name) { search_ends(search, state, name) }
  }

  search.finish(flight.total, flight.is_disputed)
}

pub fn verdict_text(verdict: Verdict) -> Text {
  match verdict {
    :unknown(reason) => "unknown reason={reason.name}"
    :exceeded_at_least(figures) =>
      "exceeded min_spells={figures.spells} min_seconds={total_time_text(figures.duration)}"
    :exceeded(figures) =>
      "exceeded spells={figures.spells} seconds={total_time_text(figures.duration)}"
    :within => "within"
    :no_readings => "no_readings"
  }
}

fn page_text(flight: Flight, page: Page) -> Text { "{stage(flight)}\n{page.text()}" }

// ## Terms for claims

spec fn listing_for(query: Query) -> Listing? {
  match query {
    :record(window) => Listing { window, content: :readings }
    :gaps(window) => Listing { window, content: :nothing }
    :spells(thresholds, window) => Listing { window, content: :spells(thresholds) }
    :status | :peak(_) => none
  }
}

// Whether this is the highest reading in the window, of the saved packets below `limit`.
spec fn is_highest(
  highest: Reading?,
  state: State,
  name: Text,
  window: Window,
  limit: Int,
) -> Bool {
  (if highest is some(best) {
    any number: Sequence {
      number < limit
        and state.packet(name, number) is some(packet)
        and peaks.was_taken(best, packet, window)
    }
  })
    and every number: Sequence {
      if number < limit and state.packet(name, number) is some(packet) {
        peaks.tops(highest, packet, window)
          and if highest is some(best) { peaks.is_first(best, packet, window) }
      }
    }
}

spec fn has_searched(search: Search, state: State, name: Text) -> Bool {
  opaque

  is_highest(search.highest, state, name, search.window, search.cursor.next)
    and search.has_gap == any gap: Gap {
      gaps.is_gap(state, name, gap)
        and gap.reaches(search.window)
        and gap.first < search.cursor.next
    }
}

proof fn search_goes_on(before: Search, after: Search, packet: Packet, state: State, name: Text) {
  spec window = before.window

  require state.is_in_order(name),
    has_searched(before, state, name),
    gaps.is_next(state, name, before.cursor, packet, window)
  require after.window == window, after.cursor == Cursor.past(packet)
  require after.has_gap == (before.has_gap or before.cursor.gap_before(packet, window) is not none)
  require peaks.is_higher_of(after.highest, before.highest, packet, window)

  claim has_searched(after, state, name)

  prove is_highest(after.highest, state, name, window, after.cursor.next)
}

proof fn search_ends(search: Search, state: State, name: Text) {
  spec window = search.window

  require state.is_in_order(name),
    has_searched(search, state, name),
    gaps.is_finished(state, name, search.cursor, window)

  claim is_highest(search.highest, state, name, window, packets.max_packets)
  claim gaps.is_settled(state, name, window)
    == (not search.has_gap and search.cursor.gap_at_end(state.total(name), window) is none)

  gaps.finds_gap_at_end(state, name, search.cursor, window)
  gaps.settled_means_no_gap(state, name, window)
}
