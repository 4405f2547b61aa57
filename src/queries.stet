// Hands each of the engineer's questions to the code that answers it. Nothing here changes the
// state.
import ./gaps
import ./listings { Content, Listing }
import ./packets { Packet }
import ./pages { Page }
import ./peaks { Peak }
import ./protocol { Query }
import ./replies { peak_text, status_text, verdict_text }
import ./spells { Thresholds }
import ./state { Flight, FlightName, FlightNames, State }
import ./timeline { Window }
import ./verdicts { Verdict }

// Returns none if the server hasn't heard of the flight.
pub fn answer(state: State, name: FlightName, query: Query) -> Text? {
  claim (result is none) == not state.has_flight(name)

  // **Stages.** A status or a listing calls a flight complete exactly if it has its end and all of
  // its packets, and isn't disputed.
  claim if state.is_valid() and query is not :peak(_) and result is some(text) {
    text.starts_with("complete") == (state.is_complete(name) and not state.is_disputed(name))
  } by {
    state.counts_show_completeness(name)
  }

  // The reply says "exact" just when it's so, and the peak that it gives is as `find_peak` claims.
  claim if state.is_valid() and query is :peak(window) and result is some(text) {
    text.starts_with("exact")
        == (gaps.is_settled(state, name, window) and not state.is_disputed(name))
      and any peak: Peak {
        text == peak_text(peak)
          and peaks.is_highest(peak.reading(), state, name, window, packets.max_packets)
          and every sent: List<Packet> {
            if packets.is_flight(sent) and state.holds_part_of(name, sent) {
              peak.is_true_of(sent, window)
            }
          }
      }
  }

  // **Whichever version saved the flight,** an exact peak overlooks no packet that its end counts.
  claim if state.is_valid() and query is :peak(window) and result is some(text) {
    if text.starts_with("exact") { gaps.shuts_out_the_missing(state, name, window) }
  } by {
    if query is :peak(window) { gaps.settled_shuts_out(state, name, window) }
  }

  // A listing's reply is the right page of the window that was asked for.
  claim if state.is_valid() and listing_for(query) is some(listing) and result is some(text) {
    any page: Page {
      text == page.text(state.summary(name))
        and listings.is_right_until(page, timeline.past_clock + 1, state, name, listing)
    }
  }

  flight = try state.flight(name)
  match query {
    :status => status_text(flight)
    :peak(window) => peak_text(peaks.find_peak(state, name, flight, window))
    :record(window) => list(state, name, flight, window, :readings)
    :gaps(window) => list(state, name, flight, window, :only_gaps)
    :spells(thresholds, window) => list(state, name, flight, window, :spells(thresholds))
  }
}

fn list(state: State, name: FlightName, flight: Flight, window: Window, content: Content) -> Text {
  proved require flight == state.summary(name)

  listings.first_page(state, name, flight, Listing { window, content }).text(flight)
}

// Answers `LOAD`. Returns none if the server hasn't heard of one of the flights.
pub fn answer_load(
  state: State,
  names: FlightNames,
  thresholds: Thresholds,
  window: Window,
) -> Text? {
  claim (result is none) == any name in names { not state.has_flight(name) }

  // **Verdicts.** The reply is the verdict that's due. Whichever packets were lost, and whatever
  // they held, it's true of the flights. `verdicts.one_is_judged_alone` has what that means for a
  // list of one.
  claim if state.is_valid() and result is some(text) {
    any verdict: Verdict {
      text == verdict_text(verdict)
        and text.starts_with("within") == (verdict is :within)
        and verdict.is_due_for_all(state, names, thresholds, window)
        and every flown: List<List<Packet>> {
          if verdicts.holds_parts_of(state, names, flown) {
            verdict.is_true_of_all(flown, thresholds, window)
          }
        }
    }
  }

  // A list is `within` exactly if each of its flights would be, if it were asked about alone.
  claim if state.is_valid() and result is some(text) {
    text.starts_with("within")
      == every name in names { Verdict.within.is_due(state, name, thresholds, window) }
  }

  given = try verdicts.judge_all(state, names, thresholds, window)
  prove every flown: List<List<Packet>> {
    if state.is_valid() and verdicts.holds_parts_of(state, names, flown) {
      given.is_true_of_all(flown, thresholds, window)
    }
  } by {
    verdicts.total_is_true(given, state, names, thresholds, window, flown)
  }

  verdict_text(given)
}

// ## Terms for claims

spec fn listing_for(query: Query) -> Listing? {
  match query {
    :record(window) => Listing { window, content: :readings }
    :gaps(window) => Listing { window, content: :only_gaps }
    :spells(thresholds, window) => Listing { window, content: :spells(thresholds) }
    :status | :peak(_) => none
  }
}
