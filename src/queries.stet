// Answers the engineer's questions about a flight. Nothing here changes the state.
import ./packets { Packet, Reading }
import ./pages { Page }
import ./peaks { Peak, Search }
import ./protocol { Query, tension_text, time_text }
import ./state { Flight, FlightName, State }
import ./timeline { Cursor, Window }

// Returns none if the server hasn't heard of the flight.
pub fn answer(state: State, name: FlightName, query: Query) -> Text? {
  claim (result is none) == not state.has_flight(name)

  // **Status.** A flight is called complete exactly if it has its end and all of its packets, and
  // isn't disputed.
  claim if state.is_valid() and query is :status and result is some(text) {
    text.starts_with("complete") == (state.is_complete(name) and not state.is_disputed(name))
  } by {
    state.counts_show_completeness(name)
  }

  flight = try state.flight(name)
  match query {
    :status => status(flight)
    :peak(window) => peak_text(find_peak(state, name, flight, window))
    :record(window) => listing(state, name, flight, window, with_readings: true)
    :gaps(window) => listing(state, name, flight, window, with_readings: false)
  }
}

fn status(flight: Flight) -> Text {
  expected = if flight.total is some(total) { "{total}" } else { "?" }
  "{stage(flight)} packets={flight.packets}/{expected} readings={flight.readings}"
}

fn stage(flight: Flight) -> Str {
  if flight.is_disputed { return "disputed" }
  total = flight.total else return "open"
  if flight.packets == total { "complete" } else { "incomplete" }
}

fn find_peak(state: State, name: FlightName, flight: Flight, window: Window) -> Peak {
  // **Peaks.** Whichever packets were lost, and whatever they held, the answer is true of the
  // flight.
  claim every sent: List<Packet> {
    if packets.is_flight(sent)
        and state.holds_part_of(name, sent)
        and (flight.total is none or flight.total == sent.size) {
      result.is_true_of(sent, window)
    }
  }

  claim if flight.is_disputed { result is :unknown(_, :conflict) }

  var search = Search(window)
  for row in state.packets_in(name, state.span_around(name, window)) {
    invariant every sent: List<Packet> {
      if packets.is_flight(sent) and state.holds_part_of(name, sent) { search.is_right_for(sent) }
    }

    key = row.key()
    packet = row.value()
    prove key.0 == name and state.has_row(key, packet)

    search.add(packet)
  }

  search.finish(flight.total, flight.is_disputed)
}

// A lower bound has a label of its own, so that a script can't take it for the peak.
fn peak_text(peak: Peak) -> Text {
  match peak {
    :exact(highest) => "exact peak={reading_text(highest)}"
    :unknown(highest, reason) => "unknown lower_bound={reading_text(highest)} reason={reason.name}"
  }
}

fn reading_text(highest: Reading?) -> Text {
  reading = highest else return "none"
  "{tension_text(reading.tension)} at={time_text(reading.time)}"
}

// Returns the first page of the window's gaps, and of its readings if they're wanted, in time
// order.
fn listing(
  state: State,
  name: FlightName,
  flight: Flight,
  window: Window,
  with_readings: Bool,
) -> Text {
  var page = Page(), cursor = Cursor {}
  for row in state.packets_in(name, state.span_around(name, window)) {
    packet = row.value()
    if cursor.gap_before(packet, window) is some(gap) { page.add_gap(gap) }
    if with_readings { list_readings(edit page, packet, window) }
    if page.is_full() { break }
    cursor = Cursor.past(packet)
  }

  if not page.is_full() and cursor.gap_at_end(flight.total, window) is some(gap) {
    page.add_gap(gap)
  }

  "{stage(flight)}\n{page.text()}"
}

fn list_readings(edit page: Page, packet: Packet, window: Window) {
  for index in 0..packet.samples.size {
    reading = packet.reading(index)
    if window.has(reading.time) { page.add_reading(reading) }
    if page.is_full() { return }
  }
}
