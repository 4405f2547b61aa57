// Answers the engineer's questions about a flight. Nothing here changes the state.
import ./packets { Reading }
import ./peaks { Peak, Search }
import ./protocol { Query, tension_text, time_text }
import ./state { Flight, FlightName, State }
import ./timeline { Window }

// Returns none if the server hasn't heard of the flight.
pub fn answer(state: State, name: FlightName, query: Query) -> Text? {
  flight = try state.flight(name)
  match query {
    :status => status(flight)
    :peak(window) => peak_text(find_peak(state, name, flight, window))
  }
}

fn status(flight: Flight) -> Text {
  expected = if flight.total is some(total) { "{total}" } else { "?" }
  "{stage(flight)} packets={flight.packets}/{expected} readings={flight.readings}"
}

fn stage(flight: Flight) -> Str {
  if flight.is_disputed { return "disputed" }
  total = flight.total else return "open"
  if flight.packets == total { "complete" } else { "incomplete" }
}

fn find_peak(state: State, name: FlightName, flight: Flight, window: Window) -> Peak {
  var search = Search(window)
  for row in state.packets_around(name, window) { search.add(row.value()) }

  search.finish(flight.total, flight.is_disputed)
}

// A lower bound has a label of its own, so that a script can't take it for the peak.
fn peak_text(peak: Peak) -> Text {
  match peak {
    :exact(highest) => "exact peak={reading_text(highest)}"
    :unknown(highest, reason) => "unknown lower_bound={reading_text(highest)} reason={reason.name}"
  }
}

fn reading_text(highest: Reading?) -> Text {
  reading = highest else return "none"
  "{tension_text(reading.tension)} at={time_text(reading.time)}"
}
