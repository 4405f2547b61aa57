// Answers the engineer's questions about a flight. Nothing here changes the state.
import ./protocol { Query }
import ./state { Flight, FlightName, State }

// Returns none if the server hasn't heard of the flight.
pub fn answer(state: State, name: FlightName, query: Query) -> Text? {
  flight = try state.flight(name)
  match query {
    :status => status(flight)
  }
}

fn status(flight: Flight) -> Text {
  expected = if flight.total is some(total) { "{total}" } else { "?" }
  "{stage(flight)} packets={flight.packets}/{expected} readings={flight.readings}"
}

fn stage(flight: Flight) -> Str {
  if flight.is_disputed { return "disputed" }
  total = flight.total else return "open"
  if flight.packets == total { "complete" } else { "incomplete" }
}
