// Answers the engineer's questions about a flight. Nothing here changes the state.
import ./protocol { Query }
import ./state { Flight, FlightName, State }

// Returns none if the server hasn't heard of the flight.
pub fn answer(state: State, name: FlightName, query: Query) -> Text? {
  flight = try state.flight(name)
  match query {
    :status => status(flight)
  }
}

fn status(flight: Flight) -> Text {
  stage = if flight.is_disputed { "disputed" } else { "open" }
  "{stage} packets={flight.packets} readings={flight.readings}"
}
