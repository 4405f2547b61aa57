// Sends messages and queries straight to a State in memory, which is far quicker than a whole
// server.
import ../protocol { Request }
import ../queries
import ../state { State }

// Returns a State that has received these datagrams.
pub fn received(datagrams: [Str]) -> State {
  var saved = State()
  for datagram in datagrams { deliver(edit saved, datagram) }
  saved
}

pub fn deliver(edit saved: State, datagram: Str) {
  :report(flight, message) = parsed(datagram) else panic("that's not from the sensor")
  _ = saved.receive(flight, message)
}

pub fn parsed(text: Str) -> Request {
  protocol.parse(protocol.verb_of(text) else panic("no verb"), "{text}\n") catch _ {
    panic("invalid")
  }
}

pub fn ask(saved: State, text: Str) -> Text {
  reply = match parsed(text) {
    :ask(flight, query) => queries.answer(saved, flight, query)
    :load(flights, thresholds, window) => queries.answer_load(saved, flights, thresholds, window)
    :report(_, _) => panic("that's not a query")
  }

  reply else "no such flight"
}

// Follows a listing of the flight k from page to page, and returns its lines.
pub fn all_lines(
  saved: State,
  verb: Str,
  start: Str = "0",
  to: Str = "end",
  thresholds: Str = "",
) -> List<Text> {
  var lines = List<Text>(), from: Text = start
  loop {
    page = ask(saved, "{verb} k {thresholds} {from} {to}")
    page_lines = page.lines()
    for line in page_lines[1..page_lines.size - 1] { lines.push(line) }
    from = page_lines[page_lines.size - 1].strip_prefix("next ") else return lines
  }
}

pub fn seconds(nanoseconds: Int) -> Text {
  if nanoseconds == 0 { "0" } else { "0.{nanoseconds.zero_pad(9)}".without_trailing_zeros() }
}

// The time that's this many nanoseconds before the clock runs out.
pub fn before_last(nanoseconds: Int) -> Text {
  if nanoseconds == 0 { return "4000000000" }
  "3999999999.{1_000_000_000 - nanoseconds}".without_trailing_zeros()
}
