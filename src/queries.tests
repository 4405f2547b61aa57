import ./protocol

// Returns a State that has received these datagrams.
fn received(datagrams: [Str]) -> State {
  var saved = State()
  for datagram in datagrams {
    request = parsed(datagram)
    :report(message) = request.action else panic("that's not from the sensor")
    _ = saved.receive(request.flight, message)
  }

  saved
}

fn parsed(text: Str) -> protocol.Request {
  protocol.parse(protocol.verb_of(text) else panic("no verb"), text) catch _ { panic("invalid") }
}

fn ask(saved: State, text: Str) -> Text {
  request = parsed(text)
  :ask(query) = request.action else panic("that's not a query")
  answer(saved, request.flight, query) else "no such flight"
}

test "a slow rate isn't a gap, and neither is a pause between packets" {
  saved = received(["DATA k 0 0 0.001 1 2", "DATA k 1 0.002 60 9 3", "DATA k 2 900 1 4", "END k 3"])
  expect ask(saved, "PEAK k") == "exact peak=9 at=0.002"
  expect ask(saved, "PEAK k 1 end") == "exact peak=4 at=900"
  expect ask(saved, "PEAK k 1 60.002") == "exact peak=3 at=60.002"
  expect ask(saved, "PEAK k 1 60") == "exact peak=none"
}

test "a gap is every instant between the readings on either side of it" {
  saved = received(["DATA k 0 0 1 5 6", "DATA k 2 8 1 7 4", "END k 3"])
  expect ask(saved, "PEAK k 0 1") == "exact peak=6 at=1"
  expect ask(saved, "PEAK k 0 1.000000001") == "unknown lower_bound=6 at=1 reason=missing"
  expect ask(saved, "PEAK k 3 4") == "unknown lower_bound=none reason=missing"
  expect ask(saved, "PEAK k 7.999999999 9") == "unknown lower_bound=7 at=8 reason=missing"
  expect ask(saved, "PEAK k 8 9") == "exact peak=7 at=8"
}

test "the first packets can be missing" {
  expect ask(received(["DATA k 1 5 1 7"]), "PEAK k 4 5")
    == "unknown lower_bound=7 at=5 reason=missing"
  expect ask(received(["DATA k 0 5 1 7"]), "PEAK k 4 5") == "exact peak=7 at=5"
}

test "only the end shows that nothing follows the latest packet" {
  unknown = "unknown lower_bound=7 at=5 reason=missing"
  expect ask(received(["DATA k 0 5 1 7"]), "PEAK k 5 6") == unknown
  expect ask(received(["DATA k 0 5 1 7", "END k 2"]), "PEAK k 5 6") == unknown
  expect ask(received(["DATA k 0 5 1 7", "END k 1"]), "PEAK k 5 6") == "exact peak=7 at=5"
  expect ask(received(["END k 1"]), "PEAK k") == "unknown lower_bound=none reason=missing"
  expect ask(received(["END k 0"]), "PEAK k") == "exact peak=none"
}

test "a peak can be below zero, and a tie goes to the earliest reading" {
  saved = received(["DATA k 1 3 1 -0.5", "DATA k 0 0 1 -2 -0.5 -0.5", "END k 2"])
  expect ask(saved, "PEAK k") == "exact peak=-0.5 at=1"
}

test "a disputed flight has no exact peak" {
  saved = received(["DATA k 0 0 1 5", "END k 1", "DATA k 0 0 1 900"])
  expect ask(saved, "PEAK k") == "unknown lower_bound=5 at=0 reason=conflict"
}

test "another flight's packets don't fill a gap" {
  saved = received(["DATA j 0 0 1 9", "DATA k 1 5 1 7", "DATA k1 0 0 1 9", "END k 2"])
  expect ask(saved, "PEAK k") == "unknown lower_bound=7 at=5 reason=missing"
}
