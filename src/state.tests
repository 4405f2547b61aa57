// These tests break each rule in `State.rules` on purpose, which `receive` never does.

// Returns whether the rules allow this edit of a flight that has a packet, an end and a dispute.
fn is_allowed(make_edit: fn(edit State)) -> Bool {
  var before = State {}
  for message in [Message.packet(packet(0)), :end(2), :end(3)] {
    _ = before.receive("kite", message)
  }

  var after = copy before, tx = saved_state.fake_tx("", Moment.epoch())
  make_edit(edit after)
  saved_state.run_rules(before, after, edit tx)
  tx.broken_rule is none
}

fn packet(sequence: Sequence) -> Packet {
  Packet { sequence, start: sequence, spacing: 1, samples: [5] }
}

// Saves an end as the first version did, whether or not it leaves time for the missing packets.
pub fn end_as_first_version(edit saved: State, name: FlightName, total: PacketCount) {
  saved.flights.put(name, Flight { ..saved.flight(name) else Flight {}, total })
}

test "a packet can be added, but not changed or removed" {
  expect is_allowed(state => { _ = state.receive("kite", :packet(packet(1))) })
  expect not is_allowed(state => state.packets.put(("kite", 0), Packet {
    ..packet(0),
    samples: [6],
  }))

  expect not is_allowed(state => state.packets.remove(("kite", 0)))
}

test "an end or a dispute can't be undone" {
  expect not is_allowed(state => {
    _ = state.flights.update("kite", flight => { flight.total = 3 })
  })

  expect not is_allowed(state => {
    _ = state.flights.update("kite", flight => { flight.is_disputed = false })
  })

  expect not is_allowed(state => state.flights.remove("kite"))
}

test "a first conflict can't be changed, dropped, or saved apart from its dispute" {
  other = Conflict { message: :end(4), stage_before: :incomplete }
  expect is_allowed(state => { _ = state.receive(each("kite", "new"), :end(4)) })
  expect not is_allowed(state => {
    _ = state.flights.update("kite", flight => { flight.first_conflict = each(some(other), none) })
  })

  expect is_allowed(state => state.flights.put("new", Flight {
    is_disputed: true,
    first_conflict: other,
  }))

  expect not is_allowed(state => state.flights.put("new", Flight { is_disputed: true }))
  expect not is_allowed(state => state.flights.put("new", Flight { first_conflict: other }))
}

// The whole flight would be a correct span too, so only this notices if the index stops helping.
test "a query reads just its window's packets, and a neighbor on each side" {
  var saved = State {}
  for number in 0..10 {
    _ = saved.receive("kite", :packet(Packet { ..packet(number), start: 10 * number }))
  }

  expect saved.span_around("kite", Window { from: 35, to: 55 }) == Span { first: 3, last: 6 }
  expect saved.span_around("kite", Window { from: 40, to: 50 }) == Span { first: 4, last: 6 }
  expect saved.span_around("kite", Window { from: 95, to: 99 }) == Span { first: 9 }
}
