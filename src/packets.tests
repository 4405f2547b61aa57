fn packet(sequence: Sequence, start: Time, spacing: Spacing = 10) -> Packet {
  Packet { sequence, start, spacing, samples: [1, 2, 3] }
}

expect packet(0, 100, spacing: 7).reading(1) == Reading { time: 107, tension: 2 }
expect packet(0, 100, spacing: 7).last_time() == 114

test "the next packet may start at any time after the last reading" {
  expect fits_between(packet(0, 0), packet(1, each(21, 30, max_time - 20)), none)
  expect not fits_between(packet(0, 0), packet(1, each(0, 19, 20)), none)
  expect fits_between(none, packet(0, 0), packet(1, 21))
  expect not fits_between(none, packet(0, 0), packet(1, 20))
}

test "a packet has to leave time for the ones that are missing" {
  expect fits_between(packet(0, 0), packet(3, 23), none)
  expect not fits_between(packet(0, 0), packet(3, 22), none)
  expect fits_between(none, packet(2, 2), none)
  expect not fits_between(none, packet(2, 1), none)
}
