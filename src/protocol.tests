import ./replies { subject, tension_text, time_text, total_time_text }

fn parsed(text: Str) -> Request { parse(verb_of(text) else panic("no verb"), "{text}\n") }

test "times are read in seconds, and tensions in newtons" {
  packet = Packet { sequence: 7, start: 1_500_000_000, spacing: 333_333, samples: [410.125, -0.5] }
  expect parsed("DATA kite-1 7 1.5 0.000333333 410.125 -0.5") == :report("kite-1", :packet(packet))
}

test "a packet is refused for the part that's wrong" {
  expect parsed("DATA") fails :arguments
  expect parsed("DATA kite 0 0") fails :arguments
  expect parsed("DATA a/b 0 0 1 5") fails :flight
  expect parsed("DATA {"k".repeat(65)} 0 0 1 5") fails :flight
  expect parsed("DATA kite {each("-1", "1.0", "4294967296")} 0 1 5") fails :sequence
  expect parsed("DATA kite 0 {each("-1", "0.0000000001", "4000000001", "1e99")} 1 5") fails :start
  expect parsed("DATA kite 0 4000000000 1 5 5") fails :start
  expect parsed("DATA kite 0 0 {each("0", "-1", "86401")} 5") fails :spacing
  expect parsed("DATA kite 0 0 1 {each("", "5 NaN", "0.0001", "1000000001")}") fails :samples
  expect parsed("DATA kite 0 0 1{" 5".repeat(1001)}") fails :samples
}

test "a request that was cut short anywhere is refused" {
  whole = "DATA kite 0 0 1 410 812.5\n"
  expect parse(:data, whole[..each(0..whole.size)]) fails :newline
}

test "a datagram with a second line is refused" {
  expect parsed("DATA b 0 0 1 5\n6 7") fails :newline
  expect parsed("DATA b 0 0 1 5\r\n6 7\r") fails :newline
  expect parsed("DATA b 0 0 1 5\n") fails :newline
  expect parsed("\nDATA b 0 0 1 5") fails :newline
  expect parsed("PEAK b\n1 2") fails :newline
}

test "a flight's name may have letters, digits and three marks, and nothing else" {
  byte = u8(each(33..127))
  name = "k{Char(byte)}"
  if byte.is_letter() or byte.is_digit() or byte is '-' | '_' | '.' {
    expect parsed("STATUS {name}") == :ask(FlightName(name), :status)
  } else {
    expect parsed("STATUS {name}") fails :flight
  }
}

expect parsed("STATUS kite 0 end") fails :arguments

test "an end has one count" {
  expect parsed("END kite 4294967296") == :report("kite", :end(1 << 32))
  expect parsed("END kite {each("-1", "x", "4294967297")}") fails :count
  expect parsed("END kite {each("", "1 2")}") fails :arguments
}

test "a window has both of its ends, or is the whole flight" {
  expect subject(parsed("PEAK kite 1.50 1.5")) == "PEAK kite 1.5 1.5"
  expect parsed("PEAK kite {each("", "0 end")}") == :ask("kite", :peak(timeline.whole_flight))
  expect parsed("PEAK kite {each("1", "1 2 3")}") fails :arguments
  expect parsed("PEAK kite {each("2 1", "-1 1", "end end", "1 x")}") fails :window
}

test "a query with thresholds is refused for its number of words, or else its first wrong part" {
  verb = each("SPELLS", "LOAD")
  expect parsed("{verb} {each("k", "a/b")} {each("", "x", "x x x", "x x x x x")}") fails :arguments
  expect parsed("{verb} a/b x x x x") fails :flight
  expect parsed("{verb} k {each("x", "1000.0001", "1000000001")} x x x") fails :limit
  expect parsed("{verb} k 5 {each("x", "0.0001", "-1000000001", "5.001")} x x") fails :release
  expect parsed("{verb} k 5 5 {each("7 3", "x 3", "end end")}") fails :window
  expect subject(parsed("{verb} k 5.0 -0.50 1.50 end")) == "{verb} k 5 -0.5 1.5 end"
}

test "a number reads back as it was written" (time: Time, tension: Tension) {
  expect parse_time(time_text(time)) == time
  expect total_time_text(time) == time_text(time)
  expect parse_tension(tension_text(tension)) == tension
}

// The numbers are written here without the server's help, with all of their places.
test "any packet is parsed just as it was sent" (packet: Packet) {
  seconds = [Int(packet.start), Int(packet.spacing)].map(
    ns => "{ns / 1_000_000_000}.{(ns % 1_000_000_000).zero_pad(9)}"
  )
  samples = packet.samples.map(tension => {
    units = tension.units.abs()
    "{if tension < 0 { "-" } else { "" }}{units / 1_000}.{(units % 1_000).zero_pad(3)}"
  })

  expect parsed("DATA kite {packet.sequence} {seconds.join(" ")} {samples.join(" ")}")
    == :report("kite", :packet(packet))
}

test "no datagram makes the parser panic" (verb: Verb, words: List<Text>, noise: List<u8>) {
  _ = parse(verb, "{verb.word} kite {words.join(" ")}\n") catch _ {}
  _ = parse(verb, concat([noise, each("", "\n")])) catch _ {}
  _ = verb_of(noise)
}
