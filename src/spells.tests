import ./helpers/in_memory { all_lines, ask, before_last, received }
import ./packets { Packet }
import ./state { State }

test "paging keeps each spell and each gap of a flight that lost every other packet" {
  var datagrams: List<Text> = ["END k 399"], lines = List<Text>()
  for n in 0..399 by 2 {
    datagrams.push("DATA k {n} {n} 1 1200")
    if n > 0 {
      lines.push("gap packets={n - 1}..{n - 1} after={n - 2} before={n}")
    }

    lines.push("spell first={n} last={n} unknown lower_bound=1200 at={n} reason=missing")
  }

  saved = received(datagrams.map(datagram => datagram[..]))
  expect all_lines(saved, "SPELLS", thresholds: "1000 900") == lines
  expect ask(saved, "LOAD k 1000 900") == "exceeded min_spells=1 min_seconds=0"
}

// Each packet has one reading, so every page begins at the start of one.
test "paging neither splits nor relabels a spell that spans packets" {
  var saved = received(["END k 500"]), lines = List<Text>()
  loads: List<Tension> = [950, 950, 1200, 950, 900]
  for n in 0..500 {
    packet = Packet { sequence: n, start: n * 1_000_000_000, spacing: 1, samples: [loads[n % 5]] }
    _ = saved.receive("k", :packet(packet))
    if n % 5 == 0 {
      lines.push("spell first={n} last={n + 3} exact peak=1200 at={n + 2}")
    }
  }

  expect all_lines(saved, "SPELLS", thresholds: "1000 900") == lines

  lines[0] = "spell first=1 last=3 unknown lower_bound=1200 at=2 reason=window"
  lines[99] = "spell first=495 last=497 unknown lower_bound=1200 at=497 reason=window"
  expect all_lines(saved, "SPELLS", "1", "497", "1000 900") == lines
}

test "nothing follows a spell at the clock's last instant, unless an old end says so" {
  var saved = received(["DATA k 0 4000000000 1 5"])
  spell = "spell first=4000000000 last=4000000000"
  expect ask(saved, "SPELLS k 4 3") == "open\n{spell} exact peak=5 at=4000000000\ndone"
  expect ask(saved, "LOAD k 5 3") == "within"

  state.end_as_first_version(edit saved, "k", 2)
  expect ask(saved, "LOAD k 5 3") == "unknown reason=missing"
  expect ask(saved, "SPELLS k 4 3") == """
    incomplete
    {spell} unknown lower_bound=5 at=4000000000 reason=missing
    gap packets=1..1 after=4000000000 before=end
    done
    """
}

// The first version's gap after the clock's last instant goes on the last page, however full that
// is. Each short peak takes a byte off the page.
test "a page of spells fits in 1,400 bytes, with the longest name and numbers and one gap more" {
  count = each(9..=14)
  peak = each(Tension(-999_999_999.5), -99_999.5, -999.5, -9.5, 15)
  short_peaks = each(0..9)
  var samples = List<Tension>()
  for i in 0..count {
    samples.push(-999_999_999.999)
    samples.push(if i >= short_peaks { peak } else if peak < 0 { -peak } else { 5 })
  }

  var saved = State()
  start = packets.max_time - (samples.size - 1)
  _ = saved.receive("k", :packet(Packet {
    sequence: packets.max_packets - 2,
    start,
    spacing: 1,
    samples,
  }))

  state.end_as_first_version(edit saved, "k", packets.max_packets)

  thresholds = "-999999999.998 -999999999.999"
  from = before_last(samples.size - 1)
  expect all_lines(saved, "SPELLS", from, "end", thresholds).size == count + 1

  arguments = "{thresholds} {from} end"
  page = ask(saved, "SPELLS k {arguments}")
  expect "OK SPELLS {"k".repeat(64)} {arguments} {page}\n".size <= 1400
}
