import sim
import ./helpers/in_memory { all_lines, ask, before_last, deliver, received, seconds }

test "a slow rate isn't a gap, and neither is a pause between packets" {
  saved = received(["DATA k 0 0 0.001 1 2", "DATA k 1 0.002 60 9 3", "DATA k 2 900 1 4", "END k 3"])
  expect ask(saved, "PEAK k") == "exact peak=9 at=0.002"
  expect ask(saved, "PEAK k 1 end") == "exact peak=4 at=900"
  expect ask(saved, "PEAK k 1 60.002") == "exact peak=3 at=60.002"
  expect ask(saved, "PEAK k 1 60") == "exact peak=none"
}

test "a gap is every instant between the readings on either side of it" {
  saved = received(["DATA k 0 0 1 5 6", "DATA k 2 8 1 7 4", "END k 3"])
  expect ask(saved, "PEAK k 0 1") == "exact peak=6 at=1"
  expect ask(saved, "PEAK k 0 1.000000001") == "unknown lower_bound=6 at=1 reason=missing"
  expect ask(saved, "PEAK k 3 4") == "unknown lower_bound=none reason=missing"
  expect ask(saved, "PEAK k 7.999999999 9") == "unknown lower_bound=7 at=8 reason=missing"
  expect ask(saved, "PEAK k 8 9") == "exact peak=7 at=8"
}

test "the first packets can be missing" {
  expect ask(received(["DATA k 1 5 1 7"]), "PEAK k 4 5")
    == "unknown lower_bound=7 at=5 reason=missing"
  expect ask(received(["DATA k 0 5 1 7"]), "PEAK k 4 5") == "exact peak=7 at=5"
}

test "only the end shows that nothing follows the latest packet" {
  unknown = "unknown lower_bound=7 at=5 reason=missing"
  expect ask(received(["DATA k 0 5 1 7"]), "PEAK k 5 6") == unknown
  expect ask(received(["DATA k 0 5 1 7", "END k 2"]), "PEAK k 5 6") == unknown
  expect ask(received(["DATA k 0 5 1 7", "END k 1"]), "PEAK k 5 6") == "exact peak=7 at=5"
  expect ask(received(["END k 1"]), "PEAK k") == "unknown lower_bound=none reason=missing"
  expect ask(received(["END k 0"]), "PEAK k") == "exact peak=none"
}

test "a peak can be below zero, and a tie goes to the earliest reading" {
  saved = received(["DATA k 1 3 1 -0.5", "DATA k 0 0 1 -2 -0.5 -0.5", "END k 2"])
  expect ask(saved, "PEAK k") == "exact peak=-0.5 at=1"
}

test "a disputed flight has no exact peak" {
  saved = received(["DATA k 0 0 1 5", "END k 1", "DATA k 0 0 1 900"])
  expect ask(saved, "PEAK k") == "unknown lower_bound=5 at=0 reason=conflict"
}

test "an end has to leave time on the clock for the packets that are missing" {
  last = "DATA k 0 3999999999.999999999 1 5"
  expect ask(received([last, "END k 2"]), "PEAK k")
    == "unknown lower_bound=5 at=3999999999.999999999 reason=missing"
  expect ask(received([last, "END k 3"]), "STATUS k")
    == "disputed packets=1/? readings=1 first_conflict=END:3 was=open"
  expect ask(received(["END k 3", last]), "STATUS k")
    == "disputed packets=0/3 readings=0 first_conflict=DATA:0 was=incomplete"

  // With no time left for packet 1, its gap would touch no window, and this would pass for exact.
  expect ask(received(["DATA k 0 4000000000 1 5", "END k 2"]), "PEAK k")
    == "unknown lower_bound=5 at=4000000000 reason=conflict"
}

test "another flight's packets don't fill a gap" {
  saved = received(["DATA j 0 0 1 9", "DATA k 1 5 1 7", "DATA k1 0 0 1 9", "END k 2"])
  expect ask(saved, "PEAK k") == "unknown lower_bound=7 at=5 reason=missing"
}

test "the record has each reading at its own packet's spacing, and each gap in its place" {
  saved = received(["DATA k 4 9 0.25 7 8", "DATA k 1 1 2 5 6.5", "DATA k 1 1 2 5 6.5"])
  expect ask(saved, "RECORD k") == """
    open
    gap packets=0..0 after=start before=1
    1 5
    3 6.5
    gap packets=2..3 after=3 before=9
    9 7
    9.25 8
    gap packets=5..? after=9.25 before=end
    done
    """
  expect ask(saved, "RECORD k 1 3") == "open\n1 5\n3 6.5\ndone"
  expect ask(saved, "GAPS k 2 9") == "open\ngap packets=2..3 after=3 before=9\ndone"
}

test "a listing begins with its flight's stage" {
  messages = ["DATA k 0 0 1 5", "END k 2", "DATA k 1 1 1 5", "DATA k 1 1 1 900"]
  last = each(0..4)
  reply = ask(received(messages[..last + 1]), each("RECORD k", "GAPS k 0 0"))
  expect reply.lines()[0] == ["open", "incomplete", "complete", "disputed"][last]
}

test "paging neither skips nor repeats a line, wherever the pages break" {
  samples = each(1, 2, 7, 400)
  var saved = received(["END k 200"]), record = List<Text>(), gaps = List<Text>()
  for pair in 0..100 {
    start = pair * 1000
    deliver(edit saved, "DATA k {2 * pair} {start} 1{" 5".repeat(samples)}")
    for index in 0..samples { record.push("{start + index} 5") }

    missing = 2 * pair + 1
    before = if pair == 99 { "end" } else { "{start + 1000}" }
    gap = "gap packets={missing}..{missing} after={start + samples - 1} before={before}"
    record.push(gap)
    gaps.push(gap)
  }

  expect all_lines(saved, "RECORD") == record
  expect all_lines(saved, "GAPS") == gaps
}

// Each window is a few pages long. Its ends pass over every instant of a packet and of a gap, and
// its last page takes every length, from one line to full.
test "paging keeps to a window that begins and ends in the middle of the flight" {
  // Every other packet arrives, with three readings. Each line has the instants that it covers.
  var saved = State(), lines = List<(Int, Int, Text)>()
  for pair in 0..100 {
    start = pair * 5
    _ = saved.receive("k", :packet(Packet {
      sequence: 2 * pair,
      start,
      spacing: 1,
      samples: [5, 6, 7],
    }))

    for i in 0..3 {
      lines.push((start + i, start + i, "{seconds(start + i)} {5 + i}"))
    }

    missing = "{2 * pair + 1}..{2 * pair + 1}"
    gap = "gap packets={missing} after={seconds(start + 2)} before={seconds(start + 5)}"
    lines.push((start + 3, start + 4, gap))
  }

  from = each(10..15)
  for to in 200..320 {
    record =
      lines.filter(((first, last, _)) => first <= to and from <= last).map(line => copy line.2)
    expect all_lines(saved, "RECORD", seconds(from), seconds(to)) == record
    expect all_lines(saved, "GAPS", seconds(from), seconds(to))
      == record.filter(line => line.starts_with("gap"))
  }
}

// Packet n has a reading at each of the ten seconds from 10n on.
fn deliver_packet(edit saved: State, number: Int) {
  deliver(edit saved, "DATA k {number} {10 * number} 1{" 123456.789".repeat(10)}")
}

// Returns the seconds that a line accounts for, in a flight of those packets.
fn seconds_covered(line: Str) -> List<Int> {
  gap = line.strip_prefix("gap packets=") else return [whole_number(line.cut(' ').0)]
  numbers = gap.cut(' ').0.split_text("..").map(word => whole_number(word))
  List.filled_by(10 * (numbers[1] - numbers[0] + 1), i => 10 * numbers[0] + i)
}

fn whole_number(word: Str) -> Int { word.to_int() else panic("that's not a whole number") }

test "if packets arrive between pages, each reading is listed once, or else its gap is" {
  var saved = received(["END k 60"]), covered = List<Int>(), from: Text = "0"
  for _ in 0..30 { deliver_packet(edit saved, Sim.below(60)) }
  loop {
    page = ask(saved, "RECORD k {from} end")
    lines = page.lines()
    for line in lines[1..lines.size - 1] { covered.append(seconds_covered(line)) }
    from = lines[lines.size - 1].strip_prefix("next ") else break
    for _ in 0..20 { deliver_packet(edit saved, Sim.below(60)) }
  }

  expect covered == List.filled_by(600, second => second)
}

// ## Flights that the first version saved
// Its ends didn't have to leave time on the clock for the packets that were missing.

// Packet n has one reading, a nanosecond after packet n - 1's. Packet `last` is the highest to
// arrive, with `time_left` on the clock, and the end counts `lost` more.
test "however little time an end leaves, a missing packet is listed and makes a peak unknown" {
  last = each(0..3)
  time_left = each(0..3)
  lost = each(0..4)
  var arrived = List<Int>(), saved = State()
  for number in 0..=last {
    if number < last and each(true, false) { continue }
    arrived.push(number)
    start = packets.max_time - time_left - (last - number)
    _ = saved.receive("k", :packet(Packet { sequence: number, start, spacing: 1, samples: [5] }))
  }

  state.end_as_first_version(edit saved, "k", last + 1 + lost)

  // Here a time is counted back from the clock's last instant, which is the same as `end`.
  for from in 0..7 {
    for to in 0..=from {
      is_unknown = List.filled_by(last + 1 + lost, i => i).any(missing => arrived.all(number => {
        time = time_left + last - number
        (number < missing and (to < time or to == 0)) or (number > missing and from > time)
      }))

      window = "{before_last(from)} {before_last(to)}"
      expect ask(saved, "PEAK k {window}").starts_with("unknown") == is_unknown
      for verb in ["RECORD", "GAPS"] {
        expect ask(saved, "{verb} k {window}").contains("gap") == is_unknown
      }
    }
  }
}

// The last page takes every length, from one line to full.
test "a gap after the clock's last instant is listed once, and its page fits in a datagram" {
  count = each(1..=120)
  last = packets.max_packets - 2
  var saved = State()
  _ = saved.receive("k", :packet(Packet {
    sequence: last,
    start: packets.max_time - (count - 1),
    spacing: 1,
    samples: List.filled(count, packets.Tension(5)),
  }))

  state.end_as_first_version(edit saved, "k", last + 2)

  from = before_last(count - 1)
  expect all_lines(saved, "RECORD", from)
    == List.filled_by(count, i => "{before_last(count - 1 - i)} 5")
      + ["gap packets={last + 1}..{last + 1} after=4000000000 before=end"]
  expect "OK RECORD {"k".repeat(64)} {from} end {ask(saved, "RECORD k {from} end")}\n".size <= 1400
}
