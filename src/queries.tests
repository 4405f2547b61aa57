import sim
import ./helpers/in_memory { all_lines, ask, before_last, deliver, parsed, received, seconds }

test "a slow rate isn't a gap, and neither is a pause between packets" {
  saved = received(["DATA k 0 0 0.001 1 2", "DATA k 1 0.002 60 9 3", "DATA k 2 900 1 4", "END k 3"])
  expect ask(saved, "PEAK k") == "exact peak=9 at=0.002"
  expect ask(saved, "PEAK k 1 end") == "exact peak=4 at=900"
  expect ask(saved, "PEAK k 1 60.002") == "exact peak=3 at=60.002"
  expect ask(saved, "PEAK k 1 60") == "exact peak=none"
}

test "a gap is every instant between the readings on either side of it" {
  saved = received(["DATA k 0 0 1 5 6", "DATA k 2 8 1 7 4", "END k 3"])
  expect ask(saved, "PEAK k 0 1") == "exact peak=6 at=1"
  expect ask(saved, "PEAK k 0 1.000000001") == "unknown lower_bound=6 at=1 reason=missing"
  expect ask(saved, "PEAK k 3 4") == "unknown lower_bound=none reason=missing"
  expect ask(saved, "PEAK k 7.999999999 9") == "unknown lower_bound=7 at=8 reason=missing"
  expect ask(saved, "PEAK k 8 9") == "exact peak=7 at=8"
}

test "the first packets can be missing" {
  expect ask(received(["DATA k 1 5 1 7"]), "PEAK k 4 5")
    == "unknown lower_bound=7 at=5 reason=missing"
  expect ask(received(["DATA k 0 5 1 7"]), "PEAK k 4 5") == "exact peak=7 at=5"
}

test "only the end shows that nothing follows the latest packet" {
  unknown = "unknown lower_bound=7 at=5 reason=missing"
  expect ask(received(["DATA k 0 5 1 7"]), "PEAK k 5 6") == unknown
  expect ask(received(["DATA k 0 5 1 7", "END k 2"]), "PEAK k 5 6") == unknown
  expect ask(received(["DATA k 0 5 1 7", "END k 1"]), "PEAK k 5 6") == "exact peak=7 at=5"
  expect ask(received(["END k 1"]), "PEAK k") == "unknown lower_bound=none reason=missing"
  expect ask(received(["END k 0"]), "PEAK k") == "exact peak=none"
}

test "a peak can be below zero, and a tie goes to the earliest reading" {
  saved = received(["DATA k 1 3 1 -0.5", "DATA k 0 0 1 -2 -0.5 -0.5", "END k 2"])
  expect ask(saved, "PEAK k") == "exact peak=-0.5 at=1"
}

test "a disputed flight has no exact peak" {
  saved = received(["DATA k 0 0 1 5", "END k 1", "DATA k 0 0 1 900"])
  expect ask(saved, "PEAK k") == "unknown lower_bound=5 at=0 reason=conflict"
}

test "an end has to leave time on the clock for the packets that are missing" {
  last = "DATA k 0 3999999999.999999999 1 5"
  expect ask(received([last, "END k 2"]), "PEAK k")
    == "unknown lower_bound=5 at=3999999999.999999999 reason=missing"
  expect ask(received([last, "END k 3"]), "STATUS k")
    == "disputed packets=1/? readings=1 first_conflict=END:3 was=open"
  expect ask(received(["END k 3", last]), "STATUS k")
    == "disputed packets=0/3 readings=0 first_conflict=DATA:0 was=incomplete"

  // With no time left for packet 1, its gap would touch no window, and this would pass for exact.
  expect ask(received(["DATA k 0 4000000000 1 5", "END k 2"]), "PEAK k")
    == "unknown lower_bound=5 at=4000000000 reason=conflict"
}

test "another flight's packets don't fill a gap" {
  saved = received(["DATA j 0 0 1 9", "DATA k 1 5 1 7", "DATA k1 0 0 1 9", "END k 2"])
  expect ask(saved, "PEAK k") == "unknown lower_bound=7 at=5 reason=missing"
}

test "the record has each reading at its own packet's spacing, and each gap in its place" {
  saved = received(["DATA k 4 9 0.25 7 8", "DATA k 1 1 2 5 6.5", "DATA k 1 1 2 5 6.5"])
  expect ask(saved, "RECORD k") == """
    open
    gap packets=0..0 after=start before=1
    1 5
    3 6.5
    gap packets=2..3 after=3 before=9
    9 7
    9.25 8
    gap packets=5..? after=9.25 before=end
    done
    """
  expect ask(saved, "RECORD k 1 3") == "open\n1 5\n3 6.5\ndone"
  expect ask(saved, "GAPS k 2 9") == "open\ngap packets=2..3 after=3 before=9\ndone"
}

test "a listing begins with its flight's stage" {
  messages = ["DATA k 0 0 1 5", "END k 2", "DATA k 1 1 1 5", "DATA k 1 1 1 900"]
  last = each(0..4)
  reply = ask(received(messages[..last + 1]), each("RECORD k", "GAPS k 0 0"))
  expect reply.lines()[0] == ["open", "incomplete", "complete", "disputed"][last]
}

test "paging neither skips nor repeats a line, wherever the pages break" {
  samples = each(1, 2, 7, 400)
  var saved = received(["END k 200"]), record = List<Text>(), gaps = List<Text>()
  for pair in 0..100 {
    start = pair * 1000
    deliver(edit saved, "DATA k {2 * pair} {start} 1{" 5".repeat(samples)}")
    for index in 0..samples { record.push("{start + index} 5") }

    missing = 2 * pair + 1
    before = if pair == 99 { "end" } else { "{start + 1000}" }
    gap = "gap packets={missing}..{missing} after={start + samples - 1} before={before}"
    record.push(gap)
    gaps.push(gap)
  }

  expect all_lines(saved, "RECORD") == record
  expect all_lines(saved, "GAPS") == gaps
}

// Each window is a few pages long. Its ends pass over every instant of a packet and of a gap, and
// its last page takes every length, from one line to full.
test "paging keeps to a window that begins and ends in the middle of the flight" {
  // Every other packet arrives, with three readings. Each line has the instants that it covers.
  var saved = State(), lines = List<(Int, Int, Text)>()
  for pair in 0..100 {
    start = pair * 5
    _ = saved.receive("k", :packet(Packet {
      sequence: 2 * pair,
      start,
      spacing: 1,
      samples: [5, 6, 7],
    }))

    for i in 0..3 {
      lines.push((start + i, start + i, "{seconds(start + i)} {5 + i}"))
    }

    missing = "{2 * pair + 1}..{2 * pair + 1}"
    gap = "gap packets={missing} after={seconds(start + 2)} before={seconds(start + 5)}"
    lines.push((start + 3, start + 4, gap))
  }

  from = each(10..15)
  for to in 200..320 {
    record =
      lines.filter(((first, last, _)) => first <= to and from <= last).map(line => copy line.2)
    expect all_lines(saved, "RECORD", seconds(from), seconds(to)) == record
    expect all_lines(saved, "GAPS", seconds(from), seconds(to))
      == record.filter(line => line.starts_with("gap"))
  }
}

// Packet n has a reading at each of the ten seconds from 10n on.
fn deliver_packet(edit saved: State, number: Int) {
  deliver(edit saved, "DATA k {number} {10 * number} 1{" 123456.789".repeat(10)}")
}

// Returns the seconds that a line accounts for, in a flight of those packets.
fn seconds_covered(line: Str) -> List<Int> {
  gap = line.strip_prefix("gap packets=") else return [whole_number(line.cut(' ').0)]
  numbers = gap.cut(' ').0.split_text("..").map(word => whole_number(word))
  List.filled_by(10 * (numbers[1] - numbers[0] + 1), i => 10 * numbers[0] + i)
}

fn whole_number(word: Str) -> Int { word.to_int() else panic("that's not a whole number") }

test "if packets arrive between pages, each reading is listed once, or else its gap is" {
  var saved = received(["END k 60"]), covered = List<Int>(), from: Text = "0"
  for _ in 0..30 { deliver_packet(edit saved, Sim.below(60)) }
  loop {
    page = ask(saved, "RECORD k {from} end")
    lines = page.lines()
    for line in lines[1..lines.size - 1] { covered.append(seconds_covered(line)) }
    from = lines[lines.size - 1].strip_prefix("next ") else break
    for _ in 0..20 { deliver_packet(edit saved, Sim.below(60)) }
  }

  expect covered == List.filled_by(600, second => second)
}

// ## A plain model
// It's written from SPEC.md, and calls nothing of the server's. Its times are a few nanoseconds, so
// that windows often begin or end right at the edge of a packet or a gap.

type Small = Int where 0 <= it <= 3
type Instant = Int where 0 <= it <= 12

data Batch { pause: Small, slowness: Small, loads: [Small; 3], is_short: Bool }
type Delivery = packet(Small) | end

data Sent { datagram: Text, times: List<Int>, loads: List<Int> }

fn fly(batches: [Batch]) -> List<Sent> {
  var flight = List<Sent>(), free_from = 0
  for number, batch in batches {
    start = free_from + batch.pause
    spacing = batch.slowness + 1
    loads = batch.loads[..if batch.is_short { 1 } else { 3 }].map(load => Int(load))
    times = List.filled_by(loads.size, i => start + i * spacing)
    words = loads.map(load => "{load}").join(" ")
    flight.push(Sent {
      datagram: "DATA k {number} {seconds(start)} {seconds(spacing)} {words}",
      times,
      loads,
    })

    free_from = times[times.size - 1] + 1
  }

  flight
}

// Whether packet `number` could have a reading at `time`, going only by the packets that arrived.
fn could_be_at(flight: [Sent], arrived: Set<Int>, number: Int, time: Int) -> Bool {
  arrived.all(other => flight[other].times.all(t => if other < number {
    t < time
  } else {
    t > time
  }))
}

test "whatever is lost, repeated or reordered, the answers match a plain model" (
  batches: [Batch; 4],
  deliveries: List<Delivery>,
) {
  flight = fly(batches)
  var arrived = Set<Int>(), has_ended = false, datagrams = List<Text>()
  for delivery in deliveries {
    match delivery {
      :packet(number) => {
        _ = arrived.add(number)
        datagrams.push(flight[number].datagram)
      }
      :end => {
        has_ended = true
        datagrams.push("END k 4")
      }
    }
  }

  if datagrams.is_empty() { return }
  saved = received(datagrams.map(datagram => datagram[..]))

  // Before the end arrives, there may be a fifth packet for all that the server knows.
  missing = List.filled_by(if has_ended { 4 } else { 5 }, i => i).filter(i => not arrived.has(i))
  for _ in 0..10 {
    from = Sim.below(30)
    to = from + Sim.below(20)
    window = "{seconds(from)} {seconds(to)}"

    var seen = List<(Int, Int)>(), is_unknown = false
    for time in from..=to {
      if missing.any(number => could_be_at(flight, arrived, number, time)) { is_unknown = true }
      for number in arrived {
        if flight[number].times.find(time) is some(i) { seen.push((time, flight[number].loads[i])) }
      }
    }

    best = seen.min_by(((time, load)) => (-load, time))
    highest = if best is some((time, load)) { "{load} at={seconds(time)}" } else { "none" }
    expect ask(saved, "PEAK k {window}")
      == if is_unknown {
        "unknown lower_bound={highest} reason=missing"
      } else {
        "exact peak={highest}"
      }

    record = ask(saved, "RECORD k {window}")
    lines = record.lines()
    expect lines[1..].filter(line => not line.starts_with("gap")).join("\n")
      == (seen.map(((time, load)) => "{seconds(time)} {load}") + ["done"]).join("\n")
    expect record.contains("gap") == is_unknown
    expect ask(saved, "GAPS k {window}") == lines.filter(line => not line[0].is_digit()).join("\n")
  }
}

// Two readings, at `start` and one nanosecond later, or an end.
type Stray = packet(number: Small, start: Instant, load: Bool) | end(total: Small)

// Whether no sensor could have sent both, or the first at all.
fn contradict(a: Stray, b: Stray) -> Bool {
  match (a, b) {
    (:end(_), :end(_)) => a != b
    (:packet(number, _, _), :end(total)) => number >= total
    (:end(_), :packet(_, _, _)) => false
    (:packet(number, start, _), :packet(other, other_start, _)) => {
      has_room = other <= number or other_start >= start + 1 + (other - number)
      start < number or (number == other and a != b) or not has_room
    }
  }
}

fn stray_datagram(stray: Stray) -> Text {
  match stray {
    :packet(number, start, load) =>
      "DATA k {number} {seconds(start)} {seconds(1)} 1 {if load { 1 } else { 2 }}"
    :end(total) => "END k {total}"
  }
}

test "a flight is disputed exactly if its messages contradict each other" (strays: [Stray; 3]) {
  datagrams = strays.map(stray_datagram)
  saved = received(datagrams.map(datagram => datagram[..]))
  expect ask(saved, "STATUS k").starts_with("disputed")
    == strays.any(a => strays.any(b => contradict(a, b)))
}

// The stage of a flight that has these messages, which agree.
fn stage_after(strays: [Stray]) -> Str {
  some(:end(total)) = strays.first_where(stray => stray is :end(_)) else return "open"
  for number in 0..total {
    if not strays.any(stray => stray is :packet(sent, _, _) and sent == number) {
      return "incomplete"
    }
  }

  "complete"
}

// The words that should follow the counts in the status of a flight that was sent these messages.
fn cause_of_dispute(strays: [Stray]) -> Text {
  for at, stray in strays {
    so_far = strays[..at + 1]
    if not so_far.any(a => so_far.any(b => contradict(a, b))) { continue }
    message = match stray {
      :packet(number, _, _) => "DATA:{number}"
      :end(total) => "END:{total}"
    }

    return "first_conflict={message} was={stage_after(strays[..at])}"
  }

  ""
}

test "whatever arrives, a status names the first conflict and the stage before it, if any" (
  strays: [Stray; 6],
) {
  datagrams = strays.map(stray_datagram)
  for count in 1..=strays.size {
    status = ask(received(datagrams[..count].map(datagram => datagram[..])), "STATUS k")
    expect status.words().list()[3..].join(" ") == cause_of_dispute(strays[..count])
  }
}

// ## A plain model of spells
// It follows README.md's words, with the whole flight in one list.

// A gap has no load, and covers the instants from `first` through `last`.
data Entry { first: Int, last: Int, load: Int?, line: Text = "" }
data Question { limit: Int, release: Int, from: Int, to: Int }

// A spell's first and last entries.
type Stretch = (Int, Int)

fn entries_of(flight: [Sent], arrived: [Int], has_ended: Bool) -> List<Entry> {
  var entries = List<Entry>(), next = 0, free_from = 0, after: Text = "start"
  for number in arrived {
    times = flight[number].times
    if number > next {
      line = "gap packets={next}..{number - 1} after={after} before={seconds(times[0])}"
      entries.push(Entry { first: free_from, last: times[0] - 1, load: none, line })
    }

    for i, time in times {
      entries.push(Entry { first: time, last: time, load: flight[number].loads[i] })
      free_from = time + 1
      after = seconds(time)
    }

    next = number + 1
  }

  if not has_ended or next < flight.size {
    last = if has_ended { "{flight.size - 1}" } else { "?" }
    line = "gap packets={next}..{last} after={after} before=end"
    entries.push(Entry { first: free_from, last: Int.max_value(), load: none, line })
  }

  entries
}

fn Entry.is_in(self, question: Question) -> Bool {
  @first <= question.to and question.from <= @last
}

fn Entry.is_above(self, tension: Int) -> Bool { @load is some(load) and load > tension }

fn spells_in(entries: [Entry], question: Question) -> List<Stretch> {
  can_join = entries.map(entry => entry.is_in(question) and entry.is_above(question.release))
  var found = List<Stretch>()
  for first in 0..entries.size {
    if not can_join[first] or can_join.get(first - 1) == true { continue }
    end = first + (can_join[first..].find(false) else (entries.size - first))
    if entries[first..end].any(entry => entry.is_above(question.limit)) {
      found.push((first, end - 1))
    }
  }

  found
}

fn spell_line(entries: [Entry], stretch: Stretch, question: Question, is_disputed: Bool) -> Text {
  (first, last) = stretch
  best = entries[first..last + 1].min_by(entry => (-(entry.load else panic("a gap")), entry.first))
    else panic("an empty spell")
  ends = "spell first={seconds(entries[first].first)} last={seconds(entries[last].first)}"
  highest = "{best.load else panic("a gap")} at={seconds(best.first)}"
  beside = [first - 1, last + 1].filter(i => 0 <= i < entries.size)
  reason = if is_disputed {
    "conflict"
  } else if beside.any(i => entries[i].load is none) {
    "missing"
  } else if beside.any(i => entries[i].is_above(question.release)) {
    "window"
  } else {
    return "{ends} exact peak={highest}"
  }

  "{ends} unknown lower_bound={highest} reason={reason}"
}

fn expected_spells(entries: [Entry], question: Question, is_disputed: Bool) -> List<Text> {
  found = spells_in(entries, question)
  var lines = List<Text>()
  for at, entry in entries {
    if entry.load is none and entry.is_in(question) { lines.push(entry.line) }
    if found.first_where(stretch => stretch.0 == at) is some(stretch) {
      lines.push(spell_line(entries, stretch, question, is_disputed))
    }
  }

  lines
}

// Returns the number of spells, and their nanoseconds.
fn figures_of(entries: [Entry], question: Question) -> (Int, Int) {
  found = spells_in(entries, question)
  var count = found.size
  for i in 1..found.size {
    between = entries[found[i - 1].1..found[i].0]
    if not between.any(entry => entry.load is some(load) and load <= question.release) {
      count -= 1
    }
  }

  (count, found.sum(((first, last)) => entries[last].first - entries[first].first))
}

fn totals_of(flights: [List<Entry>], question: Question) -> (Int, Int) {
  figures = flights.map(entries => figures_of(entries, question))
  (figures.sum(pair => pair.0), figures.sum(pair => pair.1))
}

fn expected_verdict(flights: [List<Entry>], question: Question, is_disputed: Bool) -> Text {
  (count, duration) = totals_of(flights, question)
  entries = flights.flatten()
  has_gap = entries.any(entry => entry.load is none and entry.is_in(question))
  if is_disputed { return "unknown reason=conflict" }
  if count > 0 and has_gap {
    return "exceeded min_spells={count} min_seconds={seconds(duration)}"
  }

  if count > 0 { return "exceeded spells={count} seconds={seconds(duration)}" }
  if has_gap { return "unknown reason=missing" }
  if flights.any(flight => not flight.any(entry => entry.is_in(question))) { return "no_readings" }
  "within"
}

// Compares the replies with the model's, and with the flight as it was flown.
fn check_overloads(flight: [Sent]) {
  all_numbers = List.filled_by(flight.size, i => i)
  arrived = all_numbers.filter(_ => Sim.below(4) > 0)
  has_ended = arrived.is_empty() or Sim.below(3) > 0
  is_disputed = Sim.below(8) == 0

  var datagrams = arrived.reversed().map(number => copy flight[number].datagram)
  if has_ended { datagrams.push("END k {flight.size}") }
  if is_disputed { datagrams.push("DATA k 1 0 1 5") }
  saved = received(datagrams.map(datagram => datagram[..]))
  entries = entries_of(flight, arrived, has_ended)
  flown = entries_of(flight, all_numbers, true)

  length = flown[flown.size - 1].last + 3
  for _ in 0..20 {
    limit = Sim.below(4)
    from = Sim.below(length)
    question = Question { limit, release: Sim.below(limit + 1), from, to: from + Sim.below(length) }
    thresholds = "{limit} {question.release}"
    lines = all_lines(saved, "SPELLS", seconds(from), seconds(question.to), thresholds)
    verdict = ask(saved, "LOAD k {thresholds} {seconds(from)} {seconds(question.to)}")
    expect lines == expected_spells(entries, question, is_disputed)
    expect verdict == expected_verdict([entries], question, is_disputed)

    true_spells = expected_spells(flown, Question { ..question, from: 0, to: length }, false)
    for line in lines {
      if line.contains("exact") { expect true_spells.has(line) }
    }

    if verdict.contains("min_") {
      (count, duration) = figures_of(entries, question)
      (true_count, true_duration) = figures_of(flown, question)
      expect count <= true_count and duration <= true_duration
    } else if not verdict.starts_with("unknown") {
      expect verdict == expected_verdict([flown], question, false)
    }
  }
}

test "whatever is lost, spells and verdicts match a plain model, and the real flight" (
  batches: [Batch; 6],
) {
  check_overloads(fly(batches))
}

test "the same holds of a flight whose spells take several pages" (batches: [Batch; 60]) {
  check_overloads(fly(batches))
}

test "in any order, a list's verdict matches the plain model, and the real flights" (
  line: [[Batch; 3]; 3],
) {
  names = ["k", "k1", "j"]
  var datagrams = List<Text>(), seen = List<List<Entry>>(), flown = List<List<Entry>>()
  for at, name in names {
    flight = fly(line[at])
    arrived = [0, 1, 2].filter(_ => Sim.below(8) > 0)
    has_ended = arrived.is_empty() or Sim.below(6) > 0
    for number in arrived { datagrams.push(flight[number].datagram.replace("k", name)) }
    if has_ended { datagrams.push("END {name} 3") }
    seen.push(entries_of(flight, arrived, has_ended))
    flown.push(entries_of(flight, [0, 1, 2], true))
  }

  is_disputed = Sim.below(8) == 0
  if is_disputed { datagrams.push("DATA k 1 0 1 5") }
  saved = received(datagrams.map(datagram => datagram[..]))

  for _ in 0..10 {
    limit = Sim.below(4)
    from = Sim.below(25)
    question = Question { limit, release: Sim.below(limit + 1), from, to: from + Sim.below(25) }
    arguments = "{limit} {question.release} {seconds(from)} {seconds(question.to)}"
    verdict = expected_verdict(seen, question, is_disputed)
    for list in ["k,k1,j", "k,j,k1", "k1,k,j", "k1,j,k", "j,k,k1", "j,k1,k"] {
      expect ask(saved, "LOAD {list} {arguments}") == verdict
    }

    expect (ask(saved, "LOAD k,k1,j {arguments}") == "within")
      == names.all(name => ask(saved, "LOAD {name} {arguments}") == "within")

    if verdict.contains("min_") {
      (count, duration) = totals_of(seen, question)
      (true_count, true_duration) = totals_of(flown, question)
      expect count <= true_count and duration <= true_duration
    } else if not verdict.starts_with("unknown") {
      expect verdict == expected_verdict(flown, question, false)
    }
  }
}

// ## Flights that the first version saved
// Its ends didn't have to leave time on the clock for the packets that were missing.

// Packet n has one reading, a nanosecond after packet n - 1's. Packet `last` is the highest to
// arrive, with `time_left` on the clock, and the end counts `lost` more.
test "however little time an end leaves, a missing packet is listed and makes a peak unknown" {
  last = each(0..3)
  time_left = each(0..3)
  lost = each(0..4)
  var arrived = List<Int>(), saved = State()
  for number in 0..=last {
    if number < last and each(true, false) { continue }
    arrived.push(number)
    start = packets.max_time - time_left - (last - number)
    _ = saved.receive("k", :packet(Packet { sequence: number, start, spacing: 1, samples: [5] }))
  }

  state.end_as_first_version(edit saved, "k", last + 1 + lost)

  // Here a time is counted back from the clock's last instant, which is the same as `end`.
  for from in 0..7 {
    for to in 0..=from {
      is_unknown = List.filled_by(last + 1 + lost, i => i).any(missing => arrived.all(number => {
        time = time_left + last - number
        (number < missing and (to < time or to == 0)) or (number > missing and from > time)
      }))

      window = "{before_last(from)} {before_last(to)}"
      expect ask(saved, "PEAK k {window}").starts_with("unknown") == is_unknown
      for verb in ["RECORD", "GAPS"] {
        expect ask(saved, "{verb} k {window}").contains("gap") == is_unknown
      }
    }
  }
}

// The last page takes every length, from one line to full.
test "a gap after the clock's last instant is listed once, and its page fits in a datagram" {
  count = each(1..=120)
  last = packets.max_packets - 2
  var saved = State()
  _ = saved.receive("k", :packet(Packet {
    sequence: last,
    start: packets.max_time - (count - 1),
    spacing: 1,
    samples: List.filled(count, packets.Tension(5)),
  }))

  state.end_as_first_version(edit saved, "k", last + 2)

  from = before_last(count - 1)
  expect all_lines(saved, "RECORD", from)
    == List.filled_by(count, i => "{before_last(count - 1 - i)} 5")
      + ["gap packets={last + 1}..{last + 1} after=4000000000 before=end"]
  expect "OK RECORD {"k".repeat(64)} {from} end {ask(saved, "RECORD k {from} end")}\n".size <= 1400
}
