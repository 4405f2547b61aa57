// A plain model of spells and verdicts. It follows README.md's words, with the whole flight in one
// list, and calls nothing of the server's.
import sim
import ../helpers/in_memory { all_lines, ask, received, seconds }
import ./flights { Batch, fly, Sent }

// A gap has no load, and covers the instants from `first` through `last`.
data Entry { first: Int, last: Int, load: Int?, line: Text = "" }
data Question { limit: Int, release: Int, from: Int, to: Int }

// A spell's first and last entries.
type Stretch = (Int, Int)

fn entries_of(flight: [Sent], arrived: [Int], has_ended: Bool) -> List<Entry> {
  var entries = List<Entry>(), next = 0, free_from = 0, after: Text = "start"
  for number in arrived {
    times = flight[number].times
    if number > next {
      line = "gap packets={next}..{number - 1} after={after} before={seconds(times[0])}"
      entries.push(Entry { first: free_from, last: times[0] - 1, load: none, line })
    }

    for i, time in times {
      entries.push(Entry { first: time, last: time, load: flight[number].loads[i] })
      free_from = time + 1
      after = seconds(time)
    }

    next = number + 1
  }

  if not has_ended or next < flight.size {
    last = if has_ended { "{flight.size - 1}" } else { "?" }
    line = "gap packets={next}..{last} after={after} before=end"
    entries.push(Entry { first: free_from, last: Int.max_value(), load: none, line })
  }

  entries
}

fn Entry.is_in(self, question: Question) -> Bool {
  @first <= question.to and question.from <= @last
}

fn Entry.is_above(self, tension: Int) -> Bool { @load is some(load) and load > tension }

fn spells_in(entries: [Entry], question: Question) -> List<Stretch> {
  can_join = entries.map(entry => entry.is_in(question) and entry.is_above(question.release))
  var found = List<Stretch>()
  for first in 0..entries.size {
    if not can_join[first] or can_join.get(first - 1) == true { continue }
    end = first + (can_join[first..].find(false) else (entries.size - first))
    if entries[first..end].any(entry => entry.is_above(question.limit)) {
      found.push((first, end - 1))
    }
  }

  found
}

fn spell_line(entries: [Entry], stretch: Stretch, question: Question, is_disputed: Bool) -> Text {
  (first, last) = stretch
  best = entries[first..last + 1].min_by(entry => (-(entry.load else panic("a gap")), entry.first))
    else panic("an empty spell")
  ends = "spell first={seconds(entries[first].first)} last={seconds(entries[last].first)}"
  highest = "{best.load else panic("a gap")} at={seconds(best.first)}"
  beside = [first - 1, last + 1].filter(i => 0 <= i < entries.size)
  reason = if is_disputed {
    "conflict"
  } else if beside.any(i => entries[i].load is none) {
    "missing"
  } else if beside.any(i => entries[i].is_above(question.release)) {
    "window"
  } else {
    return "{ends} exact peak={highest}"
  }

  "{ends} unknown lower_bound={highest} reason={reason}"
}

fn expected_spells(entries: [Entry], question: Question, is_disputed: Bool) -> List<Text> {
  found = spells_in(entries, question)
  var lines = List<Text>()
  for at, entry in entries {
    if entry.load is none and entry.is_in(question) { lines.push(entry.line) }
    if found.first_where(stretch => stretch.0 == at) is some(stretch) {
      lines.push(spell_line(entries, stretch, question, is_disputed))
    }
  }

  lines
}

// Returns the number of spells, and their nanoseconds.
fn figures_of(entries: [Entry], question: Question) -> (Int, Int) {
  found = spells_in(entries, question)
  var count = found.size
  for i in 1..found.size {
    between = entries[found[i - 1].1..found[i].0]
    if not between.any(entry => entry.load is some(load) and load <= question.release) {
      count -= 1
    }
  }

  (count, found.sum(((first, last)) => entries[last].first - entries[first].first))
}

fn totals_of(flights: [List<Entry>], question: Question) -> (Int, Int) {
  figures = flights.map(entries => figures_of(entries, question))
  (figures.sum(pair => pair.0), figures.sum(pair => pair.1))
}

fn expected_verdict(flights: [List<Entry>], question: Question, is_disputed: Bool) -> Text {
  (count, duration) = totals_of(flights, question)
  entries = flights.flatten()
  has_gap = entries.any(entry => entry.load is none and entry.is_in(question))
  if is_disputed { return "unknown reason=conflict" }
  if count > 0 and has_gap {
    return "exceeded min_spells={count} min_seconds={seconds(duration)}"
  }

  if count > 0 { return "exceeded spells={count} seconds={seconds(duration)}" }
  if has_gap { return "unknown reason=missing" }
  if flights.any(flight => not flight.any(entry => entry.is_in(question))) { return "no_readings" }
  "within"
}

// A verdict on what was seen has to be true of the flights as they were flown, with nothing lost.
fn check_against_flown(
  verdict: Str,
  seen: [List<Entry>],
  flown: [List<Entry>],
  question: Question,
) {
  if verdict.contains("min_") {
    (count, duration) = totals_of(seen, question)
    (true_count, true_duration) = totals_of(flown, question)
    expect count <= true_count and duration <= true_duration
  } else if not verdict.starts_with("unknown") {
    expect verdict == expected_verdict(flown, question, false)
  }
}

// Compares the replies with the model's, and with the flight as it was flown.
fn check_overloads(flight: [Sent]) {
  all_numbers = List.filled_by(flight.size, i => i)
  arrived = all_numbers.filter(_ => Sim.below(4) > 0)
  has_ended = arrived.is_empty() or Sim.below(3) > 0
  is_disputed = Sim.below(8) == 0

  var datagrams = arrived.reversed().map(number => copy flight[number].datagram)
  if has_ended { datagrams.push("END k {flight.size}") }
  if is_disputed { datagrams.push("DATA k 1 0 1 5") }
  saved = received(datagrams.map(datagram => datagram[..]))
  entries = entries_of(flight, arrived, has_ended)
  flown = entries_of(flight, all_numbers, true)

  length = flown[flown.size - 1].last + 3
  for _ in 0..20 {
    limit = Sim.below(4)
    from = Sim.below(length)
    question = Question { limit, release: Sim.below(limit + 1), from, to: from + Sim.below(length) }
    thresholds = "{limit} {question.release}"
    lines = all_lines(saved, "SPELLS", seconds(from), seconds(question.to), thresholds)
    verdict = ask(saved, "LOAD k {thresholds} {seconds(from)} {seconds(question.to)}")
    expect lines == expected_spells(entries, question, is_disputed)
    expect verdict == expected_verdict([entries], question, is_disputed)

    true_spells = expected_spells(flown, Question { ..question, from: 0, to: length }, false)
    for line in lines {
      if line.contains("exact") { expect true_spells.has(line) }
    }

    check_against_flown(verdict, [entries], [flown], question)
  }
}

test "whatever is lost, spells and verdicts match a plain model, and the real flight" (
  batches: [Batch; 6],
) {
  check_overloads(fly(batches))
}

test "the same holds of a flight whose spells take several pages" (batches: [Batch; 60]) {
  check_overloads(fly(batches))
}

test "in any order, a list's verdict matches the plain model, and the real flights" (
  line: [[Batch; 3]; 3],
) {
  names = ["k", "k1", "j"]
  var datagrams = List<Text>(), seen = List<List<Entry>>(), flown = List<List<Entry>>()
  for at, name in names {
    flight = fly(line[at])
    arrived = [0, 1, 2].filter(_ => Sim.below(8) > 0)
    has_ended = arrived.is_empty() or Sim.below(6) > 0
    for number in arrived { datagrams.push(flight[number].datagram.replace("k", name)) }
    if has_ended { datagrams.push("END {name} 3") }
    seen.push(entries_of(flight, arrived, has_ended))
    flown.push(entries_of(flight, [0, 1, 2], true))
  }

  is_disputed = Sim.below(8) == 0
  if is_disputed { datagrams.push("DATA k 1 0 1 5") }
  saved = received(datagrams.map(datagram => datagram[..]))

  for _ in 0..10 {
    limit = Sim.below(4)
    from = Sim.below(25)
    question = Question { limit, release: Sim.below(limit + 1), from, to: from + Sim.below(25) }
    arguments = "{limit} {question.release} {seconds(from)} {seconds(question.to)}"
    verdict = expected_verdict(seen, question, is_disputed)
    for list in ["k,k1,j", "k,j,k1", "k1,k,j", "k1,j,k", "j,k,k1", "j,k1,k"] {
      expect ask(saved, "LOAD {list} {arguments}") == verdict
    }

    expect (ask(saved, "LOAD k,k1,j {arguments}") == "within")
      == names.all(name => ask(saved, "LOAD {name} {arguments}") == "within")

    check_against_flown(verdict, seen, flown, question)
  }
}
