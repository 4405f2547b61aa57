// Parses a datagram into a request. README.md describes the protocol.
import ./packets { Newtons, Packet, PacketCount, Seconds, Sequence, Spacing, Tension, Time }
import ./spells { Thresholds }
import ./state { FlightName, FlightNames, Message }
import ./timeline { Window }

// A reply repeats its list of flights. This leaves room for any verdict, within 1,400 bytes.
const max_list_size = 1_200

pub table Verb | word: Str {
  data         | "DATA"
  end          | "END"
  status       | "STATUS"
  peak         | "PEAK"
  record       | "RECORD"
  gaps         | "GAPS"
  spells       | "SPELLS"
  load         | "LOAD"
}

// A question about one flight.
pub type Query = status | peak(Window) | record(Window) | gaps(Window) | spells(Thresholds, Window)

pub type Request =
  | report(FlightName, Message)
  | ask(FlightName, Query)
  | load(FlightNames, Thresholds, Window)

// The part of a request that's wrong.
pub type Invalid =
  | newline
  | arguments
  | list
  | flight
  | sequence
  | start
  | spacing
  | samples
  | count
  | limit
  | release
  | window

// Returns none for a datagram that isn't meant for this server.
pub fn verb_of(datagram: [u8]) -> Verb? {
  word = try datagram.words().first()
  Verb.all.first_where(verb => verb.word.bytes == word)
}

pub fn parse(verb: Verb, datagram: [u8]) -> Request fails Invalid {
  // A request is one whole line, and no such line is refused for its newline.
  claim (fails :newline) == not is_one_line(datagram)

  // A packet that its sender cut short would otherwise pass for a whole one with fewer readings.
  if datagram.find('\n') != datagram.size - 1 { fail :newline }

  words = (datagram.utf8() else fail :arguments).words().list()
  [_, name, ..] = words[..] else fail :arguments
  parse_request(verb, name, words[2..])
}

// `words` are those after the name. Each arm checks its parts in the order that they're written,
// which decides the error for a request that has several faults.
fn parse_request(verb: Verb, name: Str, words: [Str]) -> Request fails Invalid {
  claim never fails :newline

  match verb {
    :data => :report(parse_flight(name), :packet(parse_packet(words)))
    :end => :report(parse_flight(name), :end(parse_end(words)))
    :status => :ask(parse_flight(name), if words.is_empty() { :status } else { fail :arguments })
    :peak => :ask(parse_flight(name), :peak(parse_window(words)))
    :record => :ask(parse_flight(name), :record(parse_window(words)))
    :gaps => :ask(parse_flight(name), :gaps(parse_window(words)))
    :spells => {
      (limit, release, window) = split_overload_words(words)
      :ask(parse_flight(name), :spells(parse_thresholds(limit, release), parse_window(window)))
    }
    :load => {
      (limit, release, window) = split_overload_words(words)
      :load(parse_flights(name), parse_thresholds(limit, release), parse_window(window))
    }
  }
}

fn parse_flight(word: Str) -> FlightName fails Invalid { FlightName.of(word) else fail :flight }

fn parse_flights(word: Str) -> FlightNames fails Invalid {
  claim if word.size > 1_200 { fails :list } else { succeeds or fails :flight }

  if word.size > max_list_size { fail :list }
  FlightNames.of(word.split(',').map(name => parse_flight(name))) else fail :flight
}

fn parse_end(words: [Str]) -> PacketCount fails Invalid {
  [count] = words else fail :arguments
  parse_count(count) else fail :count
}

// Returns the words for the limit, the release and any window, without parsing them.
fn split_overload_words(words: [Str]) -> (Str, Str, [Str]) fails Invalid {
  [limit, release] | [limit, release, _, _] = words else fail :arguments
  (limit, release, words[2..])
}

fn parse_thresholds(limit_word: Str, release_word: Str) -> Thresholds fails Invalid {
  limit = parse_tension(limit_word) else fail :limit
  release = parse_tension(release_word) else fail :release
  if release > limit { fail :release }
  Thresholds { limit, release }
}

fn parse_window(words: [Str]) -> Window fails Invalid {
  if words.is_empty() { return timeline.whole_flight }
  [from_word, to_word] = words else fail :arguments
  from = parse_time(from_word) else fail :window
  to = if to_word == "end" { packets.max_time } else { parse_time(to_word) else fail :window }
  if from > to { fail :window }
  Window { from, to }
}

fn parse_packet(words: [Str]) -> Packet fails Invalid {
  [sequence_word, start_word, spacing_word, ..] = words else fail :arguments
  sequence = parse_sequence(sequence_word) else fail :sequence
  start = parse_time(start_word) else fail :start
  spacing = Spacing.of(parse_time(spacing_word) else fail :spacing) else fail :spacing

  var samples = List<Tension>()
  for word in words[3..] { samples.push(parse_tension(word) else fail :samples) }
  if not 1 <= samples.size <= packets.max_samples { fail :samples }
  if start + (samples.size - 1) * spacing > packets.max_time { fail :start }
  Packet { sequence, start, spacing, samples }
}

fn parse_sequence(word: Str) -> Sequence? { Sequence.of(try word.parse_digits(10)) }

fn parse_count(word: Str) -> PacketCount? { PacketCount.of(try word.parse_digits(10)) }

fn parse_time(word: Str) -> Time? { Time.of((try Seconds.read(word)).units) }

fn parse_tension(word: Str) -> Tension? { Tension.of(try Newtons.read(word)) }

// ## Terms for claims

spec fn is_one_line(datagram: [u8]) -> Bool {
  datagram.size > 0
    and every at in 0..datagram.size { (datagram[at] == '\n') == (at == datagram.size - 1) }
}

// Wherever a valid request is cut short, what's left is refused.
pub proof fn cut_request_is_refused(verb: Verb, datagram: [u8], size: Size) {
  require size < datagram.size

  claim if parse(verb, datagram) succeeds { parse(verb, datagram[..size]) fails :newline }
}
