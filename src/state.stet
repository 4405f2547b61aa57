// The saved flights, and the rules that every change to them has to follow.
part state_claims

import server/saved_state
import server/store
import ./packets { Packet, PacketCount, Sequence, Time }
import ./timeline { Window }

const name_characters =
  ascii_set_where(c => c is 'a'..='z' | 'A'..='Z' | '0'..='9' | '-' | '_' | '.')

pub type FlightName = Text where 1 <= it.size <= 64 and it.bytes.all(c => name_characters.has(c))

// A flight that was named twice would be counted twice.
pub type FlightNames = List<FlightName> where it.size >= 1 and are_distinct(it)

fn are_distinct(names: [FlightName]) -> Bool {
  every i in 0..names.size {
    every j in 0..i { names[i] != names[j] }
  }
}

// What the sensor sends. The end says how many packets the flight had, which is the only way to
// know that the last ones are missing. It can arrive before them.
pub type Message = packet(Packet) | end(PacketCount)

// A conflict is a message that contradicts an earlier one.
pub type Receipt = stored | duplicate | conflict

// How much of a flight has arrived, whether or not it's disputed.
pub type Stage = open | incomplete | complete

// A message without its readings.
pub type MessageId = packet(Sequence) | end(PacketCount)

pub data Conflict { message: MessageId, stage_before: Stage }

pub data Flight {
  packets: Size = 0,
  readings: Size = 0,
  total: PacketCount? = none,  // none until the end has arrived

  // After a conflict, there's no telling which of the sensor's messages were right.
  is_disputed: Bool = false,
  first_conflict: Conflict? = none,  // Earlier versions disputed a flight without keeping this.
}

pub fn Flight.stage(self) -> Stage {
  total = @total else return :open
  if @packets == total { :complete } else { :incomplete }
}

fn Message.id(self) -> MessageId {
  match self {
    :packet(packet) => :packet(packet.sequence)
    :end(total) => :end(total)
  }
}

type PacketKey = (Text, Sequence)

data PacketIndexes { start: store.Index<(Text, Time)> }

PacketIndexes is store.Indexes<PacketKey, Packet> {
  fn add_keys(edit self, key: PacketKey, packet: Packet) { @start.add((key.0, packet.start)) }
}

pub type State {
  flights: store.Table<Text, Flight> = store.Table(),
  packets: store.Table<PacketKey, Packet, store.OnDisk, PacketIndexes> = store.Table(),
}

pub State is store.Tables

pub const database = saved_state.Database<State>.new()

pub State is saved_state.Stored {
  // This runs after every change, and nothing is saved if a rule is broken.
  fn rules(before: State, after: State, edit tx: saved_state.Tx) {
    packets_are_fixed = after.packets.all_old_rows(before.packets, _ => false)
    kept_packets_are_fixed =
      tx.keeps_rule("a packet is never changed or removed", packets_are_fixed)
    proved require kept_packets_are_fixed

    disputes_last = after.flights.all_changes(before.flights, (_, was, now) => {
      was?.is_disputed != true or now?.is_disputed == true
    })

    kept_disputes_last = tx.keeps_rule("a disputed flight stays disputed", disputes_last)
    proved require kept_disputes_last

    causes_last = after.flights.all_changes(before.flights, (_, was, now) => {
      if was?.is_disputed != true and now?.is_disputed == true {
        now?.first_conflict is not none
      } else {
        now?.first_conflict == was?.first_conflict
      }
    })

    kept_causes_last =
      tx.keeps_rule("a first conflict is saved with its dispute, and never changed", causes_last)
    proved require kept_causes_last

    ends_are_fixed = after.flights.all_changes(
      before.flights,
      (_, was, now) => was?.total is none or now?.total == was?.total,
    )
    kept_ends_are_fixed =
      tx.keeps_rule("a flight's end is never changed or removed", ends_are_fixed)
    proved require kept_ends_are_fixed

    // These are proved of every change, and never run.
    if not tx.skips_proof {
      proved require if before.is_valid() { after.is_valid() }
      proved require every name: Text {
        if before.is_valid() and before.ends_in_time(name) { after.ends_in_time(name) }
      }
    }
  }
}

pub fn State.new() -> State { State {} }

pub fn State.flight(self, name: FlightName) -> Flight? { @flights.get(name) }

// The packets with these numbers, and those between them.
pub data Span { first: Sequence = 0, last: Sequence = packets.max_packets - 1 }

// Returns a span with all the packets that have readings in the window. It also takes in a neighbor
// on each side, which shows where any gap at the window's edge ends.
pub fn State.span_around(self, name: FlightName, window: Window) -> Span {
  claim @surrounds(name, result, window)

  // A proof doesn't know what an index on disk holds. So the index only proposes where to narrow
  // the span, and the packet itself decides.
  var span = Span {}
  earlier = @packets.all_by(it => it.start).under(name).through((name, window.from)).reversed()
  if earlier.limit(1).keys().pop() is some((_, number))
      and @packets.get((name, number)) is some(packet)
      and packet.start <= window.from {
    span.first = number
  }

  later = @packets.all_by(it => it.start).under(name).after((name, window.to))
  if later.limit(1).keys().pop() is some((_, number))
      and @packets.get((name, number)) is some(packet)
      and packet.start > window.to {
    span.last = number
  }

  span
}

// Walks the span's packets in order. It's inline so that a proof about the caller's loop knows
// which rows it gets.
pub inline fn State.packets_in(
  self,
  name: FlightName,
  span: Span,
) -> store.Iter<PacketKey, Packet, store.OnDisk> {
  @packets.all().under(name).from((name, span.first)).through((name, span.last))
}

// A flight begins with whichever of its messages arrives first.
pub fn State.receive(edit self, name: FlightName, message: Message) -> Receipt {
  // **The receipt.** A message is a duplicate exactly if it's saved already. It's a conflict
  // exactly if it contradicts itself or one that's saved.
  claim (result is :duplicate) == (old self).holds(name, message)
  claim if (old self).is_valid()
      and ((old self).ends_in_time(name) or not (old self).holds(name, message)) {
    (result is :conflict) == not (old self).admits(name, message)
  }

  // **What's saved.** A message that isn't refused is saved, and nothing else is. No row of packets
  // is written but a new packet's own.
  claim every other: Text {
    every held: Message {
      @holds(other, held)
        == ((old self).holds(other, held)
          or (other == name and held == message and result is not :conflict))
    }
  }

  claim if message is :packet(packet) and result is :stored {
    (old @packets).row((name, packet.sequence)) is none
      and @packets.differs_only_at(old @packets, (name, packet.sequence))
  } else {
    every key: PacketKey { @packets.row(key) == (old @packets).row(key) }
  }

  // **Disputes.** A conflict puts its flight in dispute, and nothing else does.
  claim every other: Text {
    @is_disputed(other)
      == ((old self).is_disputed(other) or (other == name and result is :conflict))
  }

  // **The first conflict** is saved with the dispute, and no other message touches it.
  spec begins_dispute = result is :conflict and not (old self).is_disputed(name)
  claim if begins_dispute and (old self).is_valid() {
    @first_conflict(name) is some(conflict) and conflict.describes(message, old self, name)
  } by {
    (old self).counts_show_completeness(name)
  }

  claim every other: Text {
    (other == name and begins_dispute) or @first_conflict(other) == (old self).first_conflict(other)
  }

  // Those are the rules. The rest is what they achieve, beginning with what `State.rules` needs.
  claim if (old self).is_valid() { @is_valid() }
  claim every other: Text {
    if (old self).is_valid() and (old self).ends_in_time(other) { @ends_in_time(other) }
  }

  // **A working sensor is never refused,** and what's saved stays part of its flight.
  claim every sent: List<Packet> {
    if packets.is_flight(sent)
        and message.is_from(sent)
        and (old self).is_valid()
        and (old self).holds_part_of(name, sent) {
      result is not :conflict and @holds_part_of(name, sent)
    }
  } by {
    (old self).admits_its_flight(name, message, sent)
  }

  // Each flight reflects the messages that were sent to it. See `order_makes_no_difference`.
  claim every heard: List<Message> {
    if (old self).is_valid() and (old self).reflects(name, heard) {
      @reflects(name, heard + [message])
    }
  }

  claim every other: Text {
    every heard: List<Message> {
      if other != name and (old self).reflects(other, heard) { @reflects(other, heard) }
    }
  }

  var flight = @flights.get(name) else Flight {}
  receipt = match message {
    :packet(packet) => @add_packet(name, edit flight, packet)
    :end(total) => @add_end(name, edit flight, total)
  }

  if receipt is :conflict and not flight.is_disputed {
    flight.is_disputed = true
    flight.first_conflict = Conflict { message: message.id(), stage_before: flight.stage() }
  }

  if @flights.get(name) != flight { @flights.put(name, flight) }

  prove every other: Text {
    if (old self).is_counted(other) { @is_counted(other) }
  } by {
    counts_stay(old self, self, other, packets.max_packets)
    if other == name and message is :packet(packet) and receipt is :stored {
      counts_grow(old self, self, name, packet, packets.max_packets)
    }
  }

  receipt
}

fn State.add_packet(edit self, name: FlightName, edit flight: Flight, packet: Packet) -> Receipt {
  key = (name, packet.sequence)
  if @packets.get(key) is some(held) {
    return if held == packet { :duplicate } else { :conflict }
  }

  if flight.total is some(total) and not packet.fits_in(total) { return :conflict }
  if not @has_room_for(name, packet) { return :conflict }

  @packets.insert(key, packet)
  flight.packets += 1
  flight.readings = Size.of(flight.readings + packet.samples.size)
    else panic("a flight has at most 2^32 packets, of 1,000 readings each")
  :stored
}

fn State.add_end(self, name: FlightName, edit flight: Flight, total: PacketCount) -> Receipt {
  if flight.total is some(held) {
    return if held == total { :duplicate } else { :conflict }
  }

  if not @can_end_at(name, total) { return :conflict }

  flight.total = total
  :stored
}

// The saved packets agree with each other, so it's enough to look at the nearest on each side.
fn State.has_room_for(self, name: FlightName, packet: Packet) -> Bool {
  claim if @is_in_order(name) and @packet(name, packet.sequence) is none {
    result == (packet.has_room_before() and @packets_agree_with(name, :packet(packet)))
  }

  before = @last_through(name, packet.sequence)
  after = @first_from(name, packet.sequence)
  packets.fits_between(before, packet, after)
}

fn State.can_end_at(self, name: FlightName, total: PacketCount) -> Bool {
  claim if @is_in_order(name) { result == @packets_agree_with(name, :end(total)) }

  latest = @last_through(name, packets.max_packets - 1) else return true
  latest.fits_in(total)
}

// Returns the highest-numbered packet, up to and including `number`.
fn State.last_through(self, name: FlightName, number: Sequence) -> Packet? {
  claim if @is_numbered(name) and result is some(found) {
    found.sequence <= number and @packet(name, found.sequence) == found
  }

  claim if @is_numbered(name) {
    every other: Sequence {
      if other <= number and @packet(name, other) is not none {
        result is some(found) and other <= found.sequence
      }
    }
  }

  (key, packet) =
    try @packets.all().under(name).through((name, number)).reversed().limit(1).to_list().pop()
  prove key.0 == name and key.1 <= number and @packet(name, key.1) == packet
  prove every other: Sequence {
    if other <= number and @packet(name, other) is not none { other <= key.1 }
  }

  packet
}

// Returns the lowest-numbered packet, from `number` on.
fn State.first_from(self, name: FlightName, number: Sequence) -> Packet? {
  claim if @is_numbered(name) and result is some(found) {
    found.sequence >= number and @packet(name, found.sequence) == found
  }

  claim if @is_numbered(name) {
    every other: Sequence {
      if other >= number and @packet(name, other) is not none {
        result is some(found) and other >= found.sequence
      }
    }
  }

  (key, packet) = try @packets.all().under(name).from((name, number)).limit(1).to_list().pop()
  prove key.0 == name and key.1 >= number and @packet(name, key.1) == packet
  prove every other: Sequence {
    if other >= number and @packet(name, other) is not none { other >= key.1 }
  }

  packet
}
