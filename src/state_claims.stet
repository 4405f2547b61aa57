// The terms that claims use for the saved flights, and the lemmas about them. None of this runs.
part of state

pub spec fn State.packet(self, name: Text, number: Sequence) -> Packet? {
  @packets.row((name, number))
}

pub spec fn State.has_flight(self, name: Text) -> Bool { @flights.row(name) is not none }

pub spec fn State.total(self, name: Text) -> PacketCount? { @flights.row(name)?.total }

// What's true of a new server, and after every change. The claims about answers rest on it, so it
// may only say what every earlier version kept true as well.
pub spec fn State.is_valid(self) -> Bool {
  every name: Text { @is_in_order(name) and @is_counted(name) }
}

// Whether a flight's packets agree with each other and with its end.
pub spec fn State.is_in_order(self, name: Text) -> Bool {
  @is_numbered(name) and every number: Sequence {
    if @packet(name, number) is some(packet) {
      packet.has_room_before()
        and @packets_agree_with(name, :packet(packet))
        and if @total(name) is some(total) { number < total }
    }
  }
}

// Whether a flight's end leaves time on the clock for the packets that are missing. No change makes
// this false, but the first version saved ends that don't.
pub spec fn State.ends_in_time(self, name: Text) -> Bool {
  if @total(name) is some(total) { @packets_agree_with(name, :end(total)) }
}

spec fn State.is_numbered(self, name: Text) -> Bool {
  every number: Sequence {
    if @packet(name, number) is some(packet) { packet.sequence == number }
  }
}

// Whether one sensor could have sent this message as well as each of those that are saved.
pub spec fn State.admits(self, name: Text, message: Message) -> Bool {
  message.is_possible()
    and (if @total(name) is some(total) { message.agrees_with(:end(total)) })
    and @packets_agree_with(name, message)
}

pub spec fn State.packets_agree_with(self, name: Text, message: Message) -> Bool {
  every number: Sequence {
    if @packet(name, number) is some(packet) { message.agrees_with(:packet(packet)) }
  }
}

pub spec fn Message.is_possible(self) -> Bool {
  if self is :packet(packet) { packet.has_room_before() }
}

pub spec fn Message.agrees_with(self, other: Message) -> Bool {
  match (self, other) {
    (:packet(a), :packet(b)) => a == b or a.has_room_until(b) or b.has_room_until(a)
    (:packet(packet), :end(total)) | (:end(total), :packet(packet)) => packet.has_room_after(total)
    (:end(a), :end(b)) => a == b
  }
}

pub spec fn State.has_row(self, key: PacketKey, packet: Packet) -> Bool {
  @packets.row(key) == packet
}

pub spec fn State.holds(self, name: Text, message: Message) -> Bool {
  match message {
    :packet(packet) => @packet(name, packet.sequence) == packet
    :end(total) => @total(name) == total
  }
}

pub spec fn State.is_disputed(self, name: Text) -> Bool { @flights.row(name)?.is_disputed == true }

spec fn State.first_conflict(self, name: Text) -> Conflict? { @flights.row(name)?.first_conflict }

// Whether this names the message, and the stage that the flight had when the message came.
spec fn Conflict.describes(self, refused: Message, before: State, name: Text) -> Bool {
  names_it = match refused {
    :packet(packet) => @message is :packet(number) and number == packet.sequence
    :end(total) => @message is :end(count) and count == total
  }

  names_it and match @stage_before {
    :open => before.total(name) is none
    :incomplete => before.total(name) is not none and not before.is_complete(name)
    :complete => before.is_complete(name)
  }
}

// Whether the sensor sends this in the flight whose packets were `sent`.
pub spec fn Message.is_from(self, sent: [Packet]) -> Bool {
  match self {
    :packet(packet) => sent.get(packet.sequence) == packet
    :end(total) => total == sent.size
  }
}

// Whether every packet that's saved under this name was `sent`, and any count is the right one.
pub spec fn State.holds_part_of(self, name: Text, sent: [Packet]) -> Bool {
  (@total(name) is none or @total(name) == sent.size) and every number: Sequence {
    if @packet(name, number) is some(packet) { sent.get(packet.sequence) == packet }
  }
}

proof fn State.admits_its_flight(self, name: Text, message: Message, sent: [Packet]) {
  require packets.is_flight(sent), message.is_from(sent), @holds_part_of(name, sent)

  claim @admits(name, message)

  packets.flight_has_room(sent)
}

// Whether a flight is as it should be after these messages. It's disputed exactly if they
// contradict each other, and otherwise it holds all of them and nothing else.
pub spec fn State.reflects(self, name: Text, heard: [Message]) -> Bool {
  @is_disputed(name) == not all_agree(heard)
    and if all_agree(heard) {
      every message: Message { @holds(name, message) == heard.has(message) }
    }
}

spec fn all_agree(heard: [Message]) -> Bool {
  every a in heard {
    a.is_possible() and every b in heard { a.agrees_with(b) }
  }
}

// **Order.** Two servers that heard the same messages, in any order and any number of times, agree
// on whether the flight is disputed. If it isn't, they have the same packets and the same end.
pub proof fn order_makes_no_difference(
  a: State,
  heard_by_a: [Message],
  b: State,
  heard_by_b: [Message],
  name: Text,
) {
  require a.is_valid(), a.reflects(name, heard_by_a)
  require b.is_valid(), b.reflects(name, heard_by_b)
  require every message: Message { heard_by_a.has(message) == heard_by_b.has(message) }

  claim a.is_disputed(name) == b.is_disputed(name)
  claim if not a.is_disputed(name) {
    a.total(name) == b.total(name)
      and every number: Sequence { a.packet(name, number) == b.packet(name, number) }
  }

  prove if a.total(name) is some(total) { a.holds(name, :end(total)) }
  prove if b.total(name) is some(total) { b.holds(name, :end(total)) }
}

// Whether nothing outside the span could matter to the window.
pub spec fn State.surrounds(self, name: Text, span: Span, window: Window) -> Bool {
  (span.first == 0 or (@packet(name, span.first) is some(first) and first.start <= window.from))
    and (span.last == packets.max_packets - 1
      or (@packet(name, span.last) is some(last) and last.start > window.to))
}

// ## Counts

pub spec fn State.summary(self, name: Text) -> Flight { @flights.row(name) else Flight {} }

// Whether a flight's counts are those of its saved packets.
pub spec fn State.is_counted(self, name: Text) -> Bool {
  counts = @counts_below(name, packets.max_packets)
  @summary(name).packets == counts.packets and @summary(name).readings == counts.readings
}

pub spec data Counts { packets: Int = 0, readings: Int = 0 }

pub spec fn State.counts_below(self, name: Text, limit: PacketCount) -> Counts {
  opaque

  if limit == 0 { return Counts {} }
  earlier = @counts_below(name, limit - 1)
  packet = @packet(name, limit - 1) else return earlier
  Counts { packets: earlier.packets + 1, readings: earlier.readings + packet.samples.size }
}

// Whether the flight has ended, and none of its packets is missing.
pub spec fn State.is_complete(self, name: Text) -> Bool {
  @total(name) is some(total) and every number: Sequence {
    if number < total { @packet(name, number) is not none }
  }
}

// So the counts alone tell whether a flight is complete.
pub proof fn State.counts_show_completeness(self, name: Text) {
  require @is_in_order(name), @is_counted(name)

  claim @is_complete(name) == (@total(name) == @summary(name).packets)

  if @total(name) is some(total) {
    @counts_are_full(name, total)
    @counts_stop_at(name, total, packets.max_packets)
  }
}

proof fn State.counts_are_full(self, name: Text, limit: PacketCount) {
  claim @counts_below(name, limit).packets <= limit
  claim (@counts_below(name, limit).packets == limit) == every number: Sequence {
    if number < limit { @packet(name, number) is not none }
  }

  if limit > 0 { @counts_are_full(name, limit - 1) }
}

proof fn State.counts_stop_at(self, name: Text, total: PacketCount, limit: PacketCount) {
  require total <= limit,
    every number: Sequence {
      if number >= total { @packet(name, number) is none }
    }

  claim @counts_below(name, limit) == @counts_below(name, total)

  if limit > total { @counts_stop_at(name, total, limit - 1) }
}

proof fn counts_stay(before: State, after: State, name: Text, limit: PacketCount) {
  claim if every number: Sequence { after.packet(name, number) == before.packet(name, number) } {
    after.counts_below(name, limit) == before.counts_below(name, limit)
  }

  if limit > 0 { counts_stay(before, after, name, limit - 1) }
}

proof fn counts_grow(before: State, after: State, name: Text, added: Packet, limit: PacketCount) {
  require before.packet(name, added.sequence) is none, after.packet(name, added.sequence) == added
  require every number: Sequence {
    number == added.sequence or after.packet(name, number) == before.packet(name, number)
  }

  spec was = before.counts_below(name, limit)
  spec now = after.counts_below(name, limit)
  claim if added.sequence < limit {
    now.packets == was.packets + 1 and now.readings == was.readings + added.samples.size
  } else {
    now == was
  }

  if limit > 0 { counts_grow(before, after, name, added, limit - 1) }
}

// ## A new server

pub proof fn new_state_is_valid() {
  claim State {}.is_valid()
  claim every name: Text { State {}.ends_in_time(name) and State {}.reflects(name, []) }

  prove every name: Text { State {}.is_counted(name) } by {
    State {}.counts_stop_at(name, 0, packets.max_packets)
  }
}
