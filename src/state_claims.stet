// The terms that claims use for the saved flights, and the lemmas about them. None of this runs.
part of state

pub spec fn State.packet(self, name: Text, number: Sequence) -> Packet? {
  @packets.row((name, number))
}

pub spec fn State.total(self, name: Text) -> PacketCount? { @flights.row(name)?.total }

// What's true of a new server, and after every change. The claims about answers rest on it.
pub spec fn State.is_valid(self) -> Bool {
  every name: Text { @is_in_order(name) }
}

// Whether a flight's packets agree with each other and with its end.
pub spec fn State.is_in_order(self, name: Text) -> Bool {
  @is_numbered(name) and every number: Sequence {
    if @packet(name, number) is some(packet) { @admits(name, :packet(packet)) }
  }
}

spec fn State.is_numbered(self, name: Text) -> Bool {
  every number: Sequence {
    if @packet(name, number) is some(packet) { packet.sequence == number }
  }
}

// Whether one sensor could have sent this message as well as each of those that are saved.
pub spec fn State.admits(self, name: Text, message: Message) -> Bool {
  message.is_possible()
    and (if @total(name) is some(total) { message.agrees_with(:end(total)) })
    and @packets_agree_with(name, message)
}

pub spec fn State.packets_agree_with(self, name: Text, message: Message) -> Bool {
  every number: Sequence {
    if @packet(name, number) is some(packet) { message.agrees_with(:packet(packet)) }
  }
}

pub spec fn Message.is_possible(self) -> Bool {
  if self is :packet(packet) { packet.has_room_before() }
}

pub spec fn Message.agrees_with(self, other: Message) -> Bool {
  match (self, other) {
    (:packet(a), :packet(b)) => a == b or a.has_room_until(b) or b.has_room_until(a)
    (:packet(packet), :end(total)) | (:end(total), :packet(packet)) => packet.has_room_after(total)
    (:end(a), :end(b)) => a == b
  }
}

pub spec fn State.has_row(self, key: PacketKey, packet: Packet) -> Bool {
  @packets.row(key) == packet
}

pub spec fn State.holds(self, name: Text, message: Message) -> Bool {
  match message {
    :packet(packet) => @packet(name, packet.sequence) == packet
    :end(total) => @total(name) == total
  }
}

pub spec fn State.is_disputed(self, name: Text) -> Bool { @flights.row(name)?.is_disputed == true }

// Whether the sensor sends this in the flight whose packets were `sent`.
pub spec fn Message.is_from(self, sent: [Packet]) -> Bool {
  match self {
    :packet(packet) => sent.get(packet.sequence) == packet
    :end(total) => total == sent.size
  }
}

// Whether every packet that's saved under this name was `sent`, and any count is the right one.
pub spec fn State.holds_part_of(self, name: Text, sent: [Packet]) -> Bool {
  (@total(name) is none or @total(name) == sent.size) and every number: Sequence {
    if @packet(name, number) is some(packet) { sent.get(packet.sequence) == packet }
  }
}

proof fn State.admits_its_flight(self, name: Text, message: Message, sent: [Packet]) {
  require packets.is_flight(sent), message.is_from(sent), @holds_part_of(name, sent)

  claim @admits(name, message)

  packets.flight_has_room(sent)
}

// Whether a flight is as it should be after these messages. It's disputed exactly if they
// contradict each other, and otherwise it holds all of them and nothing else.
pub spec fn State.reflects(self, name: Text, heard: [Message]) -> Bool {
  @is_disputed(name) == not all_agree(heard)
    and if all_agree(heard) {
      every message: Message { @holds(name, message) == heard.has(message) }
    }
}

spec fn all_agree(heard: [Message]) -> Bool {
  every a in heard {
    a.is_possible() and every b in heard { a.agrees_with(b) }
  }
}

// **Order.** Two servers that heard the same messages, in any order and any number of times, agree
// on whether the flight is disputed. If it isn't, they have the same packets and the same end.
pub proof fn order_makes_no_difference(
  a: State,
  heard_by_a: [Message],
  b: State,
  heard_by_b: [Message],
  name: Text,
) {
  require a.is_valid(), a.reflects(name, heard_by_a)
  require b.is_valid(), b.reflects(name, heard_by_b)
  require every message: Message { heard_by_a.has(message) == heard_by_b.has(message) }

  claim a.is_disputed(name) == b.is_disputed(name)
  claim if not a.is_disputed(name) {
    a.total(name) == b.total(name)
      and every number: Sequence { a.packet(name, number) == b.packet(name, number) }
  }

  prove if a.total(name) is some(total) { a.holds(name, :end(total)) }
  prove if b.total(name) is some(total) { b.holds(name, :end(total)) }
  prove every number: Sequence {
    if a.packet(name, number) is some(packet) { a.holds(name, :packet(packet)) }
  }

  prove every number: Sequence {
    if b.packet(name, number) is some(packet) { b.holds(name, :packet(packet)) }
  }
}

pub proof fn new_state_is_valid() {
  claim State {}.is_valid()
  claim every name: Text { State {}.reflects(name, []) }
}
