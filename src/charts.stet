// A flight as one mark for each instant, so that the claims about spells needn't mention packets.
// None of this runs.
import ./gaps
import ./packets { Packet, PacketCount, Sequence, Tension }
import ./state { State }
import ./timeline { Cursor, Gap, Instant, past_clock, whole_flight }

// An instant is `missing` if a missing packet could have a reading then.
pub spec type Mark = reading(Tension) | missing | blank

pub spec data Chart { marks: List<Mark> }

pub spec fn Chart.at(self, time: Int) -> Mark {
  opaque

  claim 0 <= time <= past_clock or result is :blank

  if 0 <= time <= past_clock { @marks.get(time) else :blank } else { :blank }
}

pub spec fn Chart.is_all(self, mark: Mark, from: Int, until: Int) -> Bool {
  every time in from..until { @at(time) == mark }
}

// The time of the reading or gap that's directly before this time, or else -1.
pub spec fn Chart.previous(self, time: Int) -> Int {
  opaque

  claim if time >= 0 { -1 <= result < time and @is_all(:blank, result + 1, time) }
  claim result == -1 or @at(result) is not :blank

  if time <= 0 { return -1 }
  if @at(time - 1) is :blank { @previous(time - 1) } else { time - 1 }
}

// The same for the one directly after it, or else a time that's off the chart.
pub spec fn Chart.next(self, time: Int) -> Int {
  opaque

  decreases past_clock - time
  claim result > time and @is_all(:blank, time + 1, result)
  claim result > past_clock or @at(result) is not :blank

  if time < past_clock and @at(time + 1) is :blank { @next(time + 1) } else { time + 1 }
}

// What the server knows of a flight.
pub spec fn seen(saved: State, name: Text) -> Chart {
  opaque

  Chart { marks: range_list(0, past_clock + 1).map(time => seen_at(saved, name, time)) }
}

// The real flight, including the packets that never arrived.
pub spec fn flown(sent: [Packet]) -> Chart {
  opaque

  Chart { marks: range_list(0, past_clock + 1).map(time => flown_at(sent, time)) }
}

spec fn seen_at(saved: State, name: Text, time: Int) -> Mark {
  opaque

  if packet_at(saved, name, time, packets.max_packets) is some(packet) {
    return mark_in(packet, time)
  }

  is_missing = 0 <= time <= past_clock
    and any number: PacketCount { gaps.could_be_at(saved, name, number, time) }
  if is_missing { :missing } else { :blank }
}

spec fn flown_at(sent: [Packet], time: Int) -> Mark {
  opaque

  number = sent.find_where(packet => covers(packet, time)) else return :blank
  mark_in(sent[number], time)
}

pub spec fn covers(packet: Packet, time: Int) -> Bool { packet.start <= time <= packet.true_end() }

// The saved packet that covers this time, of those below `limit`.
spec fn packet_at(saved: State, name: Text, time: Int, limit: PacketCount) -> Packet? {
  opaque

  claim match result {
    some(packet) => covers(packet, time)
      and any number: Sequence { saved.packet(name, number) == packet }
    none => every number: Sequence {
      if number < limit and saved.packet(name, number) is some(packet) { not covers(packet, time) }
    }
  }

  if limit == 0 { return none }
  if saved.packet(name, limit - 1) is some(packet) and covers(packet, time) { return packet }
  packet_at(saved, name, time, limit - 1)
}

spec fn mark_in(packet: Packet, time: Int) -> Mark {
  opaque

  claim result is not :missing

  index = range_list(0, packet.samples.size).find_where(i => packet.true_time(i) == time)
    else return :blank
  :reading(packet.samples[index])
}

// ## The two charts

proof fn seen_has(saved: State, name: Text, time: Instant) {
  claim seen(saved, name).at(time) == seen_at(saved, name, time)
}

proof fn marks_reading(packet: Packet, index: Int) {
  require 0 <= index < packet.samples.size

  claim covers(packet, packet.true_time(index))
  claim mark_in(packet, packet.true_time(index)) == :reading(packet.samples[index])
}

proof fn seen_in_packet(saved: State, name: Text, packet: Packet, time: Instant) {
  require saved.is_in_order(name), saved.packet(name, packet.sequence) == packet
  require covers(packet, time)

  claim seen(saved, name).at(time) == mark_in(packet, time)

  seen_has(saved, name, time)
}

pub proof fn flown_has_reading(sent: [Packet], number: Int, index: Int) {
  require packets.is_flight(sent), 0 <= number < sent.size, 0 <= index < sent[number].samples.size

  claim flown(sent).at(sent[number].true_time(index)) == :reading(sent[number].samples[index])

  marks_reading(sent[number], index)
}

// Whether `whole` is this chart with its gaps filled in.
pub spec fn Chart.is_part_of(self, whole: Chart) -> Bool {
  every time: Instant {
    whole.at(time) is not :missing and (@at(time) is :missing or @at(time) == whole.at(time))
  }
}

pub proof fn seen_is_part_of_flown(saved: State, name: Text, sent: [Packet]) {
  require saved.is_in_order(name), packets.is_flight(sent), saved.holds_part_of(name, sent)

  claim seen(saved, name).is_part_of(flown(sent))

  prove every time: Instant {
    flown(sent).at(time) is not :missing
      and (seen(saved, name).at(time) is :missing
        or seen(saved, name).at(time) == flown(sent).at(time))
  } by {
    if packet_at(saved, name, time, packets.max_packets) is none
        and sent.find_where(packet => covers(packet, time)) is some(number) {
      prove gaps.could_be_at(saved, name, sent[number].sequence, time)
    }
  }
}

// ## What a walk through the packets sees

// The time from which the chart is blank, up to one of a packet's readings.
pub spec fn time_past(packet: Packet, readings: Int) -> Int {
  if readings == 0 { packet.start } else { packet.true_time(readings - 1) + 1 }
}

pub proof fn sees_reading(saved: State, name: Text, packet: Packet, index: Int) {
  require saved.is_in_order(name), saved.packet(name, packet.sequence) == packet
  require 0 <= index < packet.samples.size

  claim 0 <= time_past(packet, index) <= packet.true_time(index)
  claim seen(saved, name).is_all(:blank, time_past(packet, index), packet.true_time(index))
  claim seen(saved, name).at(packet.true_time(index)) == :reading(packet.samples[index])

  marks_reading(packet, index)
  prove every time in time_past(packet, index)..packet.true_time(index) {
    seen(saved, name).at(time) == :blank
  } by {
    seen_in_packet(saved, name, packet, time)
  }
}

pub proof fn sees_between(saved: State, name: Text, cursor: Cursor, packet: Packet) {
  require saved.is_in_order(name), gaps.is_at(saved, name, cursor)
  require saved.packet(name, packet.sequence) == packet, cursor.next <= packet.sequence
  require every number: Sequence {
    if cursor.next <= number < packet.sequence { saved.packet(name, number) is none }
  }

  spec mark = if cursor.next < packet.sequence { Mark.missing } else { Mark.blank }
  claim seen(saved, name).is_all(mark, cursor.first_time(), packet.start)

  prove every time in cursor.first_time()..packet.start { seen(saved, name).at(time) == mark }
}

pub proof fn sees_end(saved: State, name: Text, cursor: Cursor) {
  require saved.is_in_order(name), gaps.is_at(saved, name, cursor)
  require every number: Sequence {
    if cursor.next <= number { saved.packet(name, number) is none }
  }

  claim every time in cursor.first_time()..=past_clock {
    seen(saved, name).at(time) == mark_at_end(saved.total(name), cursor, time)
  }
}

pub spec fn mark_at_end(total: PacketCount?, cursor: Cursor, time: Int) -> Mark {
  may_follow = if total is some(count) { cursor.next < count } else { time < past_clock }
  if may_follow { :missing } else { :blank }
}

pub proof fn sees_gap(saved: State, name: Text, gap: Gap) {
  require saved.is_in_order(name), gaps.is_gap(saved, name, gap), gap.reaches(whole_flight)

  claim seen(saved, name).at(gap.first_time()) is :missing

  seen_has(saved, name, gap.first_time())
}
