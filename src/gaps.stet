// What a gap is, for the claims about peaks and listings, and why a walk through a flight finds
// each one. None of this runs.
import ./packets { Packet, PacketCount, Sequence, Time }
import ./state { Span, State }
import ./timeline { Cursor, Gap, Instant, Window }

// Whether packet `number` is missing and could have a reading at `time`, going by what has arrived.
// Until the end arrives, any packet may be followed by another, for as long as the clock runs.
pub spec fn could_be_at(saved: State, name: Text, number: PacketCount, time: Instant) -> Bool {
  could_be_sent = if saved.total(name) is some(total) {
    number < total
  } else {
    time <= packets.max_time
  }

  could_be_sent and every other: Sequence {
    if saved.packet(name, other) is some(packet) {
      (other < number and packet.true_end() < time) or (other > number and time < packet.start)
    }
  }
}

// Whether no missing packet could fall within the window.
pub spec fn is_settled(saved: State, name: Text, window: Window) -> Bool {
  every number: PacketCount {
    every time: Instant {
      if window.from <= time <= window.last_time() { not could_be_at(saved, name, number, time) }
    }
  }
}

// Whether this is a whole run of missing packets, with the true times on either side of it.
pub spec fn is_gap(saved: State, name: Text, gap: Gap) -> Bool {
  begins = is_at(saved, name, Cursor { next: gap.first, latest: gap.after })
  ends = match (gap.last, gap.before) {
    (none, none) => saved.total(name) is none
    (some(last), none) =>
      gap.first <= last and saved.total(name) is some(total) and total == last + 1
    (some(last), some(time)) => gap.first <= last < packets.max_packets - 1
      and saved.packet(name, last + 1) is some(next)
      and next.start == time
    (none, some(_)) => false
  }

  begins and ends and every number: Sequence {
    if gap.has_packet(number) { saved.packet(name, number) is none }
  }
}

// Whether the cursor is at the start of the flight, or just past a saved packet.
pub spec fn is_at(saved: State, name: Text, cursor: Cursor) -> Bool {
  match cursor.latest {
    none => cursor.next == 0
    some(time) => cursor.next > 0
      and saved.packet(name, cursor.next - 1) is some(packet)
      and packet.true_end() == time
  }
}

// **Gaps.** A missing packet could be at just those times that its gap covers.
pub proof fn gaps_cover_the_missing(saved: State, name: Text, number: PacketCount, time: Instant) {
  require saved.is_in_order(name)

  claim could_be_at(saved, name, number, time) == any gap: Gap {
    is_gap(saved, name, gap)
      and gap.has_packet(number)
      and gap.first_time() <= time <= gap.last_time()
  }

  prove every gap: Gap {
    if is_gap(saved, name, gap)
        and gap.has_packet(number)
        and gap.first_time() <= time <= gap.last_time() {
      could_be_at(saved, name, number, time)
    }
  }

  if could_be_at(saved, name, number, time) {
    spec gap = gap_around(saved, name, number)
    prove is_gap(saved, name, gap)
    prove gap.has_packet(number) and gap.first_time() <= time <= gap.last_time()
  }
}

// So a window is settled exactly if no gap reaches into it.
pub proof fn settled_means_no_gap(saved: State, name: Text, window: Window) {
  require saved.is_in_order(name)

  claim is_settled(saved, name, window)
    == every gap: Gap { not (is_gap(saved, name, gap) and gap.reaches(window)) }

  if every gap: Gap { not (is_gap(saved, name, gap) and gap.reaches(window)) } {
    prove every number: PacketCount {
      every time: Instant {
        if window.from <= time <= window.last_time() { not could_be_at(saved, name, number, time) }
      }
    } by {
      gaps_cover_the_missing(saved, name, number, time)
    }
  }
}

// Whether each packet that the end counts has arrived, or is kept out of the window by one that
// has. Unlike `is_settled`, this doesn't ask whether there's any time at which it could be. Nothing
// comes after a window that runs to the end.
pub spec fn shuts_out_the_missing(saved: State, name: Text, window: Window) -> Bool {
  every number: Sequence {
    if saved.total(name) is some(total) and number < total and saved.packet(name, number) is none {
      any other: Sequence {
        saved.packet(name, other) is some(packet)
          and ((other > number and packet.start <= window.from)
            or (other < number and window.to <= packet.true_end() and window.to < packets.max_time))
      }
    }
  }
}

pub proof fn settled_shuts_out(saved: State, name: Text, window: Window) {
  require saved.is_in_order(name)

  claim if is_settled(saved, name, window) { shuts_out_the_missing(saved, name, window) }

  settled_means_no_gap(saved, name, window)
  prove every number: Sequence {
    if saved.total(name) is some(total) and number < total and saved.packet(name, number) is none {
      is_gap(saved, name, gap_around(saved, name, number))
    }
  }
}

spec fn gap_around(saved: State, name: Text, number: PacketCount) -> Gap {
  first = run_start(saved, name, number)
  end = run_end(saved, name, number)
  after: Time? = if first > 0 and saved.packet(name, first - 1) is some(packet) {
    packet.last_time()
  } else {
    none
  }

  if end > 0 and end < packets.max_packets and saved.packet(name, end) is some(next) {
    return Gap { first, last: end - 1, after, before: next.start }
  }

  last: Sequence? = if saved.total(name) is some(total) and total > 0 { total - 1 } else { none }
  Gap { first, last, after, before: none }
}

// The number after that of the nearest saved packet below `number`, or else 0.
spec fn run_start(saved: State, name: Text, number: PacketCount) -> PacketCount {
  opaque

  claim result <= number and (result == 0 or saved.packet(name, result - 1) is not none)
  claim every other: Sequence {
    if result <= other < number { saved.packet(name, other) is none }
  }

  if number == 0 or saved.packet(name, number - 1) is not none { return number }
  run_start(saved, name, number - 1)
}

// The number of the nearest saved packet from `number` on, or else `max_packets`.
spec fn run_end(saved: State, name: Text, number: PacketCount) -> PacketCount {
  opaque

  decreases packets.max_packets - number
  claim result >= number
    and (result == packets.max_packets or saved.packet(name, result) is not none)
  claim every other: Sequence {
    if number <= other < result { saved.packet(name, other) is none }
  }

  if number == packets.max_packets or saved.packet(name, number) is not none { return number }
  run_end(saved, name, number + 1)
}

// **A late packet settles the answer.** It's enough to have every packet from one that starts by
// the time the window does, through one that lasts until it ends. The flight's first and last will
// do.
pub proof fn unbroken_run_settles(
  saved: State,
  name: Text,
  first: Packet,
  last: Packet,
  window: Window,
) {
  require saved.packet(name, first.sequence) == first, saved.packet(name, last.sequence) == last
  require first.sequence == 0 or first.start <= window.from
  require (last.true_end() >= window.to
      and (window.to < packets.max_time or saved.ends_in_time(name)))
    or (saved.total(name) is some(total) and total == last.sequence + 1)
  require every number: Sequence {
    if first.sequence < number < last.sequence { saved.packet(name, number) is not none }
  }

  claim is_settled(saved, name, window)
}

pub proof fn complete_flight_is_settled(saved: State, name: Text, window: Window) {
  require saved.is_complete(name)

  claim is_settled(saved, name, window)
}

// ## Walking a span

// Whether a walk through the span has got as far as the cursor, with `left` still to come.
pub spec fn is_walking(
  saved: State,
  name: Text,
  span: Span,
  cursor: Cursor,
  left: SpecMap<(Text, Sequence), Packet>,
) -> Bool {
  is_at(saved, name, cursor)
    and (cursor.next == 0 or span.first < cursor.next)
    and every number: Sequence {
      left.has((name, number))
        == (max(span.first, cursor.next) <= number <= span.last
          and saved.packet(name, number) is not none)
    }
}

// Whether going from the cursor to this packet skips nothing that matters to the window.
pub spec fn is_next(
  saved: State,
  name: Text,
  cursor: Cursor,
  packet: Packet,
  window: Window,
) -> Bool {
  is_at(saved, name, cursor)
    and saved.packet(name, packet.sequence) == packet
    and cursor.next <= packet.sequence
    and ((cursor.next == 0 and packet.start <= window.from) or every number: Sequence {
      if cursor.next <= number < packet.sequence { saved.packet(name, number) is none }
    })
}

// Whether no packet after the cursor matters to the window.
pub spec fn is_finished(saved: State, name: Text, cursor: Cursor, window: Window) -> Bool {
  is_at(saved, name, cursor)
    and ((cursor.latest is some(time) and time > window.to) or every number: Sequence {
      if cursor.next <= number { saved.packet(name, number) is none }
    })
}

pub proof fn finds_gap_before(
  saved: State,
  name: Text,
  cursor: Cursor,
  packet: Packet,
  window: Window,
) {
  require saved.is_in_order(name), is_next(saved, name, cursor, packet, window)

  claim if cursor.gap_before(packet, window) is some(gap) {
    is_gap(saved, name, gap)
      and gap.reaches(window)
      and gap.first == cursor.next
      and gap.after == cursor.latest
      and gap.before == packet.start
  }

  claim every gap: Gap {
    if is_gap(saved, name, gap)
        and gap.reaches(window)
        and cursor.next <= gap.first <= packet.sequence {
      cursor.gap_before(packet, window) == gap
    }
  }
}

pub proof fn finds_gap_at_end(saved: State, name: Text, cursor: Cursor, window: Window) {
  require saved.is_in_order(name), is_finished(saved, name, cursor, window)

  claim if cursor.gap_at_end(saved.total(name), window) is some(gap) {
    is_gap(saved, name, gap)
      and gap.reaches(window)
      and gap.first == cursor.next
      and gap.after == cursor.latest
  }

  claim every gap: Gap {
    if is_gap(saved, name, gap) and gap.reaches(window) and cursor.next <= gap.first {
      cursor.gap_at_end(saved.total(name), window) == gap
    }
  }
}
