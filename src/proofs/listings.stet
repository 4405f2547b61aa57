// Each step of a listing's walk moves the time up to which its page is right.
part of listings

// Whether `line` is all that's due from one time until another.
spec fn is_only_line(
  line: Line?,
  from: Int,
  until: Int,
  saved: State,
  name: Text,
  listing: Listing,
) -> Bool {
  from <= until
    and (if line is some(due) {
      is_due(due, saved, name, listing) and from <= due.first_time() <= due.last_time() < until
    })
    and every other: Line {
      if is_due(other, saved, name, listing) and from <= other.first_time() < until {
        line == other
      }
    }
}

proof fn advances(
  before: Page,
  after: Page,
  line: Line?,
  from: Int,
  until: Int,
  saved: State,
  name: Text,
  listing: Listing,
) {
  require is_right_until(before, from, saved, name, listing),
    is_only_line(line, from, until, saved, name, listing)
  require if line is some(added) { after.follows(before, added) } else { identical(after, before) }

  claim is_right_until(after, until, saved, name, listing)
}

proof fn reaches_packet(
  before: Page,
  after: Page,
  cursor: Cursor,
  packet: Packet,
  saved: State,
  name: Text,
  listing: Listing,
) {
  require saved.is_in_order(name), gaps.is_next(saved, name, cursor, packet, listing.window)
  require is_right_until(before, cursor.first_time(), saved, name, listing)
  require if cursor.gap_before(packet, listing.window) is some(gap) {
    after.follows(before, :gap(gap))
  } else {
    identical(after, before)
  }

  claim is_right_until(after, packet.start, saved, name, listing)

  if listing.content is :spells(_) and listing.window.from < packet.start {
    charts.sees_between(saved, name, cursor, packet)
  }

  gaps.finds_gap_before(saved, name, cursor, packet, listing.window)
  line: Line? = if cursor.gap_before(packet, listing.window) is some(gap) {
    :gap(gap)
  } else {
    none
  }

  advances(before, after, line, cursor.first_time(), packet.start, saved, name, listing)
}

proof fn reaches_end(
  before: Page,
  after: Page,
  cursor: Cursor,
  saved: State,
  name: Text,
  listing: Listing,
) {
  require saved.is_in_order(name), gaps.is_finished(saved, name, cursor, listing.window)
  require is_right_until(before, cursor.first_time(), saved, name, listing)
  require if cursor.gap_at_end(saved.total(name), listing.window) is some(gap) {
    after.follows(before, :gap(gap))
  } else {
    identical(after, before)
  }

  claim is_right_until(after, timeline.past_clock + 1, saved, name, listing)

  if listing.content is :spells(_) and cursor.first_time() <= listing.window.to {
    charts.sees_end(saved, name, cursor)
  }

  gaps.finds_gap_at_end(saved, name, cursor, listing.window)
  line: Line? = if cursor.gap_at_end(saved.total(name), listing.window) is some(gap) {
    :gap(gap)
  } else {
    none
  }

  advances(before, after, line, cursor.first_time(), timeline.past_clock + 1, saved, name, listing)
}

proof fn only_readings_within(packet: Packet, saved: State, name: Text, listing: Listing) {
  require saved.is_in_order(name), saved.packet(name, packet.sequence) == packet
  require listing.content is not :spells(_)

  claim every line: Line {
    if is_due(line, saved, name, listing)
        and packet.start <= line.first_time() <= packet.true_end() {
      listing.content is :readings
        and line is :reading(reading)
        and peaks.was_taken(reading, packet, listing.window)
    }
  }
}

proof fn passes_reading(
  before: Page,
  after: Page,
  packet: Packet,
  index: Int,
  saved: State,
  name: Text,
  listing: Listing,
) {
  require 0 <= index < packet.samples.size, listing.content is :readings
  require saved.is_in_order(name), saved.packet(name, packet.sequence) == packet

  spec from = if index == 0 { packet.start } else { packet.true_time(index - 1) + 1 }
  spec reading = packet.reading(index)

  require is_right_until(before, from, saved, name, listing)
  require if listing.window.has(reading.time) {
    after.follows(before, :reading(reading))
  } else {
    identical(after, before)
  }

  claim is_right_until(after, packet.true_time(index) + 1, saved, name, listing)

  only_readings_within(packet, saved, name, listing)
}
