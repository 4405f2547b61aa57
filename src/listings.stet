// Lists a window's gaps, and its readings or its spells if they're wanted, in order of time.
part proofs/listings, proofs/spell_listings

import ./charts
import ./gaps
import ./packets { Packet, Sequence }
import ./pages { Line, Page }
import ./peaks
import ./spells { Finder, Spell, Thresholds, View }
import ./state { Flight, FlightName, State }
import ./timeline { Cursor, Gap, whole_flight, Window }

// Every listing has the gaps, and may have the readings or the spells among them.
pub type Content = only_gaps | readings | spells(Thresholds)

pub data Listing { window: Window, content: Content }

pub fn first_page(saved: State, name: FlightName, flight: Flight, listing: Listing) -> Page {
  proved require flight == saved.summary(name)

  // **Listings.** Up to where the next page begins, it has each reading and gap once, in order, and
  // nothing else.
  claim if saved.is_in_order(name) {
    is_right_until(result, timeline.past_clock + 1, saved, name, listing)
  }

  match listing.content {
    :only_gaps | :readings => first_page_of_record(saved, name, flight, listing)
    :spells(thresholds) => first_page_of_spells(saved, name, flight, thresholds, listing.window)
  }
}

// A listing of only the gaps is the record with its readings left out.
fn first_page_of_record(saved: State, name: FlightName, flight: Flight, listing: Listing) -> Page {
  proved require flight == saved.summary(name), listing.content is not :spells(_)

  claim if saved.is_in_order(name) {
    is_right_until(result, timeline.past_clock + 1, saved, name, listing)
  }

  window = listing.window
  span = saved.span_around(name, window)
  var page = Page(pages.max_body_size), cursor = Cursor {}
  for row in saved.packets_in(name, span) {
    invariant if saved.is_in_order(name) {
      gaps.is_walking(saved, name, span, cursor, _rest.rows_left())
    }

    invariant if saved.is_in_order(name) {
      is_right_until(page, cursor.first_time(), saved, name, listing)
    }

    key = row.key()
    packet = row.value()
    prove key.0 == name and saved.has_row(key, packet)
    prove if saved.is_in_order(name) { gaps.is_next(saved, name, cursor, packet, window) }

    spec before = page
    if cursor.gap_before(packet, window) is some(gap) { page.add(:gap(gap)) }
    proof {
      if saved.is_in_order(name) {
        reaches_packet(before, page, cursor, packet, saved, name, listing)
      }
    }

    add_readings(edit page, packet, listing, proof_only(saved), proof_only(name))
    if page.is_full() { return page }
    cursor = Cursor.past(packet)
  }

  prove if saved.is_in_order(name) { gaps.is_finished(saved, name, cursor, window) }
  spec before = page
  if cursor.gap_at_end(flight.total, window) is some(gap) { page.add(:gap(gap)) }
  proof {
    if saved.is_in_order(name) { reaches_end(before, page, cursor, saved, name, listing) }
  }

  page
}

fn add_readings(
  edit page: Page,
  packet: Packet,
  listing: Listing,
  saved: ProofOnly<State>,
  name: ProofOnly<FlightName>,
) {
  proved require listing.content is not :spells(_)

  spec was_right = saved.is_in_order(name)
    and saved.packet(name, packet.sequence) == packet
    and is_right_until(old page, packet.start, saved, name, listing)
  claim if was_right {
    is_right_until(page, packet.true_end() + 1, saved, name, listing)
  }

  if listing.content is :only_gaps { return }
  for index in 0..packet.samples.size {
    // The page is right as far as the reading before this one.
    invariant if was_right and index > 0 {
      is_right_until(page, packet.true_time(index - 1) + 1, saved, name, listing)
    }

    spec before = page
    reading = packet.reading(index)
    if listing.window.has(reading.time) { page.add(:reading(reading)) }
    proof {
      if was_right {
        passes_reading(before, page, packet, index, saved, name, listing)
      }
    }

    if page.is_full() { return }
  }
}

// A spell is listed only once it has ended, so no page has part of one.
fn first_page_of_spells(
  saved: State,
  name: FlightName,
  flight: Flight,
  thresholds: Thresholds,
  window: Window,
) -> Page {
  proved require flight == saved.summary(name)

  spec walk = SpellWalk { saved, name, thresholds, window }
  claim if saved.is_in_order(name) {
    is_right_until(result, timeline.past_clock + 1, saved, name, walk.listing())
  }

  wider = window.with_lead_in()
  span = saved.span_around(name, wider)
  var page = Page(pages.max_spells_body_size), cursor = Cursor {}
  var finder = Finder { thresholds, window }
  proof walk.begins(page)
  for row in saved.packets_in(name, span) {
    invariant if saved.is_in_order(name) {
      gaps.is_walking(saved, name, span, cursor, _rest.rows_left())
    }

    invariant if saved.is_in_order(name) { walk.is_at(page, finder, cursor.first_time()) }

    key = row.key()
    packet = row.value()
    prove key.0 == name and saved.has_row(key, packet)
    prove if saved.is_in_order(name) { gaps.is_next(saved, name, cursor, packet, wider) }

    // Even a gap that's outside the window puts the spell beside it in doubt.
    spec before = (page, finder)
    if cursor.gap_before(packet, whole_flight) is not none {
      add_spell(edit page, finder.end_run(:missing), flight)
    }

    spec between = page
    if cursor.gap_before(packet, window) is some(gap) { page.add(:gap(gap)) }
    proof {
      if saved.is_in_order(name) {
        walk.reaches_packet(before, between, (page, finder), cursor, packet)
      }
    }

    for index in 0..packet.samples.size {
      invariant if saved.is_in_order(name) {
        walk.is_at(page, finder, charts.time_past(packet, index))
      }

      spec earlier = (page, finder)
      add_spell(edit page, finder.add(packet.reading(index)), flight)
      proof {
        if saved.is_in_order(name) { walk.passes_reading(earlier, (page, finder), packet, index) }
      }
    }

    if page.is_full() { return page }
    cursor = Cursor.past(packet)
  }

  prove if saved.is_in_order(name) { gaps.is_finished(saved, name, cursor, window) }
  spec before = (page, finder)
  ends_in_gap = cursor.gap_at_end(flight.total, whole_flight) is not none
  add_spell(edit page, finder.end_run(if ends_in_gap { :missing } else { none }), flight)

  spec between = page
  if cursor.gap_at_end(flight.total, window) is some(gap) { page.add(:gap(gap)) }
  proof {
    if saved.is_in_order(name) { walk.reaches_end(before, between, page, cursor) }
  }

  page
}

fn add_spell(edit page: Page, ended: Spell?, flight: Flight) {
  spell = ended else return
  page.add(:spell(if flight.is_disputed { Spell { ..spell, doubt: :conflict } } else { spell }))
}

// ## Terms for claims

// Whether the line belongs in the listing.
pub spec fn is_due(line: Line, saved: State, name: Text, listing: Listing) -> Bool {
  match line {
    :reading(reading) => listing.content is :readings and any number: Sequence {
      saved.packet(name, number) is some(packet)
        and peaks.was_taken(reading, packet, listing.window)
    }
    :gap(gap) => gaps.is_gap(saved, name, gap) and gap.reaches(listing.window)
    :spell(spell) => listing.view(saved, name) is some(view)
      and view.has_spell(spell)
      and spell.doubt == if saved.is_disputed(name) { :conflict } else { view.doubt_about(spell) }
  }
}

// Returns none unless it's a listing of spells.
spec fn Listing.view(self, saved: State, name: Text) -> View? {
  :spells(thresholds) = @content else return none
  View { chart: charts.seen(saved, name), thresholds, window: @window }
}

// Whether the page has just the lines that are due before `limit`, or before its `next` if it's
// full. No line runs on past that, and a next page begins with a line that's due, later than this
// one and within the window.
pub spec fn is_right_until(
  page: Page,
  limit: Int,
  saved: State,
  name: Text,
  listing: Listing,
) -> Bool {
  until: Int = page.next else limit
  lines = page.lines
  (every line in lines {
    is_due(line, saved, name, listing) and line.last_time() < until
  })
    and (every line: Line {
      if is_due(line, saved, name, listing) and line.first_time() < until { lines.has(line) }
    })
    and (every i in 0..lines.size {
      every j in 0..i { lines[j].last_time() < lines[i].first_time() }
    })
    and if page.next is some(time) {
      listing.window.from < time <= listing.window.to and any line: Line {
        is_due(line, saved, name, listing) and line.first_time() == time
      }
    }
}

// **Paging.** Each line of a listing is either on its first page, or in the listing that's asked
// for next, and never in both. A page that says "done" leaves nothing out.
pub proof fn pages_join(page: Page, line: Line, saved: State, name: Text, listing: Listing) {
  require saved.is_in_order(name),
    is_right_until(page, timeline.past_clock + 1, saved, name, listing)

  spec is_here = page.lines.has(line)
  spec is_later = page.next is some(from) and is_due(line, saved, name, Listing {
    ..listing,
    window: Window { from, to: listing.window.to },
  })

  claim is_due(line, saved, name, listing) == (is_here or is_later)
  claim not (is_here and is_later)

  if page.next is some(from) and line is :spell(spell) {
    next_page_agrees(spell, from, saved, name, listing)
  }
}

// **An exact spell is a whole spell of the real flight,** whatever the missing packets held.
pub proof fn exact_spell_is_real(
  spell: Spell,
  saved: State,
  name: Text,
  thresholds: Thresholds,
  window: Window,
  sent: [Packet],
) {
  require saved.is_in_order(name), packets.is_flight(sent), saved.holds_part_of(name, sent)
  require is_due(:spell(spell), saved, name, Listing { window, content: :spells(thresholds) })

  spec real = View { chart: charts.flown(sent), thresholds, window: whole_flight }
  claim if spell.peak() is :exact(peak) { real.has_spell(spell) and peak == spell.highest }

  if spell.doubt is none {
    charts.seen_is_part_of_flown(saved, name, sent)
    view = View { chart: charts.seen(saved, name), thresholds, window }

    // No gap touches the spell, so nothing that fills one can change it.
    spells.sure_spell_is_whole(spell, view, real.chart)
  }
}
