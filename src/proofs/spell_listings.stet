// A page of spells is right up to where the finder's unfinished run begins.
part of listings

// What stays the same throughout the walk.
data SpellWalk { saved: State, name: Text, thresholds: Thresholds, window: Window }

spec fn SpellWalk.listing(self) -> Listing {
  Listing { window: @window, content: :spells(@thresholds) }
}

spec fn SpellWalk.view(self) -> View {
  View { chart: charts.seen(@saved, @name), thresholds: @thresholds, window: @window }
}

spec fn SpellWalk.is_right_until(self, page: Page, time: Int) -> Bool {
  opaque

  is_right_until(page, time, @saved, @name, @listing())
}

spec fn SpellWalk.is_at(self, page: Page, finder: Finder, time: Int) -> Bool {
  finder.is_at(@view(), time) and @is_right_until(page, finder.done_until(time))
}

// Whether `after` is `before` with any spell that has ended.
spec fn SpellWalk.adds(self, before: Page, after: Page, ended: Spell?) -> Bool {
  spell = ended else return identical(after, before)
  listed = if @saved.is_disputed(@name) { Spell { ..spell, doubt: :conflict } } else { spell }
  after.follows(before, :spell(listed))
}

proof fn SpellWalk.begins(self, page: Page) {
  require page.lines == [], page.next is none

  claim @is_at(page, Finder { thresholds: @thresholds, window: @window }, 0)
}

proof fn SpellWalk.advances(self, before: Page, after: Page, ended: Spell?, from: Int, until: Int) {
  require @saved.is_in_order(@name), @is_right_until(before, from)
  require @view().has_only(ended, from, until), @adds(before, after, ended)

  claim @is_right_until(after, until)

  prove every gap: Gap {
    if gaps.is_gap(@saved, @name, gap) and gap.reaches(@window) {
      not from <= gap.first_time() < until
    }
  } by {
    charts.sees_gap(@saved, @name, gap)
  }

  line: Line? = if ended is some(spell) {
    :spell(if @saved.is_disputed(@name) { Spell { ..spell, doubt: :conflict } } else { spell })
  } else {
    none
  }

  advances(before, after, line, from, until, @saved, @name, @listing())
}

proof fn SpellWalk.passes_blank(self, page: Page, finder: Finder, from: Int, until: Int) {
  require @saved.is_in_order(@name), @is_at(page, finder, from)
  require from <= until, @view().chart.is_all(:blank, from, until)

  claim @is_at(page, finder, until)

  @advances(page, page, none, finder.done_until(from), finder.done_until(until))
}

proof fn SpellWalk.passes_reading(
  self,
  before: (Page, Finder),
  after: (Page, Finder),
  packet: Packet,
  index: Int,
) {
  require 0 <= index < packet.samples.size
  require @saved.is_in_order(@name), @saved.packet(@name, packet.sequence) == packet
  require @is_at(before.0, before.1, charts.time_past(packet, index))

  spec reading = packet.reading(index)
  spec step = before.1.after_adding(reading)

  require after.1 == step.0, @adds(before.0, after.0, step.1)

  claim @is_at(after.0, after.1, charts.time_past(packet, index + 1))

  time = reading.time
  charts.sees_reading(@saved, @name, packet, index)
  @passes_blank(before.0, before.1, charts.time_past(packet, index), time)
  spells.finder_passes_reading(before.1, after.1, step.1, @view(), reading)
  @advances(before.0, after.0, step.1, before.1.done_until(time), after.1.done_until(time + 1))
}

// `between` has the spell that a gap ended, and not yet the gap.
proof fn SpellWalk.reaches_packet(
  self,
  before: (Page, Finder),
  between: Page,
  after: (Page, Finder),
  cursor: Cursor,
  packet: Packet,
) {
  spec from = cursor.first_time()
  spec step = before.1.after_ending(:missing)

  require @saved.is_in_order(@name), @is_at(before.0, before.1, from)
  require gaps.is_next(@saved, @name, cursor, packet, @window.with_lead_in())
  require if cursor.gap_before(packet, whole_flight) is not none {
    after.1 == step.0 and @adds(before.0, between, step.1)
  } else {
    after.1 == before.1 and identical(between, before.0)
  }

  require if cursor.gap_before(packet, @window) is some(gap) {
    after.0.follows(between, :gap(gap))
  } else {
    identical(after.0, between)
  }

  claim @is_at(after.0, after.1, packet.start)

  if packet.sequence == cursor.next {
    charts.sees_between(@saved, @name, cursor, packet)
    @passes_blank(before.0, before.1, from, packet.start)
  } else {
    if cursor.next == 0 and packet.start < @window.from {
      charts.sees_reading(@saved, @name, packet, 0)

      // This is the span's first packet, and others may have arrived before it.
      spells.finder_skips_ahead(before.1, after.1, step.1, @view(), packet.start)
    } else {
      charts.sees_between(@saved, @name, cursor, packet)
      spells.finder_passes_gap(before.1, after.1, step.1, @view(), from, packet.start)
      @advances(before.0, between, step.1, before.1.done_until(from), from)
    }

    reaches_packet(between, after.0, cursor, packet, @saved, @name, @listing())
  }
}

proof fn SpellWalk.reaches_end(
  self,
  before: (Page, Finder),
  between: Page,
  after: Page,
  cursor: Cursor,
) {
  spec from = cursor.first_time()
  spec ends_in_gap = cursor.gap_at_end(@saved.total(@name), whole_flight) is not none
  spec step = before.1.after_ending(if ends_in_gap { :missing } else { none })

  require @saved.is_in_order(@name), gaps.is_finished(@saved, @name, cursor, @window)
  require @is_at(before.0, before.1, from), @adds(before.0, between, step.1)
  require if cursor.gap_at_end(@saved.total(@name), @window) is some(gap) {
    after.follows(between, :gap(gap))
  } else {
    identical(after, between)
  }

  claim @is_right_until(after, timeline.past_clock + 1)

  if from - 1 > @window.to and @saved.packet(@name, cursor.next - 1) is some(packet) {
    charts.sees_reading(@saved, @name, packet, packet.samples.size - 1)

    // The span may stop short of the flight's end, but then no run is left to end.
    spells.finder_leaves_window(before.1, @view(), from - 1)
  } else {
    charts.sees_end(@saved, @name, cursor)
    if ends_in_gap {
      spells.finder_passes_gap(before.1, step.0, step.1, @view(), from, from + 1)
    } else {
      spells.finder_finishes(before.1, step.0, step.1, @view(), from)
    }

    @advances(before.0, between, step.1, before.1.done_until(from), from)
  }

  reaches_end(between, after, cursor, @saved, @name, @listing())
}

proof fn next_page_agrees(
  spell: Spell,
  from: packets.Time,
  saved: State,
  name: Text,
  listing: Listing,
) {
  require saved.is_in_order(name), listing.window.from < from <= listing.window.to
  require any line: Line {
    is_due(line, saved, name, listing) and line.first_time() == from
  }

  spec next = Listing { ..listing, window: Window { from, to: listing.window.to } }
  claim is_due(:spell(spell), saved, name, next)
    == (is_due(:spell(spell), saved, name, listing) and spell.first >= from)

  if listing.view(saved, name) is some(view) {
    prove every gap: Gap {
      if gaps.is_gap(saved, name, gap)
          and gap.reaches(listing.window)
          and gap.first_time() == from {
        view.chart.at(from) is :missing
      }
    } by {
      charts.sees_gap(saved, name, gap)
    }

    // The next page begins with a gap or a whole spell, so its window cuts no run.
    spells.later_window_agrees(spell, view, from)
  }
}
