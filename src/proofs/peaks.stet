// Why a search has the highest reading of the packets that it has passed, and notices each gap.
part of peaks

spec fn has_searched(search: Search, saved: State, name: Text) -> Bool {
  opaque

  is_highest(search.highest, saved, name, search.window, search.cursor.next)
    and search.has_gap == any gap: Gap {
      gaps.is_gap(saved, name, gap)
        and gap.reaches(search.window)
        and gap.first < search.cursor.next
    }
}

proof fn search_goes_on(before: Search, after: Search, packet: Packet, saved: State, name: Text) {
  spec window = before.window

  require saved.is_in_order(name),
    has_searched(before, saved, name),
    gaps.is_next(saved, name, before.cursor, packet, window)
  require after.window == window, after.cursor == Cursor.past(packet)
  require after.has_gap == (before.has_gap or before.cursor.gap_before(packet, window) is not none)
  require is_higher_of(after.highest, before.highest, packet, window)

  claim has_searched(after, saved, name)

  prove is_highest(after.highest, saved, name, window, after.cursor.next)
}

proof fn search_ends(search: Search, saved: State, name: Text) {
  spec window = search.window

  require saved.is_in_order(name),
    has_searched(search, saved, name),
    gaps.is_finished(saved, name, search.cursor, window)

  claim is_highest(search.highest, saved, name, window, packets.max_packets)
  claim gaps.is_settled(saved, name, window)
    == (not search.has_gap and search.cursor.gap_at_end(saved.total(name), window) is none)

  gaps.finds_gap_at_end(saved, name, search.cursor, window)
  gaps.settled_means_no_gap(saved, name, window)
}
