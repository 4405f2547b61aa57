# Notes

## Open questions
None.

## Rules that must always hold
1. Every reading is at its true time: its packet's start, plus its own packet's spacing for each reading before it.
2. A peak is exact just when no missing packet could fall within the window and the flight isn't disputed, whichever version saved it. Otherwise the highest reading seen is only a lower bound. A slow rate is never taken for a gap, and a late packet settles the answer.
3. Repeating or reordering packets changes nothing in the record, unless they contradict each other.
4. A packet that the server has confirmed is never lost or changed.
5. One conflict disputes a flight for good. The flight always names that first conflict, or says `unknown` if an earlier version didn't keep it.
6. `within` is never said if the line passed the limit in that window of any of the flights named, even in a packet that never arrived.
7. An exact spell is a whole spell of the real flight, with its true ends and peak, whatever the missing packets hold.
8. `spells` and `seconds` are the window's true figures, totaled over the flights named, and `min_spells` and `min_seconds` are never above the true ones.
9. Paging never splits, repeats, drops or relabels a spell, and no reply is over 1,400 bytes.
10. A list's verdict follows from its flights' own, in any order. It's `within` exactly if each of them is, and a list of one gets that flight's verdict.
11. Whether a request is `invalid` never depends on what's saved.
12. When README.md's `record` helper succeeds, it has printed every line of the record once, in order.

## Other rules
- Nothing is interpolated, so a complete window that lies between two readings has the exact peak `none`.
- A flight never ends by timing out, and is never deleted.
- `END` carries no time, so if a flight's last packet is missing, every window that reaches past the latest reading is unknown.
- A packet is a conflict if it leaves no time for the missing ones before or after it, at a nanosecond each. So packet 1 can't start at time 0, and an `END` can't count more packets than fit before the clock runs out.
- The first version did save such an `END`. Its flight stays `incomplete`, and any window that runs to `end`, or to 4,000,000,000, lists the gap and has an unknown peak, with `reason=missing`.
- At a shutdown, datagrams that the server hasn't read yet are lost like any others, and queries that are still running get `down`.
- Each page of a listing shows the flight as it was when that page was asked for.
- The gaps that make a spell `missing` are those that `GAPS` lists for the whole flight. So none follows an open flight's reading at 4,000,000,000, where the clock runs out, but one does if the first version saved an `END` that counts more packets.
- `SPELLS` and `LOAD` count their words before they check the flight's name. The other requests check the name first.
- A `LOAD` counts as one query toward `busy`, however many flights it names.
- If one of a list's flights can't be read, the reply is `down`, unless another is disputed or has never been heard of. Those answers need no packets.
- `record` takes a reply to some other request as no reply, which uses up one of that page's five tries. An error for the page itself, even `busy` or `down`, stops it at once, and so does output that can't be written.
