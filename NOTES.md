# Notes

## Open questions
None.

## Rules that must always hold
1. Every reading is at its true time: its packet's start, plus its own packet's spacing for each reading before it.
2. A peak is never called exact if a missing packet could fall within the window, whichever version saved the flight. The highest reading seen is then only a lower bound.
3. If no missing packet could fall within the window, the peak is exact, unless the sensor has contradicted itself. A slow rate is never taken for a gap, and a late packet settles the answer.
4. Repeating or reordering packets changes nothing in the record, unless they contradict each other.
5. A packet that the server has confirmed is never lost or changed.
6. A disputed flight always names the conflict that first disputed it, or says `unknown` if an earlier version didn't keep it.
7. One conflict disputes a flight for good, and nobody can lift that.
8. `within` is never said if the line passed the limit in that window of any of the flights named, even in a packet that never arrived.
9. An exact spell is a whole spell of the real flight, with its true ends and peak, whatever the missing packets hold.
10. `spells` and `seconds` are the window's true figures, totaled over the flights named, and `min_spells` and `min_seconds` are never above the true ones.
11. Paging never splits, repeats, drops or relabels a spell, and no reply is over 1,400 bytes.
12. The order of a list's names never changes the verdict, and a list of one flight gets that flight's own verdict.
13. A list's verdict is `within` exactly if each of its flights, asked alone, is `within`.
14. Whether a request is `invalid` never depends on what's saved.
15. When README.md's `record` helper succeeds, it has printed every line of the record once, in order.

## Other rules
- If several readings tie for the peak, the earliest is reported.
- Nothing is interpolated. A complete window that lies between two readings has the exact peak `none`.
- A flight never ends by timing out, and is never deleted.
- `END` carries no time, so if a flight's last packet is missing, every window that reaches past the latest reading is unknown.
- A packet is a conflict if it leaves no time for the missing ones before or after it, at a nanosecond each. So packet 1 can't start at time 0, and an `END` can't count more packets than fit before the clock runs out.
- A packet whose clock has jumped forward is saved if nothing contradicts it yet. The good packets after it are then conflicts, so they dispute the flight and aren't kept.
- The first version did save such an `END`. Its flight stays `incomplete`, and any window that runs to `end`, or to 4,000,000,000, lists the gap and has an unknown peak, with `reason=missing`.
- An invalid message doesn't dispute its flight. Its packet just stays missing.
- A message that gets `down` may leave no trace, even if it's a conflict. The flight is disputed only once the conflict is saved.
- A short query may wait behind long ones, and gets no `busy` for that.
- At a shutdown, datagrams that the server hasn't read yet are lost like any others, and queries that are still running get `down`.
- Each page of a listing shows the flight as it was when that page was asked for.
- A run whose only readings above `limit` are outside the window isn't a spell of that window.
- The gaps that make a spell `missing` are those that `GAPS` lists for the whole flight. So none follows an open flight's reading at 4,000,000,000, where the clock runs out, but one does if the first version saved an `END` that counts more packets.
- `SPELLS` and `LOAD` count their words before they check the flight's name. The other requests check the name first.
- `LOAD` sees all of its flights as they were at one moment, and counts as one query toward `busy`.
- If one of a list's flights can't be read, the reply is `down`, unless another is disputed or has never been heard of. Those answers need no packets.
- `record` takes a reply to some other request as no reply, which uses up one of that page's five tries. An error for the page itself, even `busy` or `down`, stops it at once, and so does output that can't be written.
