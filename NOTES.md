# Notes

## Open questions
- **What if the sensor contradicts itself?** SPEC.md has packets that are lost, repeated or reordered, but not two different packets with one number, or times that run backward. The server can't tell which one is right. It keeps the first, refuses the second, and never again calls a peak of that flight exact. That's the safe choice for a load, but one bad packet costs the whole flight its exact answers, even long after it was complete. Its `lower_bound` then comes from the packets that were kept, which may be the wrong ones. The alternatives are to keep both and doubt only their times, or to let the engineer lift a dispute.
- **Can a sensor use a name twice, as after a reboot?** The server supposes not. If it does, the old flight is disputed and the new one's clashing packets aren't saved. If all of those happen to be lost, the two flights merge unnoticed. A run id in each packet would keep them apart.
- **Who may send and ask?** SPEC.md names no sign-in, so there's none. The server is meant for the test site's own network.

## Rules that must always hold
1. Every reading is at its true time: its packet's start, plus its own packet's spacing for each reading before it.
2. A peak is never called exact if a missing packet could fall within the window, whichever version saved the flight. The highest reading seen is then only a lower bound.
3. If no missing packet could fall within the window, the peak is exact, unless the sensor has contradicted itself. A slow rate is never taken for a gap, and a late packet settles the answer.
4. Repeating or reordering packets changes nothing in the record, unless they contradict each other.
5. A packet that the server has confirmed is never lost or changed.
6. A disputed flight always names the conflict that first disputed it, or says `unknown` if an earlier version didn't keep it.

## Other rules
- If several readings tie for the peak, the earliest is reported.
- Nothing is interpolated. A complete window that lies between two readings has the exact peak `none`.
- A flight never ends by timing out, and is never deleted.
- `END` carries no time, so if a flight's last packet is missing, every window that reaches past the latest reading is unknown.
- A packet is a conflict if it leaves no time for the missing ones before or after it, at a nanosecond each. So packet 1 can't start at time 0, and an `END` can't count more packets than fit before the clock runs out.
- The first version did save such an `END`. Its flight stays `incomplete`, and any window that runs to `end`, or to 4,000,000,000, lists the gap and has an unknown peak, with `reason=missing`.
- An invalid message doesn't dispute its flight. Its packet just stays missing.
- A message that gets `down` may leave no trace, even if it's a conflict. The flight is disputed only once the conflict is saved.
- At a shutdown, datagrams that the server hasn't read yet are lost like any others, and queries that are still running get `down`.
- Each page of a listing shows the flight as it was when that page was asked for.
