# Notes

## Open questions
- **What if the sensor contradicts itself?** SPEC.md has packets that are lost, repeated or reordered, but not two different packets with one number, or times that run backward. The server can't tell which one is right. It keeps the first, refuses the second, and never again calls a peak of that flight exact. That's the safe choice for a load, but one bad packet costs the whole flight its exact answers.
- **Who may send and ask?** SPEC.md names no sign-in, so there's none. The server is meant for the test site's own network.

## Rules that must always hold
1. Every reading is at its true time: its packet's start, plus its own packet's spacing for each reading before it.
2. A peak is never called exact if a missing packet could fall within the window. The highest reading seen is then only a lower bound.
3. If no missing packet could fall within the window, the peak is exact, unless the sensor has contradicted itself. A slow rate is never taken for a gap, and a late packet settles the answer.
4. Repeating or reordering packets changes nothing in the record, unless they contradict each other.
5. A packet that the server has confirmed is never lost or changed.

## Other rules
- If several readings tie for the peak, the earliest is reported.
- Nothing is interpolated. A complete window that lies between two readings has the exact peak `none`.
- A flight never ends by timing out, and is never deleted.
- `END` carries no time, so if a flight's last packet is missing, every window that reaches past the latest reading is unknown.
- A packet is a conflict if it leaves no time for the missing ones before or after it, at a nanosecond each. So packet 1 can't start at time 0, and an `END` can't count more packets than fit before the clock runs out.
- An invalid message doesn't dispute its flight. Its packet just stays missing.
- Each page of a listing shows the flight as it was when that page was asked for.
