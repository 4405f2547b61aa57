# Reviews

## 2027-01-07, of dda1b61

**No bug found.**

### What was tried
All of it ran against the built server, over loopback.
- 7,850 random flights, with packets lost, repeated and reordered, and restarts in between. 94,200 rounds of `PEAK`, `RECORD`, `GAPS`, `SPELLS` and `LOAD` of a list all matched a model written separately from the rules. They had ties, windows a nanosecond either side of a reading, times near the clock's end, and names that begin with each other.
- Odd numbers, names and spacing, empty and 65,507-byte datagrams, the highest packet number, flights with no packets, and lists on both sides of the reply's limit.
- Eight kills and shutdowns while four sensors were sending. None of the 36,705 confirmed packets was lost.
- A data folder whose files were removed, cut short or damaged, one replaced while in use, one behind a link, a second server on it, and a log that couldn't grow. The server gave the same answers, said `down`, or refused to start, apart from 1 below.
- A day at 1,000 readings a second in random order, 32 `LOAD`s of it at once, 100,000 flights, and 500,000 packets in reverse. One `LOAD` of the day took 1.5 s, and the server stayed under 90 MB.

### For the owner to decide
None of these is counted as a bug, but each could hurt a user. The worst is first.

1. **Should README.md say how to copy the data folder safely?** After a crash, a log that has lost its tail, as in an unfinished copy, opens as if those messages had never come. Send `DATA d 0 0 1 5`, `END d 1` and `DATA d 0 0 1 5000`, which disputes the flight. Kill the server, cut the last record from `state.1`, and restart. `LOAD d 800 700` now says `within`. A cut inside a record is logged, but one between records isn't. A crash alone lost nothing, and after a clean stop a log that was cut in half was refused.
2. **Should a list be `within` if one of its flights has no reading in the window?** The ticket's table says so, but it can hide a flight whose clock has another origin. Send `DATA g 0 0 1 100 100`, `DATA g 1 3600 1 100 100`, `END g 2`, `DATA u 0 1799000000 1 100 5000` and `END u 1`. `LOAD g,u 1000 900 0 60` says `within`, though none of `u` was looked at. A flight that only ever sent `END z 0` passes in the same way, with no window.
3. **Should a long pause between readings count against `within`?** A slow rate is never a gap, however slow. Flight `g` above has no reading for an hour, as if its sensor had stalled, and `LOAD g 1000 900` says `within`.
4. **Should a list be refused because its verdict is bad?** `exceeded …` is longer than `within`, so near the reply's limit only the bad news is refused. With 85 names like `kite-7.boot-084`, each peaking at 1,200 N, a limit of 1300 got `within` and a limit of 1000 got `ERR LOAD invalid flight`. A repeated name gets that error too, so it reads as a typing slip. This bears on both of NOTES.md's open questions.
5. **Should a sensor's timing error dispute its flight for good?** After 1,000 readings at `0 0.001`, a next packet that starts at 0.999 is a conflict, though that's only 1 ms early. Its reading of 5,000 N was dropped, and `PEAK` said `unknown lower_bound=1 at=0 reason=conflict`. Every list with that flight is then `unknown`, even if another of its flights is known to have passed the limit.

The owner has already accepted that two runs under one name can merge unnoticed (a26cf9e). That now affects `LOAD` too: one run's packet 0, with another's packet 1 and `END`, is `within` whatever the lost packets held.

README.md's `ask` helper can't send the largest packets. It carried 600 readings, but 1,000 got `invalid newline`, and nothing was saved.
