# Reviews

The owner has since decided every question in the two reviews of 2027-01-07. README.md and NOTES.md say what holds now.

## 2027-01-07, of dda1b61

**No bug found.**

### What was tried
All of it ran against the built server, over loopback.
- 7,850 random flights, with packets lost, repeated and reordered, and restarts in between. 94,200 rounds of `PEAK`, `RECORD`, `GAPS`, `SPELLS` and `LOAD` of a list all matched a model written separately from the rules. They had ties, windows a nanosecond either side of a reading, times near the clock's end, and names that begin with each other.
- Odd numbers, names and spacing, empty and 65,507-byte datagrams, the highest packet number, flights with no packets, and lists on both sides of the reply's limit.
- Eight kills and shutdowns while four sensors were sending. None of the 36,705 confirmed packets was lost.
- A data folder whose files were removed, cut short or damaged, one replaced while in use, one behind a link, a second server on it, and a log that couldn't grow. The server gave the same answers, said `down`, or refused to start, apart from 1 below.
- A day at 1,000 readings a second in random order, 32 `LOAD`s of it at once, 100,000 flights, and 500,000 packets in reverse. One `LOAD` of the day took 1.5 s, and the server stayed under 90 MB.

### For the owner to decide
None of these is counted as a bug, but each could hurt a user. The worst is first.

1. **Should README.md say how to copy the data folder safely?** After a crash, a log that has lost its tail, as in an unfinished copy, opens as if those messages had never come. Send `DATA d 0 0 1 5`, `END d 1` and `DATA d 0 0 1 5000`, which disputes the flight. Kill the server, cut the last record from `state.1`, and restart. `LOAD d 800 700` now says `within`. A cut inside a record is logged, but one between records isn't. A crash alone lost nothing, and after a clean stop a log that was cut in half was refused.
2. **Should a list be `within` if one of its flights has no reading in the window?** The ticket's table says so, but it can hide a flight whose clock has another origin. Send `DATA g 0 0 1 100 100`, `DATA g 1 3600 1 100 100`, `END g 2`, `DATA u 0 1799000000 1 100 5000` and `END u 1`. `LOAD g,u 1000 900 0 60` says `within`, though none of `u` was looked at. A flight that only ever sent `END z 0` passes in the same way, with no window.
3. **Should a long pause between readings count against `within`?** A slow rate is never a gap, however slow. Flight `g` above has no reading for an hour, as if its sensor had stalled, and `LOAD g 1000 900` says `within`.
4. **Should a list be refused because its verdict is bad?** `exceeded …` is longer than `within`, so near the reply's limit only the bad news is refused. With 85 names like `kite-7.boot-084`, each peaking at 1,200 N, a limit of 1300 got `within` and a limit of 1000 got `ERR LOAD invalid flight`. A repeated name gets that error too, so it reads as a typing slip. This bears on both of NOTES.md's open questions.
5. **Should a sensor's timing error dispute its flight for good?** After 1,000 readings at `0 0.001`, a next packet that starts at 0.999 is a conflict, though that's only 1 ms early. Its reading of 5,000 N was dropped, and `PEAK` said `unknown lower_bound=1 at=0 reason=conflict`. Every list with that flight is then `unknown`, even if another of its flights is known to have passed the limit.

The owner has already accepted that two runs under one name can merge unnoticed (a26cf9e). That now affects `LOAD` too: one run's packet 0, with another's packet 1 and `END`, is `within` whatever the lost packets held.

README.md's `ask` helper can't send the largest packets. It carried 600 readings, but 1,000 got `invalid newline`, and nothing was saved.

## 2027-01-07, second review, of 069e732

**No bug found.** This one looked where the first didn't, and its five questions still stand.

### What was tried
All of it ran against the built server, over loopback.
- 150,000 spellings of a number, each as a time and as a tension, over IPv6. They had exponents, signs, long runs of zeros, commas, and values around 2⁶³, 2⁶⁴ and 2¹²⁸. Each was read exactly or refused, as exact fractions said it should be.
- 260 cases of damage to the `.table` files that hold older packets: flipped bits, zeroed or moved blocks, and files that were cut, swapped or removed, some while in use. The server gave the same answers, said `down`, or refused to start.
- 40 kills while those files were being written and merged. None of the 84,945 confirmed packets was lost. Neither was any in 30 copies of a folder that was in use, or after a 15 s freeze.
- Folders of 12,000 packets, left by killing three earlier builds (6d2a5a6, 2038daf and 6b3548d), and then 15 kills each around startup. The answers were unchanged. The first two builds refused a folder with a first conflict, as README.md says.
- A sensor that can't listen, at 200 packets a second for 70 s, during 32 long `LOAD`s. All 14,000 were confirmed, the slowest in 76 ms. Long queries gave the same answer while 60,000 packets were saved under them, and all 32 got `down` at SIGTERM and SIGINT.
- An hour's flight with one reading to a packet and 100,000 gaps, where no query took much over 2 s. With memory limited to 32 MB, the server said `down` after about 426,000 flights, and still answered queries.

### For the owner to decide
None of these is counted as a bug, but each could hurt a user. The worst is first.

1. **Should one bad timestamp throw away the rest of a flight?** A packet whose clock jumps forward is saved, and every good packet after it is then a conflict and isn't. Send `DATA k 0 0 1 100`, `DATA k 1 9000 1 100`, `DATA k 2 2 1 5000` and `DATA k 3 3 1 100`. The last two are refused, and `RECORD k` has neither. With one such start in packet 10 of 600, 589 good packets were dropped, and `GAPS` asked for packets 11 to 599, which can never be accepted. The flight is rightly `disputed`, but if the sensor keeps no copy, its readings are gone. An `END` with too low a count that arrives early does the same.
2. **Should a flight be `within` after the server has turned away a packet that contradicts it?** Both of these gaps are in NOTES.md, and both need a sensor that reuses a name or miscounts. Send `DATA d 0 0 1 5` and `END d 1`. While the disk can't be written, `DATA d 1 1 1 5000` gets `down`, and `LOAD d 800 650` says `within`, then and after a restart. An extra packet with a reading of `5000.0625` gets `invalid samples`, and leaves its flight `within` too. A sensor that can't listen never learns of either.
3. **Should there be a way to repair a damaged packet?** After one bit was flipped in a `.table` file, `STATUS` still said `complete`. But `PEAK` and `GAPS` of that whole flight, and a `LOAD` that listed it, said `down`, which reads as "try again". Sending the whole flight again didn't help, since the damaged packet got `down` too. The log says to restore the file from a backup, and warns that all writes will stop, though 792,000 more packets were saved. README.md mentions no backups.
4. **Should there be a better way to fetch a whole record?** README.md's `record` helper took 246 s for an hour at 1,000 readings a second. A plain client got the same 43,393 pages in 6 s. The helper also never asks twice, so with one reply in 1,000 lost it stopped at reading 94,826 of 3,600,000. It does say so, but it can only start again from 0.
5. **Should a sensor be refused for too many decimal places?** The spacing at 1,024 readings a second is `0.0009765625`, which is `invalid spacing`, and one reading of `5000.0625` loses its whole packet. README.md gives the limits, but a sensor that can't listen would log nothing at that rate, and nobody would know until the flight was over.

Long queries can hold up a short one with no `busy`. `PEAK` of an hour's flight takes 0.05 s, even behind 8 long `LOAD`s, but it took 19 s behind 16 and 64 s behind 31.
