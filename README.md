# Tether test flight logger

This UDP server logs a kite line's tension during test flights, so that an engineer can tell afterward how hard the line was pulled, and whether it passed its load limit.

A sensor on the tether sends its readings in packets, which may be lost, repeated or reordered. The server rebuilds each flight's timeline from them. It calls a peak exact, or clears a line, only if no missing packet could change the answer.

## Running it

Build the server and start it. It keeps running, so give it a terminal of its own:

    stet build
    tmp/main --listen 127.0.0.1:9000 --data data

It's ready once it prints `listening on 127.0.0.1:9000`, and it saves flights in the `--data` folder. To hear a real sensor, listen on the test site's network. Keep it off the internet: there's no sign-in, and a forged sender address would aim its replies at someone else.

In a second terminal, paste this into bash. It sends a request and prints the reply:

```bash
ask() {
  # Each write is a datagram, so dd gathers the whole request into one.
  { dd obs=65536 status=none <<< "$*" >&3 && timeout 5 dd bs=1400 count=1 status=none <&3; } \
    3<>/dev/udp/127.0.0.1/9000
}
```

Now play the sensor and the engineer. The examples go on from each other, starting with an empty data folder, and their comments show the replies. Here packet 1, which has the launch's peak, arrives late:

```bash
ask DATA kite 0 0 1 100 120 110         # OK DATA kite 0 stored
ask DATA kite 2 3 0.5 640 300           # OK DATA kite 2 stored
ask END kite 3                          # OK END kite 3 stored
ask PEAK kite 0 2                       # OK PEAK kite 0 2 exact peak=120 at=1
ask PEAK kite 1 3                       # OK PEAK kite 1 3 unknown lower_bound=640 at=3 reason=missing
ask RECORD kite 2 3                     # OK RECORD kite 2 3 incomplete
                                        # 2 110
                                        # gap packets=1..1 after=2 before=3
                                        # 3 640
                                        # done
ask DATA kite 1 2.1 0.01 500 812.5 700  # OK DATA kite 1 stored
ask PEAK kite 1 3                       # OK PEAK kite 1 3 exact peak=812.5 at=2.11
```

### Checking a flight against a limit

Say that the line's working load is 800 N. `LOAD` says whether the pull passed it, how often and for how long, and `SPELLS` says when:

```bash
ask LOAD kite 800 650    # OK LOAD kite 800 650 0 end exceeded spells=1 seconds=0.01
ask SPELLS kite 800 650  # OK SPELLS kite 800 650 0 end complete
                         # spell first=2.11 last=2.12 exact peak=812.5 at=2.11
                         # done
ask LOAD kite 900 750    # OK LOAD kite 900 750 0 end within
```

**Only `within` clears the line.** After `reason=missing` or `min_spells`, have the packets that `GAPS` names sent again, and `END` if the flight is open, and ask once more.

The second tension is the **release**, to which the pull has to fall to end a spell. Put it below the limit by a little more than the noise, from trough to crest, which `RECORD` shows for a steady pull. With noise of ±60 N, 650 suits a limit of 800. If it's too near the limit, one surge counts as many short spells. If it's below the pull between surges, they merge into one. `seconds` is the spells' time above the release, so it grows as you lower that: compare flights only at the same release. The choice never changes whether a flight is `within`.

### Checking a line over several flights

Give `LOAD` the names of all the line's flights, joined by commas with no spaces. Here the same line flies again, as `kite-2`:

```bash
ask DATA kite-2 0 0 0.5 300 850 700 200  # OK DATA kite-2 0 stored
ask LOAD kite,kite-2 900 750             # OK LOAD kite,kite-2 900 750 0 end unknown reason=missing
ask END kite-2 1                         # OK END kite-2 1 stored
ask LOAD kite,kite-2 900 750             # OK LOAD kite,kite-2 900 750 0 end within
ask LOAD kite,kite-2 800 650             # OK LOAD kite,kite-2 800 650 0 end exceeded spells=2 seconds=0.51
```

The server doesn't know which flights used a line, so **`within` covers only those that you name.** The reply doesn't say which flight had a spell, a gap, a dispute or no readings, or was never heard of. To find it, ask about each one alone.

A day's flight at 1,000 readings a second takes a second or two to judge, and a list takes as long as its flights do one by one, so raise `ask`'s timeout for long ones. If a list is over 1,200 bytes, ask in parts, and clear the line only if every part is `within`.

### Printing a whole record

A long record takes many pages. Once you've pasted this in too, `record kite` prints them all. It asks up to five times for a page that gets no reply:

```bash
record() {
  local from=0 request try page lines last
  while true; do
    request="RECORD $1 $from end"
    for try in 1 2 3 4 5; do
      if page=$(ask "$request"); then
        case $page in "OK $request "* | "ERR $request "* | "ERR RECORD invalid "*) break ;; esac
      fi
      page=  # There was no reply, or a late one to some other request.
    done
    [[ $page == OK* ]] || break
    lines=${page#*$'\n'} last=${page##*$'\n'}
    printf %s "${lines%"$last"}" || return 1
    if [[ $last == done ]]; then
      [[ ${page%%$'\n'*} != *" disputed" ]] && return
      echo "the flight is disputed, so its record may be wrong" >&2
      return 1
    fi
    from=${last#next }
  done
  echo "the record stops short: ${page:-no reply}" >&2
  return 1
}
```

### Stopping it

Ctrl-C or SIGTERM stops the server once it has answered the requests that it has read. Its exit code says why it stopped:

| Code | Meaning |
|-|-|
| 0 | It was told to stop, and stopped cleanly. |
| 1 | It failed for a reason that isn't below, such as that its port is in use. |
| 2 | An option is wrong, or `--listen` is missing. |
| 3 | Another server is using the data folder. |
| 4 | The data is damaged. |

## Before you connect a sensor

**Use a new name for each flight and at every power-up,** such as `kite-7.boot-31`. There's no run id, so only the name keeps two runs apart. If a second run's message clashes with the first's, it's refused and the flight is disputed. If none that arrives does, the two runs merge unnoticed.

**Have the sensor keep its own copy of the readings.** One start time that jumps forward is saved if nothing contradicts it yet, and can then make every later packet a conflict. The server doesn't keep those packets, and the flight is disputed for good.

**Have the sensor round its own numbers,** to nine decimal places for times and three for tensions. The server never rounds, so one number with more places gets its whole packet refused. At 1,024 readings a second, a spacing of `0.0009765625` is `invalid spacing`, so send `0.000976563`.

**If the sensor can't listen, have it pace a backlog at 200 packets a second or fewer,** since it never learns which ones were dropped. Over loopback on four cores, 3,600 full packets were all saved at up to 5,000 a second, but with no pause over 90% were lost. A radio link or a slower disk may take less, so try yours and check the count in `STATUS`.

## Keeping the flights safe

Back the data folder up after each day's flying. For a backup or a restore, **first stop the server,** with Ctrl-C or SIGTERM, and wait until it has exited. Run the commands in the folder that holds `data`, and start the server again afterward. They need GNU's `mv`, as on Linux.

To back up:

```bash
(umask 077 && tar -czf backup.part -C data .) && sync &&
  mv --backup=numbered backup.part backup.tar.gz && sync && echo "backed up"
```

Once it says `backed up`, copy `backup.tar.gz` to another machine. Earlier backups are kept as `backup.tar.gz.~1~` and so on. Hold on to some, since a backup also copies any damage that nobody has noticed yet.

To restore, with the backup that you want as `backup.tar.gz`:

```bash
gzip -t backup.tar.gz && rm -rf data.part && mkdir data.part &&
  tar -xzpf backup.tar.gz -C data.part && sync &&
  mv -T --backup=numbered data.part data && sync && echo "restored"
```

That refuses a backup that was cut short or has been damaged since it was made, and leaves `data` alone. Otherwise any folder that was there is kept, as `data.~1~` and so on.

**An unfinished copy of the folder may open without its latest messages,** and the server can't tell. If one of those disputed a flight, that flight can now be `within`. So never use a copy that was interrupted, or made while the server was running. A whole backup also lacks everything that arrived after it, including disputes, so have those messages sent again before you trust a verdict.

**A `down` that persists can mean damage on disk,** which asking again, restarting or sending the packets again won't repair. `STATUS` reads no packets, so it may still say `complete`. Look in the server's log, which is its standard error, for the word `damaged`, as in `store: 9841189586.table is damaged`. That file is in `data/store`. Damage that's found at startup stops the server with exit code 4. In either case, restore a backup from before the damage.

## The protocol

A request is one datagram, holding one line of words that ends with a newline. A datagram that doesn't end with a newline, or has a second one, is `invalid newline`. A request gets one datagram in reply, of at most 1,400 bytes, which begins with `OK` or `ERR` and says which request it answers. Any request can safely be sent again. A datagram that doesn't begin with one of the words below gets no reply.

- A **flight** is named by 1 to 64 letters, digits, `-`, `_` and `.`.
- **Times** are seconds on the sensor's clock, from 0 to 4,000,000,000, with up to nine decimal places.
- **Tensions** are newtons, within ±1,000,000,000, with up to three decimal places.

### From the sensor

| Request | Meaning |
|-|-|
| `DATA flight sequence start spacing tension…` | 1 to 1,000 readings. The first is at `start`, and the rest follow `spacing` apart, which is above 0 and at most a day. |
| `END flight count` | The flight is over, and had `count` packets. It may arrive before some of them. |

Packets are numbered from 0, up to 2³² − 1, and each starts after the last reading of the one before. The reply is `stored` or `duplicate`, and comes once the message is on disk. A sensor that can listen should repeat a message until it gets one. One that can't should send `END` several times.

### From the engineer

A window is `from to`, and includes both. `to` may be `end`, and no window means the whole flight.

| Request | Answer |
|-|-|
| `PEAK flight [window]` | `exact peak=N at=T`, or `unknown lower_bound=N at=T reason=R`, where R is `missing` or `conflict`. A tie goes to the earliest reading. If no reading has arrived in the window, `N at=T` is `none`. |
| `RECORD flight [window]` | The flight's stage, and then a line for each reading (`time tension`) and each gap, in order of time. |
| `GAPS flight [window]` | The same, with only the gaps, which name the packets to send again. |
| `SPELLS flight limit release [window]` | The same as `GAPS`, with a line for each spell among the gaps. |
| `LOAD flight,flight,… limit release [window]` | One verdict on the whole window of one or more flights, in one line. |
| `STATUS flight` | The stage and the counts, as in `incomplete packets=2/3 readings=5`. A disputed flight's also says what disputed it. |

A listing's last line is `done`, or `next T`. For the next page, ask again with T as `from`. If packets arrive between pages, each reading is still listed once, or else its gap is. A late packet can join spells, so list those again from the start.

A **gap** is all the time between the readings on either side of the missing packets, since those could have had any rate. Until `END` arrives, the time after the highest-numbered packet is a gap too, shown as `packets=7..?`. After that, any last packets that are missing are in every window that runs to `end`.

The **stage** is `open` until `END` arrives, and then `incomplete` or `complete`. After one conflict it's `disputed` for good. Nobody can lift that, and each of the flight's peaks is unknown. **A disputed flight's lower bound comes only from the packets that were kept.** Those may be the wrong ones, so the true peak could even be lower, and a refused packet's readings never count, however high they are.

A disputed flight's status ends with `first_conflict=M was=S`, as in `disputed packets=2/2 readings=4 first_conflict=DATA:0 was=complete`. M is the first message that it refused as a conflict, as `DATA:sequence` or `END:count`. S is its stage just before that, and a flight that held nothing was `open`. No later message changes them. Both are `unknown` if the flight was disputed by an earlier version, which didn't keep them. Those versions can't open a data folder once it holds a first conflict.

### Spells and the verdict

`limit` and `release` are tensions, and `release` is at most `limit`. A **spell** is a run of the window's readings, as long as it can be, that are all above `release`, with no gap inside and at least one above `limit`. Equal isn't above. A new packet or a change of rate never ends a spell, nothing is interpolated, and no spell is split between pages.

    spell first=T last=T exact peak=N at=T
    spell first=T last=T unknown lower_bound=N at=T reason=R

Those are the times of its first and last readings, and its highest reading, the earliest of any that tie. R is the first of these that applies, and if none does, the spell is exact:
- `conflict`: the flight is disputed.
- `missing`: a gap lies directly before or after it, even outside the window.
- `window`: the window cuts it short, since the reading directly before or after it is also above `release`.

`LOAD` sees all of its flights at one moment. It judges each in the same window on its own clock, so a spell never runs from one flight into another. It gives the first of these that applies:

| When | Answer |
|-|-|
| Any flight is disputed | `unknown reason=conflict` |
| Any has a spell in the window, and any has a gap there | `exceeded min_spells=K min_seconds=D` |
| Any has a spell there | `exceeded spells=K seconds=D` |
| Any has a gap there | `unknown reason=missing` |
| Any has no reading there | `no_readings` |
| Otherwise | `within` |

K and D are totals over the flights. D is the sum of each spell's `last` minus `first`, so a spell of one reading adds nothing. K counts the spells, but two in the same flight count as one unless a reading at or below `release` has arrived between them, since the missing packets could join them.

A list of more than 1,200 bytes, commas included, is `invalid list`. That's checked after the count of words and before the names. Any other is `invalid flight` if a name is empty, wrong or repeated.

### Errors

| Reason | Meaning |
|-|-|
| `invalid PART` | That part of the request is wrong. This reply names just the request's first word. An invalid message isn't saved, and doesn't dispute its flight. |
| `conflict` | The message can't be true along with the earlier ones. It reuses a number for other readings, is out of order in time, or disagrees with the count. It isn't saved. |
| `no_such_flight` | Nothing has arrived under that name, or under one of a list's names. |
| `busy` | 32 queries are already running. Ask again. With fewer, a short query may still wait behind long ones. The sensor never gets this. |
| `down` | The disk failed, or the server is out of room or stopping. A message may or may not have been saved, so send it again. Even a conflict may have left no trace. If `down` persists, the data may be damaged: see [Keeping the flights safe](#keeping-the-flights-safe). |

## What's proved

Here "true" refers to all the readings that the sensor took, including those in lost packets. **A surge between two readings is never seen.** The rules about true readings suppose a **working sensor**, which uses a name for just one run, numbers its packets from 0, starts each after the last reading of the one before, and gives the right count in `END`.

- **An exact peak is the true one, at its true time.** A peak is exact just when no missing packet could fall within the window and the flight isn't disputed. Otherwise the lower bound is the highest saved reading in the window.
- **`within` is never said if a listed flight had a true reading above the limit in the window.** A verdict is the one that the table above gives, in any order of the names, so a list is `within` exactly if each of its flights is.
- **An exact spell is a whole true spell.** `spells` and `seconds` are the window's true figures, and `min_spells` and `min_seconds` are never above them.
- **A listing has each of its readings, gaps and spells once, in order of time, and nothing else.** That holds across pages, if no message arrives between them.
- **A working sensor never gets `conflict`, and order and repeats make no difference.** A flight is disputed exactly if its messages contradict each other, and otherwise it holds all of them. A message that got `invalid` doesn't count, and one that got `down` may not.
- **A message gets `OK` only after the store has reported it saved.** A dispute is saved with its first conflict, and no change alters or removes either, or a packet or an end. A flight's counts are right, and it's `complete` exactly if it has its end and every packet, and isn't disputed.
- **A valid request is refused if it's cut short anywhere,** and what's saved never makes a request `invalid`.
- **No index, sum or range check in the server's own code can fail,** apart from those on the totals of packets, readings, spells and `seconds`. The protocol's limits keep those in range, but that isn't proved.

### Where the proofs stop
- They take the store's word for what it holds, and for when a save has finished.
- They cover the calls that return, and don't rule out a panic in a library.
- Most suppose that a flight's packets are in order, below its count, and rightly counted. That's proved of a new data folder and of each change, and every earlier version had the same rules, but it isn't checked when a folder is opened.
- They begin with a parsed request, and end with the readings, gaps, spells and counts that go into a reply. Of its words, they cover only the request that it names, a confirmation's `OK`, a peak's `exact`, a verdict's `within` and a stage's `complete`.

## What's only tested

- Requests are parsed and handed to the right code, and replies are worded as above, within 1,400 bytes. That includes a list's names and limit, and when the reply is `busy` or `down`.
- Confirmed messages and disputes survive crashes, power failures, disk faults and shutdowns, and data from earlier versions opens.
- Answers stay right while packets arrive at once, during a `LOAD`, or between a listing's pages.
- The store behaves as the proofs suppose, since random flights get the same answers as plain models give. A query reads only its window's packets and their neighbors.
- The built server handles an hour's flight at 1,000 readings a second, and a list of 1,200 bytes.
- This page's example requests, helpers, backup commands and exit codes work as shown, and `record` copes with replies that are lost, late or repeated. What the log says of damage was only seen by hand.

## How it's built

The code is in src/:
- **main.stet** owns the socket, and **talk.stet** takes one datagram to its reply. **protocol.stet** parses requests, and **replies.stet** words every reply.
- **state.stet** has the saved tables, and decides whether to accept a message.
- **queries.stet** hands each question to **peaks.stet**, **listings.stet** or **verdicts.stet**, which walk a flight's packets.
- Those walks use **packets.stet** to place readings in time, **timeline.stet** to find gaps, **spells.stet** to find spells, and **pages.stet** to fill a page.
- **state_claims.stet**, **gaps.stet**, **charts.stet** and **proofs/** hold terms and lemmas for the claims, and never run.

A module's own tests are beside it, in a .tests file. **src/scenes/** tests the whole server on a simulated network and disk, **src/models/** compares its answers with plain models, and **src/helpers/** has what the tests share. The scripts in **test/** run the built server. To check everything, run `stet prove --thorough` and `stet test --thorough --scripts`.
