# Crew Stroke Synchronizer

A UDP server that aligns the clocks of a crew's oar sensors, and tells the coach how early or late
each rower's catch was against the *lead*, the rower who sets the rhythm. When the clocks are too
uncertain to tell, it says so and blames nobody. It can also name just who was first in and who
was last, or sum up each rower over a piece.

## Running it

    stet build
    tmp/main --listen 127.0.0.1:9000 --drift-ppm 50

`--drift-ppm` is the most that any sensor's clock gains or loses against the server's, in parts per
million, from 0 to 100000. For real sensors, listen on the boat's private network. There's no
sign-in, so don't expose the port to the internet. The server keeps each oar's latest 4,096 catches
and the latest 64 pieces, in memory only, and stops on SIGTERM.

## The coach's query

`report OAR` is about the latest stroke of the lead, who has that oar, and `report OAR N` is about
the one N strokes before it. From bash:

    exec 3<>/dev/udp/127.0.0.1/9000; echo "report 8" >&3; timeout 1 cat <&3

Until oar 8 has reported a catch, the answer is `refused: oar 8 has no stroke 0 back`. After that,
it's one datagram with a line for each other oar that the server has heard from:

    stroke of oar 8, 0 back, 0.412 s ago
    oar 1 early by 42.005 ms, uncertainty 3.100 ms
    oar 2 late by 18.250 ms, uncertainty 2.740 ms
    oar 3 refused: difference 1.200 ms is within uncertainty 3.100 ms
    oar 4 refused: no catch in this stroke

Strokes are counted in the order that they were rowed, which one sound clock's readings settle on any
link. Across a restart or a fault, each goes by the latest that it can have happened, given its
uncertainty, its arrival and its clock's later catches. So a stroke from before a restart can be
counted after one that followed it, but only if it's so poorly timed, and arrived so late, that it
could have been the later one.

A catch's uncertainty is half the round trip of a probe, plus the drift between that probe and the
catch. A line shows the rower's and the lead's added together. The other refusals are:

| Reason | Meaning |
|-|-|
| `no catch in this stroke` | The rower missed it or was half a second or more off, or its frame hasn't arrived |
| `sensor isn't synchronized` | There's no catch, and the oar has answered no probe, or none since a catch was turned away as `unsynchronized` |
| `can't tell which stroke, with uncertainty …` | The catch may be half a second or more from the lead's |
| `several catches in this stroke` | The sensor fired twice, or two sensors have the same oar number |
| `clock moved by more than the drift rate allows` | The sensor's probes from around the time of the stroke or the catch contradict each other, or the catch arrived before it could have happened |

A probe that contradicts earlier ones is a *fault*. It *withdraws* that sensor's recent catches, and
casts doubt on the time from the oldest probe that it drops, usually 16 s earlier, until itself.
Nobody can know which strokes those catches were in. So in every stroke that overlaps that time, the
oar's reason is that its clock moved, unless it has a catch there that stands.

The whole report is refused if the lead's own clock moved like that, or if the lead has another
catch that's certainly less than a second from this one. Two catches that one clock read go by their
readings, allowing for drift, so the round trip makes no difference. Across a restart or a jump, only
their estimated times can show it, and a slow link may hide it.

## Calling who was first in, and who was last

Between strokes there's only time for two names. `call OAR [STROKES_BACK]` picks its stroke as
`report` does, and has the same heading:

    exec 3<>/dev/udp/127.0.0.1/9000; echo "call 8" >&3; timeout 1 cat <&3

    stroke of oar 8, 0 back, 0.412 s ago
    first in: oar 1
    last in: oar 2
    left out: oar 4, oar 7

The lead counts as a rower. Anyone whom the report refuses with `no catch in this stroke` or `sensor
isn't synchronized` is left out, and may really have been first or last. The final line lists them,
lowest first, and isn't there if nobody was. Asking again can give another name once a late frame has
arrived. If the report would be refused whole, the call gets that same one line.

A rower is named only if they beat each of the others by more than the two catches' uncertainties
added together. Otherwise that line reads `first in: refused: REASON` or `last in: refused: REASON`,
and the other line may still have a name.

| Reason | Meaning |
|-|-|
| `no other catch in this stroke` | Only the lead has a catch |
| `too close for the clocks to tell` | It's a tie, or the difference is within the two catches' uncertainty |
| `oar N has several catches in this stroke` | One of them could be at this end, and there's no telling which is real |
| `can't tell which stroke oar N's catch is in` | It may be half a second or more from the lead's. If it isn't, it could be at this end, or nobody else has a catch that's certainly in the stroke |
| `oar N's clock moved by more than the drift rate allows` | Its catch was withdrawn, or a fault may have hidden it. It could have been at any time, so both lines are refused |

## Marking and summing up a piece

Give a piece of rowing a name, mark its start and stop, and ask for a summary with the lead's oar:

    exec 3<>/dev/udp/127.0.0.1/9000
    ask() { echo "$*" >&3; timeout 1 cat <&3; }
    ask start warm-up 30    # piece warm-up started 30.000 s ago
    ask stop warm-up        # piece warm-up stopped, 95.250 s long
    ask summary 8 warm-up

`start PIECE [SECONDS_AGO]` and `stop PIECE [SECONDS_AGO]` mark the moment that the request arrives,
less any whole seconds that you give, up to 86400. A name is 1 to 20 characters from a-z, 0-9 and
`-`. A mark never moves, so if a reply is lost, just ask again. Pieces may overlap, and starting a
65th forgets the one that was created first.

`summary OAR PIECE` also works while the piece is `running`, and uses all that's known when you ask.
Until oar 8 has rowed in the piece, it's just a heading with `strokes 0`. After that, it's one
datagram with a line for each other oar:

    piece warm-up of oar 8, stopped, strokes 24, skipped 0
    oar 1 late by 25.300 ms on average, uncertainty 8.028 ms (0 early, 20 late, 3 close, 1 unmeasured)
    oar 2 refused: average difference 1.200 ms is within uncertainty 8.000 ms (2 early, 3 late, 19 close, 0 unmeasured)
    oar 4 refused: too few strokes measured, last reason: no catch in this stroke (1 early, 0 late, 0 close, 23 unmeasured)

The counts are of what `report` says of each stroke. `close` is a difference within its uncertainty,
and `unmeasured` is any other refusal. A lead's catch whose whole report is refused is `skipped`, and
counts nowhere else. The average includes the close strokes, and needs at least half the strokes to
have been measured. More strokes don't shrink its uncertainty, since a clock can be out the same way
every time.

| Refusal | Meaning |
|-|-|
| `no piece PIECE` | It was never started, or has been forgotten |
| `piece PIECE has already stopped` | Start the next piece under another name |
| `piece PIECE would stop before it starts` | SECONDS_AGO is too large, and the piece is still running |
| `piece PIECE is too old` | The lead's history is full, and no longer reaches back to the piece's start |

## The sensors' protocol

Each frame is one datagram of text, of at most 256 bytes. Numbers are decimal, and never negative.

| The sensor sends | When | The server replies |
|-|-|-|
| `hello OAR` | At startup, and every 2 s that it goes unprobed | `probe TOKEN` |
| `echo OAR BOOT TIME TOKEN` | At once for each probe, with its clock's time on receiving it | Nothing, but it then sends a `probe TOKEN` every second |
| `catch OAR BOOT TIME` | At each catch, and again until it's acknowledged or too old to matter | `ack BOOT TIME`, `retry BOOT TIME unsynchronized` or `retry BOOT TIME future` |

- `OAR` is from 1 to 16.
- `TIME` is the sensor's own steady clock in microseconds, up to 2^53.
- `BOOT` is below 2^63, and **has to change whenever the sensor restarts**. A random number will do.

## Limits

These can get a rower blamed wrongly:
- **A jump that no probe has shown.** A verdict is given at once, so it can be wrong until the next
  probe. It stays wrong if the jump is too small to show, if the sensor restarts first, or if 16 more
  probes are answered before one shows it.
- **A clock that's set back by more than a minute.** A catch from before the jump that arrives over a
  minute after the fault can be paired with a current stroke.
- **A coarse clock.** Its tick isn't part of the uncertainty, so ticks of 10 ms on a quick link can
  make a rower who was in time seem early or late.
- **Over 60 strokes a minute.** If the lead's neighboring catches haven't arrived, nothing shows that
  the stroke is crowded, and a rower who's far off can be paired with the wrong one. The same goes
  for two catches on either side of a restart or a fault, on a slow link.
- **A sensor that fires twice.** The second firing passes for the catch if the real one is lost. A
  rower's also does if the real one may be half a second off, which is likelier on a slow link.
- **A stranger on the network** can act as any sensor, or push out every piece by starting 64 more.

These can give the coach another stroke than was meant:
- **A lead's catch that's missing isn't counted,** even if it was just turned away as
  `unsynchronized`. `0 back` is then the stroke before, and only the heading's age shows it.
- **The lead's restart** can leave the order in doubt, as described under the coach's query. And a
  catch that the lead's jump mistimed is counted where it seemed to be, not where it was rowed.

These only cost an answer:
- **A withdrawn catch still counts in the stroke where it seemed to be.** After a large jump, that may
  be an old and good one, which is then refused for `several catches`, or for `two catches less than
  a second apart` if the clock is the lead's.
- **A catch is never retimed,** so it keeps a slow probe's uncertainty even if a quick one follows.
  Its estimated time also gives its heading's age, and decides which pieces it's in.
- **A rower who's half a second or more off isn't measured,** so a call lists them as left out, and
  not as first or last in.

## What's proved, and what's tested

**Proved, if the clocks and the crew behave.** These assume that each clock keeps within the drift
rate, that sensors follow the protocol, and that the lead rows at most 60 strokes a minute. Times
are taken to be exact in whole microseconds.
- A catch's true time is within its stated uncertainty, however lopsided the probe's round trip was.
- In the text that the coach is sent, a rower who's called early or late really was, by the amount
  shown, give or take the uncertainty shown, and in the stroke that was asked about. This holds for
  any true times that fit the two catches' readings and the probes that timed them.
- In a summary's text, a rower who's called early or late really was on average over the measured
  strokes, by the amount shown, give or take the uncertainty shown. This too holds for any true
  times that fit the readings and the probes.
- In a call's text, a rower who's named really was first, or last, among the rowers who weren't left
  out, again for any true times that fit. If another rower has no catch that's certainly in the
  stroke, the named rower beat each one that may be.
- No stroke is reported, called or summed up if the lead has another catch from the same boot that
  was certainly less than a second away by their readings, however slow the probes were.
- Reports and calls count the lead's strokes in one boot in the order of their readings, each once.
- A sound clock's probes are never found to contradict each other.

**Proved, whatever arrives.** These go by each catch's *estimated* time, which is wrong if its clock
has jumped.
- A probe's time is read before it's sent, and an echo's after it has arrived. An echo counts only
  for an open probe with its token. Each probe, echo and catch changes only its own oar.
- A catch is timed by the least uncertain of the kept probes from its own boot, and is stored once.
  If there's no such probe, a new catch is turned away.
- A new catch leaves the earlier ones as they were, apart from the oldest in a full history. An echo
  loses and retimes none.
- When a boot's probes contradict each other, its earlier probes are dropped and just its recent
  catches are withdrawn. A catch is recent if a kept probe timed it, or if its arrival or its
  estimated time is since the oldest kept probe was sent. A withdrawn catch never comes back while
  it's in the history, and never gets a verdict.
- In a stroke that overlaps the time on which a fault cast doubt, an oar with no catch there that
  stands is refused because its clock moved, and neither line of the call has a name. That doubt is
  never forgotten.
- After a contradiction, a catch is withdrawn as it arrives if the clock could already have shown
  its reading, within the limits in NOTES.md. So is any of the last 4,096 that were turned away as
  being in the future.
- A report is refused only if there's no such stroke, or the lead's catch is withdrawn or certainly
  within a second of another. Otherwise every other oar has a line.
- If just one of a rower's catches is clearly from the lead's stroke, and it hasn't been withdrawn,
  the rower gets a verdict exactly when the difference is greater than the combined uncertainty.
  Every other case is refused, for the reason that fits the estimated times.
- A call has the report's heading and is about the same catch of the lead's, or else is the report's
  one line of refusal. Asking for one changes no oar, piece or sensor's address.
- A call's text lists as left out just the oars that the report refuses for having no catch or not
  being synchronized. If it names anyone, every other oar was either compared or is listed.
- A call names a rower exactly when all of these hold:
  - They're the lead, or the report gives their difference from the lead.
  - Somebody besides the lead certainly has a catch in the stroke, and no fault may have hidden one.
  - They beat each other rower's catches in the stroke by more than the two uncertainties, and none
    of those is withdrawn. If a rower has none that's certainly in it, any that may be count instead.
- A summary's strokes are the lead's catches in the piece that have a report, and the piece's other
  catches are skipped. If there are any strokes, every other oar has a line. Its counts, average,
  uncertainty and last reason follow from what those reports say, by the rules in NOTES.md, and it's
  early or late exactly when enough strokes were measured and the average exceeds its uncertainty.
- A kept piece is too old exactly when the lead's history is full and begins after the piece does.
- A mark is the time that's read after its request arrives, less the seconds given. No request moves
  a kept piece's start or stop, and a refused one changes nothing. A piece is forgotten only when a
  65th is started, and it's the one that was created first.
- A good echo sets the address that's kept for its sensor, and no other frame does.
- Each oar's history and the pieces are bounded, and the server never panics.

**Only tested:**
- Reading frames, so the proofs start from what the parser returns. Also the loop that receives
  them, that every hello, echo, catch, start and stop is acted on, and that tokens don't repeat.
- The wording of probes, receipts, headings, the replies to `start` and `stop` and the reasons for
  refusals, the figures in all of those, and the order of the oars in a reply.
- The order of the lead's strokes across a restart or a fault.
- Which reason a call gives when it names nobody.
- When probes are sent and when they stop, and that they go to the address that's kept.
- The options, that the drift rate in use is the coach's, and the exit codes.
- That once a probe has shown a clock's jump, no recent catch that it mistimed stands, and no call
  names the wrong rower because of one, within the limits above.
- Whole outings, checked against the true times, with lost, repeated and reordered frames and
  restarts. The built server is also run with 16 oars and full histories, where a summary takes
  about 10 ms and a call about 1 ms.
