# Crew Stroke Synchronizer

A rowing coach wants every blade to enter the water together. This UDP server listens to a sensor on
each oar, works out how the sensors' clocks differ, and tells the coach how early or late each rower
was. When the clocks are too uncertain to tell, it says so and blames nobody. It can also name just
who was first in and who was last, or sum up each rower over a piece of rowing.

- A *catch* is the moment when a blade enters the water. Each sensor times it by its own clock.
- The *lead* is the rower who sets the rhythm. The others are measured against the lead's catch.
- A *probe* is a message in which the server asks a sensor for the time, and an *echo* is the answer.
  A sensor that has answered one is *synchronized*. The quicker that round trip, the better the
  server knows the sensor's clock.
- A *boot* is one run of a sensor, from being switched on until it restarts. Its clock starts afresh
  each time, so each boot has its own number, and has to be synchronized again.

## Trying it

Run these commands in bash 5 or later, from the project's folder. First, start the server:

    stet build
    tmp/main --listen 127.0.0.1:9000 --drift-ppm 50 &
    sleep 1

Next, define `sensor`, which plays a sensor that answers one probe and reports one catch, and `ask`,
which plays the coach. Times are in microseconds.

    now() { echo "${EPOCHREALTIME/[.,]/}"; }
    receive() { dd bs=4096 count=1 2>/dev/null; }
    sensor() (
      exec 3<>/dev/udp/127.0.0.1/9000
      echo "hello $1" >&3
      probe=$(receive <&3)
      echo "echo $1 1 $(now) ${probe#probe }" >&3
      echo "catch $1 1 $2" >&3
    )
    ask() ( exec 3<>/dev/udp/127.0.0.1/9000; echo "$*" >&3; receive <&3 )

Now say that oar 8 caught a second ago and oar 1 followed 50 ms later, and ask for a report with
oar 8 as the lead:

    stroke=$(($(now) - 1000000))
    sensor 8 $stroke
    sensor 1 $((stroke + 50000))
    ask report 8

The server calls oar 1 late. Your figures will differ a little, since they depend on how long the
probes took.

    stroke of oar 8, 0 back, 1.008 s ago
    oar 1 late by 50.042 ms, uncertainty 2.310 ms

The examples below carry on in the same shell. When you've finished, `kill $!` stops the server.

## Running it in a boat

`--drift-ppm` is the *drift rate*: the most that any sensor's clock gains or loses against the
server's, in parts per million, from 0 to 100000. For real sensors, listen on the boat's private
network. There's no sign-in, so don't expose the port to the internet. The server keeps each oar's
latest 4,096 catches and the latest 64 pieces, in memory only, and stops on SIGTERM.

## Reporting on a stroke

`report OAR` is about the latest stroke of the lead, who has that oar, and `report OAR N` is about
the one N strokes before it. Until oar 8 has reported a catch, the answer to `report 8` is `refused:
oar 8 has no stroke 0 back`. After that, it's one datagram with a line for each other oar that the
server has heard from.

A catch's uncertainty is half the round trip of a probe, plus the drift between that probe and the
catch. A line shows the rower's and the lead's added together. A rower is called early or late only
by more than that, and otherwise gets a line such as `oar 3 refused: difference 1.200 ms is within
uncertainty 3.100 ms`. The other refusals are:

| Reason | Meaning |
|-|-|
| `no catch in this stroke` | The rower missed it or was half a second or more off, or the catch hasn't reached the server |
| `sensor isn't synchronized` | There's no catch, and the oar has answered no probe, or none since a catch was turned away as `unsynchronized` |
| `can't tell which stroke, with uncertainty …` | The catch may be half a second or more from the lead's |
| `several catches in this stroke` | The sensor fired twice, or two sensors have the same oar number |
| `clock moved by more than the drift rate allows` | The sensor's probes from around the time of the stroke or the catch contradict each other, or the catch arrived before it could have happened |

The whole report is refused if the lead's own clock moved like that, or if the lead has another
catch that's certainly less than a second from this one.

## Calling who was first in, and who was last

Between strokes there's only time for two names. `call OAR [STROKES_BACK]` picks its stroke as
`report` does, and has the same heading. To carry on the example, add a rower who was 40 ms early,
and one who has missed this stroke:

    sensor 2 $((stroke - 40000))
    sensor 4 $((stroke - 2000000))
    ask call 8

The server answers:

    stroke of oar 8, 0 back, 1.019 s ago
    first in: oar 2
    last in: oar 1
    left out: oar 4

The lead counts as a rower. Anyone whom the report refuses with `no catch in this stroke` or `sensor
isn't synchronized` is left out, and may really have been first or last. The final line lists them,
lowest first, and isn't there if nobody was. Asking again can give another name once a late catch has
arrived. If the report would be refused whole, the call gets that same one line.

A rower is named only if they beat each of the others by more than the two catches' uncertainties
added together. Otherwise that line reads `first in: refused: REASON` or `last in: refused: REASON`,
and the other line may still have a name.

| Reason | Meaning |
|-|-|
| `no other catch in this stroke` | Only the lead has a catch |
| `too close for the clocks to tell` | It's a tie, or the difference is within the two catches' uncertainty |
| `oar N has several catches in this stroke` | One of them could be at this end, and there's no telling which is real |
| `can't tell which stroke oar N's catch is in` | It may be half a second or more from the lead's. If it isn't, it could be at this end, or nobody else has a catch that's certainly in the stroke |
| `oar N's clock moved by more than the drift rate allows` | Its catch was withdrawn, or a fault may have hidden it (see [Fine points](#fine-points)). It could have been at any time, so both lines are refused |

## Marking and summing up a piece

A *piece* is a stretch of rowing. Give it a name, mark its start and stop, and ask for a summary with
the lead's oar. This one starts an hour ago, so that it holds the example's stroke:

    ask start warm-up 3600
    ask stop warm-up
    ask summary 8 warm-up

The server answers:

    piece warm-up started 3600.000 s ago
    piece warm-up stopped, 3600.002 s long
    piece warm-up of oar 8, stopped, strokes 1, skipped 0
    oar 1 late by 50.042 ms on average, uncertainty 2.310 ms (0 early, 1 late, 0 close, 0 unmeasured)
    oar 2 early by 39.951 ms on average, uncertainty 2.284 ms (1 early, 0 late, 0 close, 0 unmeasured)
    oar 4 refused: too few strokes measured, last reason: no catch in this stroke (0 early, 0 late, 0 close, 1 unmeasured)

`start PIECE [SECONDS_AGO]` and `stop PIECE [SECONDS_AGO]` mark the moment that the request arrives,
less any whole seconds that you give, up to 86400. A name is 1 to 20 characters from a-z, 0-9 and
`-`. A mark never moves, so if a reply is lost, just ask again. Pieces may overlap, and starting a
65th forgets the one that was created first.

`summary OAR PIECE` also works while the piece is `running`, and uses all that's known when you ask.
Until oar 8 has rowed in the piece, it's just a heading with `strokes 0`. After that, it's one
datagram with a line for each other oar. An average that's too small to be sure of is refused, as in
`average difference 1.200 ms is within uncertainty 8.000 ms`.

The counts are of what `report` says of each stroke. `close` is a difference within its uncertainty,
and `unmeasured` is any other refusal. A lead's catch whose whole report is refused is `skipped`, and
counts nowhere else. The average includes the close strokes, and needs at least half the strokes to
have been measured. More strokes don't shrink its uncertainty, since a clock can be out the same way
every time.

| Refusal | Meaning |
|-|-|
| `no piece PIECE` | It was never started, or has been forgotten |
| `piece PIECE has already stopped` | Start the next piece under another name |
| `piece PIECE would stop before it starts` | SECONDS_AGO is too large, and the piece is still running |
| `piece PIECE is too old` | The lead's history is full, and no longer reaches back to the piece's start |

## The sensors' protocol

Each message, or *frame*, is one datagram of text, of at most 256 bytes. Numbers are decimal, and
never negative.

| The sensor sends | When | The server replies |
|-|-|-|
| `hello OAR` | At startup, and every 2 s that it goes unprobed | `probe TOKEN` |
| `echo OAR BOOT TIME TOKEN` | At once for each probe, with its clock's time on receiving it | Nothing, but it then sends a `probe TOKEN` every second |
| `catch OAR BOOT TIME` | At each catch, and again until it's acknowledged or too old to matter | `ack BOOT TIME`, `retry BOOT TIME unsynchronized` or `retry BOOT TIME future` |

- `OAR` is from 1 to 16.
- `TIME` is the sensor's own steady clock in microseconds, up to 2^53.
- `BOOT` is below 2^63, and **has to change whenever the sensor restarts**. A random number will do.

## Fine points

A catch belongs to the stroke whose lead catch is certainly less than half a second from it, even at
a slow rate, since the server takes it that nobody rows above 60 strokes a minute.

An echo that contradicts earlier ones is a *fault*, and shows that the sensor's clock jumped or
drifted too fast. The server drops that boot's earlier probes and *withdraws* its recent catches,
which then get no verdict. Any other catch *stands*. Nobody can know which strokes the withdrawn
catches were in, so the fault also casts doubt on the time from the oldest probe that it drops,
usually 16 s earlier, until itself. In every stroke that overlaps that time, the oar's reason is that
its clock moved, unless it has a catch there that stands.

Two of the lead's catches are *crowded* if they're certainly less than a second apart. Two that one
clock read go by their readings, allowing for drift, so the round trip makes no difference. Across a
restart or a jump, only their estimated times can show it, and a slow link may hide it.

Strokes are counted in the order that they were rowed, which one sound clock's readings settle on any
link. Across a restart or a fault, each goes by the latest that it can have happened, given its
uncertainty, its arrival and its clock's later catches. So a stroke from before a restart can be
counted after one that followed it, but only if it's so poorly timed, and arrived so late, that it
could have been the later one.

NOTES.md has the remaining rules.

## Limits

These can get a rower blamed wrongly:
- **A jump that no probe has shown.** A verdict is given at once, so it can be wrong until the next
  probe. It stays wrong if the jump is too small to show, if the sensor restarts first, or if 16 more
  probes are answered before one shows it.
- **A clock that's set back by more than a minute.** A catch from before the jump that arrives over a
  minute after the fault can be paired with a current stroke.
- **A coarse clock.** Its tick isn't part of the uncertainty, so ticks of 10 ms on a quick link can
  make a rower who was in time seem early or late.
- **Over 60 strokes a minute.** If the lead's neighboring catches haven't arrived, nothing shows that
  the stroke is crowded, and a rower who's far off can be paired with the wrong one. The same goes
  for two catches on either side of a restart or a fault, on a slow link.
- **A sensor that fires twice.** The second firing passes for the catch if the real one is lost. A
  rower's also does if the real one may be half a second off, which is likelier on a slow link.
- **A stranger on the network** can act as any sensor, or push out every piece by starting 64 more.

These can give the coach another stroke than was meant:
- **A lead's catch that's missing isn't counted,** even if it was just turned away as
  `unsynchronized`. `0 back` is then the stroke before, and only the heading's age shows it.
- **The lead's restart** can leave the order in doubt, as described under Fine points. And a
  catch that the lead's jump mistimed is counted where it seemed to be, not where it was rowed.

These only cost an answer:
- **A withdrawn catch still counts in the stroke where it seemed to be.** After a large jump, that may
  be an old and good one, which is then refused for `several catches`, or for `two catches less than
  a second apart` if the clock is the lead's.
- **A catch is never retimed,** so it keeps a slow probe's uncertainty even if a quick one follows.
  Its estimated time also gives its heading's age, and decides which pieces it's in.
- **A rower who's half a second or more off isn't measured,** so a call lists them as left out, and
  not as first or last in.

## What's proved, and what's tested

`stet prove --thorough` checks the proofs, and `stet test --thorough --scripts` runs the tests.

**These are proved, if the clocks and the crew behave.** That means that each clock keeps within the
drift rate and is exact to a microsecond, the sensors follow the protocol, and the lead rows at most
60 strokes a minute.
- If a report calls a rower early or late in a stroke, they really were, by the amount shown, give or
  take the uncertainty shown. The same goes for a summary's average over the measured strokes.
- A rower whom a call names really was first or last in, among those who weren't left out. If
  another rower has no catch that's certainly in the stroke, the named one beat each that may be.
- A sound clock is never accused of jumping because of its probes.
- However slow the link, the lead's catches that the server takes to be from one clock are counted in
  order, and nobody is measured against one that was certainly under a second from another of them.

**These are proved, whatever arrives.** They go by the server's estimates of the catches' times,
which are wrong if a clock has jumped.
- Each catch counts once, and is timed once, by the best probe that's kept from its own boot. With no
  such probe, it's turned away. Only a full history loses a catch, and then it's the oldest.
- You get a verdict, or a name, whenever the catches are clearly from one stroke and the clocks can
  tell them apart, unless a refusal that's listed above applies. A report has a line for every other
  oar, and picks the reason that fits.
- Once a probe shows a fault, that boot's recent catches get no verdict. In a stroke on which the
  fault cast doubt, that oar is refused and a call names nobody, unless it has a catch there that
  stands.
- A call is about the same stroke as the report, lists everyone whom it left out, and changes nothing.
- A summary agrees with the reports on its strokes, and is too old only as described above.
- A piece's marks are where you asked for them, and never move. Only a 65th piece pushes one out.
- One oar's frames never change another's record. No frame changes the address that's kept for a
  sensor, except an echo that answers one of its probes.
- The server never panics, and its histories and pieces can't grow without limit.

**These are only tested:**
- Where the doubt that a fault casts begins. The proofs take that starting point as given.
- That one boot with a sound clock counts as one clock, which the lead's order and the refusal of
  crowded catches both rely on.
- The order of the lead's strokes across a restart or a fault.
- That once a probe has shown a clock's jump, no recent catch that it mistimed stands, and no call
  names the wrong rower because of one, within the limits above.
- Which reason a call gives when it names nobody.
- Reading frames, so the proofs start from what the parser returns. Also the loop that receives
  them, that every hello, echo, catch, start and stop is acted on, and that tokens don't repeat.
- The wording of probes, receipts, headings, the replies to `start` and `stop` and the reasons for
  refusals, the figures in all of those, and the order of the oars in a reply.
- When probes are sent and when they stop, and that they go to the address that's kept.
- The options, that the drift rate in use is the coach's, and the exit codes.

The tests also check whole outings against the true times, with lost, repeated and reordered frames
and restarts. They run the built server with 16 oars and full histories, where a summary takes about
10 ms and a call about 1 ms.

## Finding your way around src/

| Module | Its job |
|-|-|
| main, server | Read the options, own the socket and send the probes |
| protocol | Parses each frame, and words each reply |
| report, call, summary | Each works out the answer to one of the coach's questions, in `make` |
| stroke, tally | Decide a rower's verdict in one stroke, and average the verdicts |
| crew, oar, piece | Record the probes, echoes, catches and marks |
| history | Orders and searches an oar's catches |
| clock | Turns a sensor's reading into a time on the server's clock |

A module's tests are beside it, and most lemmas are in src/proofs/. The tests in crew.tests,
crowding.tests, faults.tests and order.tests row whole crews, in the simulated boat of boat.tests.
