# Reviews

## 2027-01-06, of c2442ca

Three bugs, all seen in the built server over UDP. Each needs a sensor's clock to jump, and each
remains after a probe has shown the jump. I found none with sound clocks.

Also tried, with no bug found:
- Reports and calls against true times, and summaries' counts against the reports, for 16 oars with
  ties and lost, repeated and shuffled catches. The drift rates ran from 0 to 100000 ppm, with full
  histories up to 50 ppm, where a summary took about 10 ms and a call under 2 ms.
- Empty, oversized, non-UTF-8 and oddly spaced frames, the limits of numbers, and odd piece names.
- Eight coaches marking one piece at once, a 65th piece, a sensor's restart, and a server's restart
  followed by an echo from before it.

Below, oar 8 leads, round trips take about 4 ms unless it says otherwise, and no boot changes.

### Bug 1: a catch is compared with a stroke 20 s earlier, and its rower is blamed

**Input,** at 50 ppm:
1. Oar 1 says hello at 0 s, and answers each second's probe with a round trip of 6 ms, except for
   2 ms at 4 s.
2. The lead catches every 2 s from 0.2 s, and oar 2 is 30 ms behind. Oar 1 is exactly with the lead,
   but its catch at 0.2 s is lost.
3. Oar 1 echoes the probe at 20 s, and the network holds that echo for 0.3 s. Just after sending it,
   its clock is set back 20 s.
4. Oar 1 catches at 20.29 s, 90 ms late. That frame arrives, and then the echo does.
5. It answers the next three probes, which show the jump. Ask about the stroke at 0.2 s.

**Right answer:** oar 1 is refused in that stroke. It wasn't late, and the catch is from another
stroke (SPEC.md, and rules 1 and 3 in NOTES.md). The catch was under a second old when the fault was
found, and NOTES.md says that a fault withdraws the recent ones.

**The program:** `report 8 10` says `oar 1 late by 89.896 ms, uncertainty 3.842 ms`, `call 8 10` says
`last in: oar 1`, and a summary counts `1 late`. The server knows of the jump, since `report 8 1` says
that oar 1's clock moved. If the echo arrives before the catch, the stroke is rightly refused.

### Bug 2: after a large jump, a call names the wrong rower

**Input,** at 0 ppm: oars 8, 1 and 2 each answer a probe at 0 s. At 0.5 s, oar 1's clock is set back
0.7 s. The lead catches at 1 s, oar 2 is at +30 ms and oar 1 at +90 ms, and all three are acknowledged.
At 2 s, oar 1 answers a probe, which shows the jump. Ask `call 8` and `report 8`.

**Right answer:** both lines of the call are refused because oar 1's clock moved, as they are when the
jump is 0.1 s. Oar 1 was really last. NOTES.md says that both lines are refused if a rower's only catch
was withdrawn, "since it could have been at any time", and rule 1 forbids blame for clock error.

**The program:** `first in: oar 8` and `last in: oar 2`, with no warning. The report and the summary
give oar 1 `no catch in this stroke`, though none of README.md's meanings for that is true. It's the
same for a jump of 2 s back, and for 0.7 s forward, where the catch gets `retry … future` and is sent
again.

### Bug 3: a withdrawn catch takes away an older stroke's good verdict

**Input,** at 0 ppm: oars 8 and 1 answer a probe each second. The lead catches at 1, 3, … 21 s, and
oar 1 is always 50 ms behind. At 20.5 s, the report on the first stroke says `oar 1 late by 49.941 ms`.
Then oar 1's clock is set back 19.9 s. Its last catch arrives, and it answers a probe. Ask
`report 8 10` about that first stroke again.

**Right answer:** the same verdict. That stroke is older than all the kept probes, and NOTES.md says
that after a fault "older catches stand". The sensor fired once in it.

**The program:** `oar 1 refused: several catches in this stroke`, and the call names nobody. If it's
the lead's clock that jumps, the whole stroke is lost, as `refused: oar 8 has two catches less than a
second apart`, though they were all 2 s apart. Nobody is blamed, but the reasons are false.

### Known gaps, for the owner to decide

README.md or NOTES.md allows each of these. I tried them, and each could hurt a user.

- **A call leaves out the rower who's furthest off.** With oar 1 at +600 ms and oar 2 at +30 ms, it
  says `last in: oar 2`.
- **A call doesn't say that anyone is missing.** With oar 1 at +90 ms and just restarted, it says
  `last in: oar 2`, and then `last in: oar 1` once that catch counts.
- **A jump that no probe shows blames the rower.** Oar 1 was in time, but its clock went back 100 ms.
  It's `first in` at once, and stays `early by 100.060 ms` if it restarts before the next probe.
- **So can a clock that's set back more than a minute.** After 70 s back, a catch from before the jump
  that arrived 70 s late was paired with the current stroke, as `late by 99.965 ms`.
- **A clock's tick isn't part of the uncertainty.** With ticks of 10 ms and round trips of 1.5 ms, a
  rower who was in time was `late by 9.234 ms, uncertainty 1.551 ms` until the next probe found a
  fault. One try with ticks of 1 ms did no harm.
- **Above 60 strokes a minute, early can read as late.** At 75, a rower who was 350 ms early for a lost
  catch of the lead's was `late by 449.783 ms` in the stroke before.
- **A stranger can act as a sensor.** A hello, an echo and one catch for oar 8 from another address
  got the lead's stroke refused. Anyone can also push out every piece by starting 64 more.

## 2027-01-06, of 4a4d330

The review above used quick links, so this one tried slow and stalled ones. It found two more bugs,
both seen in the built server over UDP, with sound clocks and sensors that follow the protocol.

Also tried, with no bug found:
- Eight outings of 8 oars and 60 strokes, with each oar as lead in turn, and every verdict and name
  checked against the true times. Clocks drifted at nearly the limit, from 0 to 100000 ppm. Frames of
  every kind were lost, repeated or held up to 6 s, and sensors restarted, some at new ports.
- Two sensors with one oar number, a sensor that restarts under another number, a server that's
  paused for 14 s, and clocks that steadily drift 5 to 400 times faster than the coach allowed.
- 1.2 million frames with round trips under 0.1 ms, where memory settled at 9 MB. Also odd options.

Below, oar 8 leads, the drift rate is 50 ppm, and frames take 2 ms each way unless it says otherwise.

### Bug 4: on a slow link, the lead's crowded catches aren't refused, and a rower is blamed

**Input:** the lead's frames take 105 ms each way. It catches eight times, 0.8 s apart, and oar 1 is
430 ms early each time. Every frame arrives. Ask `report 8 3`, `call 8 3` and for a summary.

**Right answer:** `refused: oar 8 has two catches less than a second apart`, and `strokes 0, skipped 8`,
as on a quick link. README.md promises that when another catch is "certainly less than a second" away.
These certainly are: one boot's clock read them 0.8 s apart, and it can drift only 0.04 ms in that
time, whatever the round trip. NOTES.md allows a wrong pairing above 60 strokes a minute only if the
lead's neighboring catches haven't arrived.

**The program:** `oar 1 late by 369.945 ms, uncertainty 107.622 ms`, from its catch in the next
stroke, and `last in: oar 1`. The summary has `strokes 8, skipped 0` and `0 early, 7 late`. So a worse
link turns a refusal into blame.

It also happens at an ordinary rate, if the lead's sensor fires twice. Frames take 410 ms to reach the
lead, and 2 ms back. It catches at 3 s and fires again at 3.6 s, and oar 1 is 150 ms late. `report 8`
says `oar 1 early by 246.069 ms, uncertainty 208.511 ms`, `call 8` says `first in: oar 1`, and the
summary has `strokes 2, skipped 0` and calls oar 1 early on average.

### Bug 5: after the lead's link stalls, its strokes are counted out of order

**Input:** the lead says hello at 0 s. All that it sends after that, from its first echo on, is held
until 5.1 s and then arrives in order. It catches at 1, 3, 5 and 7 s. In the stroke at 7 s, oar 1 is at
-40 ms and oar 2 at +50 ms. At 7.2 s, ask `call 8`.

**Right answer:** `0 back, 0.200 s ago`, `first in: oar 1` and `last in: oar 2`. README.md says that
it's about the lead's latest stroke. That catch has arrived, is well timed, and has its boot's highest
reading, and the other three had arrived before it happened. Rule 2 says that the coach is told.

**The program:** `0 back, -0.346 s ago`, and both lines are refused with `can't tell which stroke oar
1's catch is in`. That's the stroke at 5 s, and the latest is under `call 8 1`. `report` does the same,
and the two stay swapped after more probes and another stroke.

With a restart, the coach gets the wrong names instead. The lead catches at 2, 4, 6 and 8 s, and
restarts at 6.5 s. Its probe of 3 s is held until 9 s, and all else that's sent to it from 3 s to
10.5 s is lost. Oars 1 and 2 are at -40 and +50 ms, but change places in the last stroke. At 12 s, that
catch has been acknowledged, yet `call 8` says `0 back, 6.001 s ago`, `first in: oar 1` and `last in:
oar 2`. It should be about the stroke at 8 s, and name nobody or the reverse.

### More known gaps, for the owner to decide

README.md or NOTES.md allows each of these. I tried them, and each could hurt a user.

- **While the lead's catch is missing, a call gives the names from the stroke before.** That's so even
  when the server has just turned that catch away as `unsynchronized`. A rower who had just been first
  was `last in`, and the only sign was `2.400 s ago` in the heading.
- **A lead's second firing passes for the catch, if the real one is lost.** With one 0.3 s after it, a
  rower who was in time was `early by 299.950 ms` and `first in`.
- **So can a rower's, if the real one is near half a second off.** With round trips of 120 ms, a rower
  at -450 ms whose sensor fired again at +100 ms was `late by 100.100 ms` and `last in`. On a quick
  link, that's refused as `several catches`.
- **A better probe never retimes a catch.** A rower who was 100 ms late just after a first probe of
  300 ms stays `within uncertainty 153.711 ms`, though a probe of 4 ms came 0.3 s after the catch.
