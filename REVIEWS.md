# Reviews

## 2027-01-06, of c2442ca

Three bugs, all seen in the built server over UDP. Each needs a sensor's clock to jump, and each
remains after a probe has shown the jump. I found none with sound clocks.

Also tried, with no bug found:
- Reports and calls against true times, and summaries' counts against the reports, for 16 oars with
  ties and lost, repeated and shuffled catches. The drift rates ran from 0 to 100000 ppm, with full
  histories up to 50 ppm, where a summary took about 10 ms and a call under 2 ms.
- Empty, oversized, non-UTF-8 and oddly spaced frames, the limits of numbers, and odd piece names.
- Eight coaches marking one piece at once, a 65th piece, a sensor's restart, and a server's restart
  followed by an echo from before it.

Below, oar 8 leads, round trips take about 4 ms unless it says otherwise, and no boot changes.

### Bug 1: a catch is compared with a stroke 20 s earlier, and its rower is blamed

**Input,** at 50 ppm:
1. Oar 1 says hello at 0 s, and answers each second's probe with a round trip of 6 ms, except for
   2 ms at 4 s.
2. The lead catches every 2 s from 0.2 s, and oar 2 is 30 ms behind. Oar 1 is exactly with the lead,
   but its catch at 0.2 s is lost.
3. Oar 1 echoes the probe at 20 s, and the network holds that echo for 0.3 s. Just after sending it,
   its clock is set back 20 s.
4. Oar 1 catches at 20.29 s, 90 ms late. That frame arrives, and then the echo does.
5. It answers the next three probes, which show the jump. Ask about the stroke at 0.2 s.

**Right answer:** oar 1 is refused in that stroke. It wasn't late, and the catch is from another
stroke (SPEC.md, and rules 1 and 3 in NOTES.md). The catch was under a second old when the fault was
found, and NOTES.md says that a fault withdraws the recent ones.

**The program:** `report 8 10` says `oar 1 late by 89.896 ms, uncertainty 3.842 ms`, `call 8 10` says
`last in: oar 1`, and a summary counts `1 late`. The server knows of the jump, since `report 8 1` says
that oar 1's clock moved. If the echo arrives before the catch, the stroke is rightly refused.

### Bug 2: after a large jump, a call names the wrong rower

**Input,** at 0 ppm: oars 8, 1 and 2 each answer a probe at 0 s. At 0.5 s, oar 1's clock is set back
0.7 s. The lead catches at 1 s, oar 2 is at +30 ms and oar 1 at +90 ms, and all three are acknowledged.
At 2 s, oar 1 answers a probe, which shows the jump. Ask `call 8` and `report 8`.

**Right answer:** both lines of the call are refused because oar 1's clock moved, as they are when the
jump is 0.1 s. Oar 1 was really last. NOTES.md says that both lines are refused if a rower's only catch
was withdrawn, "since it could have been at any time", and rule 1 forbids blame for clock error.

**The program:** `first in: oar 8` and `last in: oar 2`, with no warning. The report and the summary
give oar 1 `no catch in this stroke`, though none of README.md's meanings for that is true. It's the
same for a jump of 2 s back, and for 0.7 s forward, where the catch gets `retry … future` and is sent
again.

### Bug 3: a withdrawn catch takes away an older stroke's good verdict

**Input,** at 0 ppm: oars 8 and 1 answer a probe each second. The lead catches at 1, 3, … 21 s, and
oar 1 is always 50 ms behind. At 20.5 s, the report on the first stroke says `oar 1 late by 49.941 ms`.
Then oar 1's clock is set back 19.9 s. Its last catch arrives, and it answers a probe. Ask
`report 8 10` about that first stroke again.

**Right answer:** the same verdict. That stroke is older than all the kept probes, and NOTES.md says
that after a fault "older catches stand". The sensor fired once in it.

**The program:** `oar 1 refused: several catches in this stroke`, and the call names nobody. If it's
the lead's clock that jumps, the whole stroke is lost, as `refused: oar 8 has two catches less than a
second apart`, though they were all 2 s apart. Nobody is blamed, but the reasons are false.

### Known gaps, for the owner to decide

README.md or NOTES.md allows each of these. I tried them, and each could hurt a user.

- **A call leaves out the rower who's furthest off.** With oar 1 at +600 ms and oar 2 at +30 ms, it
  says `last in: oar 2`.
- **A call doesn't say that anyone is missing.** With oar 1 at +90 ms and just restarted, it says
  `last in: oar 2`, and then `last in: oar 1` once that catch counts.
- **A jump that no probe shows blames the rower.** Oar 1 was in time, but its clock went back 100 ms.
  It's `first in` at once, and stays `early by 100.060 ms` if it restarts before the next probe.
- **So can a clock that's set back more than a minute.** After 70 s back, a catch from before the jump
  that arrived 70 s late was paired with the current stroke, as `late by 99.965 ms`.
- **A clock's tick isn't part of the uncertainty.** With ticks of 10 ms and round trips of 1.5 ms, a
  rower who was in time was `late by 9.234 ms, uncertainty 1.551 ms` until the next probe found a
  fault. One try with ticks of 1 ms did no harm.
- **Above 60 strokes a minute, early can read as late.** At 75, a rower who was 350 ms early for a lost
  catch of the lead's was `late by 449.783 ms` in the stroke before.
- **A stranger can act as a sensor.** A hello, an echo and one catch for oar 8 from another address
  got the lead's stroke refused. Anyone can also push out every piece by starting 64 more.
