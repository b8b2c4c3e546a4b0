# Notes

## Open questions

- **What makes two catches the same stroke?** Sensors share no stroke count, and their own counts
  would slip at each missed catch or restart. So a catch belongs to the stroke whose lead catch is
  nearest in time. Lost frames can hide that catch, so we take it that nobody rows above 60 strokes
  a minute, and pair only catches that are certainly less than half a second apart. A rower who's
  further off than that gets `no catch in this stroke`, even at a slow rate. Above 60, a rower who's
  far off can be paired with the wrong stroke if the lead's neighboring catches haven't arrived. The
  coach could instead give the highest rate as an option.
- **What if the uncertainty equals the difference?** SPEC.md refuses when it's greater. At a tie the
  blades may have gone in together, so we refuse that too.
- **May anyone on the network act as a sensor or the coach?** SPEC.md has no sign-in, so yes. The
  server is meant for the boat's private network.
- **Should a verdict wait for the next probe?** It's given at once, since SPEC.md takes the drift rate
  on trust. So after a clock jumps, the coach can read a wrong verdict that's later withdrawn. Waiting
  would delay every report by up to a second, or longer if probes are lost.
- **How long should a sensor be doubted after its clock is set back without a new boot?** It then
  shows some times twice, and a late catch from before the jump looks like one from after it.
  Refusing all of those times could shut a sensor out for hours, so we refuse them for a minute at
  most. If the clock went back by more than that, and no copy of an earlier catch arrives within
  that minute, the catch can still blame its rower.

## Rules that must always hold

1. Nobody is called early or late because of clock error.
2. When the clocks are good enough to tell, the coach is told. When they aren't, the coach is told why.
3. My catch is never compared with a catch from another stroke, whatever frames are lost, repeated
   or reordered.
4. After my sensor restarts, its readings don't count until it has been synchronized again.
5. A catch that's sent twice counts once.
6. No datagram can crash the server, or make it grow without limit.

## Other rules

- A catch is timed once, when it arrives, by whichever of its boot's probes leaves it least
  uncertain. An oar keeps its last 16 answered probes.
- A catch that's turned away as unsynchronized counts if it's sent again once that boot has answered
  a probe. Its age is then measured backward from the probe.
- A restart doesn't erase an oar's earlier catches. A late one from before the restart counts while
  one of that boot's probes is still kept.
- An echo is ignored if it's a repeat, if a later probe has been answered, or if 32 later ones have
  been sent.
- Probing stops ten seconds after a sensor's last echo, and starts again once it says hello and echoes.
- A catch that would certainly be later than its own arrival gets `retry … future`. If it's sent
  again once that time has come, it's acknowledged but refused in reports. An oar remembers its last
  4,096 such catches.
- A catch is *recent* if its probe is still kept, or it's newer than the oldest that is. A *fault* is
  a probe that contradicts a kept one, or one that timed a recent catch that stands. It drops all of
  that boot's earlier probes, and its recent catches are refused from then on. Older catches stand,
  as do another boot's.
- After a fault, a catch is acknowledged but refused in reports if that boot's clock could already
  have shown its reading, on either side of the jump. This reaches at most a minute past the faulting
  probe's reading, and is remembered for as long as any of that boot's probes is kept.
- Strokes are counted back through the lead's catches that have arrived, so a lost one isn't counted.
- A report's heading gives the stroke's estimated age, which can be below zero by up to the lead's
  uncertainty.
- A malformed `report` gets a usage line. Any other malformed or oversized datagram gets no reply.
- The server exits with 2 for a bad option, 1 if it can't use the socket, and 0 on SIGTERM.
