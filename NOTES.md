# Notes

## Open questions

None.

## Rules that must always hold

The owner accepts the cases under Limits in README.md as the only exceptions to 1, 2 and 3.

1. Nobody is called early or late because of clock error. So once my clock is known to have jumped,
   my recent catches get nobody blamed. And if a summary calls me early or late, I really was on
   average over my measured strokes, by the amount shown, give or take the uncertainty shown.
2. When the clocks are good enough to tell, the coach is told. When they aren't, the coach is told why.
3. My catch is never compared with a catch from another stroke, whatever frames are lost, repeated
   or reordered.
4. With a sound clock, the lead's crowded catches in one boot are refused, and its strokes there are
   counted in order, however slow the link.
5. After my sensor restarts, its readings don't count until it has been synchronized again.
6. A catch that's sent twice counts once, and no repeated request moves a kept piece's start or stop.
7. Calls and summaries follow the reports. `call` and `report`, given the same oar and number, speak
   of the same stroke, and a summary never disagrees with the reports on its strokes.
8. A call tells the coach of every rower whom it left out, and asking for one changes nothing.
9. No datagram can crash the server, or make it grow without limit.

## Other rules

### Probes and catches

- An echo is ignored if it's a repeat, if a later probe has been answered, or if 32 later ones have
  been sent.
- Probing stops ten seconds after a sensor's last echo, and starts again once it says hello and echoes.
- An oar keeps its last 16 answered probes. A catch is timed when it arrives, by whichever of those
  from its boot leaves it least uncertain, even if that probe came after the catch. So a catch that's
  turned away as unsynchronized counts if it's sent again once its boot has answered a probe.
- A restart doesn't erase an oar's earlier catches. A late one from before the restart counts while
  one of that boot's probes is still kept.
- A catch that would certainly be later than its own arrival gets `retry … future`. If it's sent
  again once that time has come, it's acknowledged but withdrawn. An oar remembers its last 4,096
  such catches.

### Faults

- A catch is *recent* if its probe is still kept, if it's newer than the oldest that is, or if it was
  first acknowledged since that one was sent.
- An echo is a fault if it contradicts a kept probe, or one that timed a recent catch that stands.
- A fault's doubt runs from the sending of the oldest probe that it drops, or else of the oldest
  that's kept, to the arrival of its echo. A stroke overlaps that time if the lead's catch may be less
  than half a second from it. There, only a catch that stands and is certainly in the stroke spares
  the oar, so `clock moved` takes the place of any other reason.
- An oar keeps 4,096 such times. After that the oldest two are joined, along with the gap between.
- After a fault, a catch is acknowledged but withdrawn if that boot's clock could already have shown
  its reading, on either side of the jump. This reaches at most a minute past the faulting echo's
  reading, and is remembered for as long as any of that boot's probes is kept.

### Reports and calls

- A heading's age can be below zero, by up to the lead's uncertainty.
- An oar has a line in a report once it has sent a hello or a catch. A stray echo doesn't get it one.
- A rower with several catches in the stroke, or only ones that may be from another stroke, is never
  named in a call, but isn't left out.
- If several oars' faults spoil a stroke, a call's reason gives the lowest.

### Pieces and summaries

- A piece holds the lead's catches whose estimated time is at or after its start, and before any
  stop. A rower's catch in one of those strokes counts even if it's outside the marks, and so does a
  lead's catch that crowds one.
- A piece may start before the server did, and may stop at the moment that it starts. Its age and
  length are shown rounded down to a millisecond.
- A running piece is forgotten just as a stopped one is. A forgotten piece's name is free, so `start`
  then begins a new piece.
- A summary's average is the mean, rounded toward zero to a microsecond. Its uncertainty is the mean
  of the measured strokes' uncertainties, rounded up, plus a microsecond if the average was rounded.
- A summary's last reason is from the last unmeasured stroke in the order that `report` counts them.
- A stroke that has left a rower's history is unmeasured for that rower, as it is in `report`. Only
  the lead's history makes a piece too old.

### The server

- A malformed `report`, `call`, `start`, `stop` or `summary` gets its usage line. Any other
  malformed datagram gets no reply, and nor does one that's oversized or isn't UTF-8.
- The server exits with 2 for a bad option, 1 if it can't use the socket, and 0 on SIGTERM.
