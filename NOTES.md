# Notes

## Open questions

None.

## Rules that must always hold

The owner accepts the cases under Limits in README.md as the only exceptions to 1, 2, 3, 7 and 14.

1. Nobody is called early or late because of clock error.
2. When the clocks are good enough to tell, the coach is told. When they aren't, the coach is told why.
3. My catch is never compared with a catch from another stroke, whatever frames are lost, repeated
   or reordered.
4. After my sensor restarts, its readings don't count until it has been synchronized again.
5. A catch that's sent twice counts once.
6. No datagram can crash the server, or make it grow without limit.
7. If a summary calls me early or late, I really was on average over my measured strokes, by the
   amount shown, give or take the uncertainty shown.
8. A summary and the reports on its strokes never disagree.
9. No repeated request moves a kept piece's start or stop.
10. `call` and `report`, given the same oar and number, speak of the same stroke.
11. Asking for a `call` changes nothing.
12. With a sound clock, the lead's crowded catches in one boot are refused, and its strokes there are
    counted in order, however slow the link.
13. A call tells the coach of every rower whom it left out.
14. Once my clock is known to have jumped, my recent catches get nobody blamed.

## Other rules

### Settled rules, and their limits

- A catch belongs to the stroke whose lead catch is certainly less than half a second from it, since
  we take it that nobody rows above 60 strokes a minute. A rower who's further off gets `no catch in
  this stroke`, even at a slow rate. Above 60, one who's far off can be paired with the wrong stroke
  if the lead's neighboring catches haven't arrived, or are across a restart or a fault on a slow link.
- A difference that equals its uncertainty is refused, since the blades may have gone in together.
- Anyone who can reach the port may act as a sensor or the coach. The server is meant for the boat's
  private network.
- A verdict is given at once, and doesn't wait for the next probe. So after a clock jumps, the coach
  can read a wrong verdict that's later withdrawn.
- A clock that's set back without a new boot shows some times twice, and its catches at those times
  are refused for a minute at most. If it went back by more than that, and no copy of an earlier
  catch arrives within that minute, the catch can still blame its rower.

### Pieces

- A piece holds the lead's catches whose estimated time is at or after its start, and before any
  stop. A rower's catch in one of those strokes counts even if it's outside the marks, and so does a
  lead's catch that crowds one.
- A piece may start before the server did, and may stop at the moment that it starts. Its age and
  length are shown rounded down to a millisecond.
- The 64 pieces that were created last are kept, whether they're running or stopped. A forgotten
  piece's name is free, so `start` then begins a new piece.
- A summary's average is the mean over the measured strokes, close ones included, rounded toward
  zero to a microsecond. Its uncertainty is the mean of theirs, rounded up, plus a microsecond if
  the average was rounded. It's refused if fewer than half the strokes were measured.
- A summary's last reason is from the last unmeasured stroke in the order that `report` counts them.
- Only the lead's history makes a piece too old. A stroke that has left another rower's history is
  unmeasured for that rower, as it is in `report`.

### Calls

- By rules 1 and 2, a rower is named first or last in when their catch is ahead of, or behind, each
  other rower's by more than those two catches' uncertainties added together. The lead's uncertainty
  isn't added when two other rowers are compared. Each line is decided by itself.
- A rower whom `report` refuses with `no catch in this stroke` or `sensor isn't synchronized` has no
  catch that counts, and is left out. So a name can change when a late catch arrives.
- A rower with several catches in the stroke, or only ones that may be from another stroke, is never
  named, but isn't left out. A line is refused if any of those catches could change its name.
- If any such catch, or a rower's only one, was withdrawn for a clock fault, both lines are refused,
  since it could have been at any time. If several oars' faults spoil a stroke, the lowest is named.
- The lead is named only if another rower's catch is certainly in the stroke.

### Sensors, reports and the server

- A catch is timed once, when it arrives, by whichever of its boot's probes leaves it least
  uncertain. An oar keeps its last 16 answered probes.
- A catch that's turned away as unsynchronized counts if it's sent again once that boot has answered
  a probe. Its age is then measured backward from the probe.
- A restart doesn't erase an oar's earlier catches. A late one from before the restart counts while
  one of that boot's probes is still kept.
- An echo is ignored if it's a repeat, if a later probe has been answered, or if 32 later ones have
  been sent.
- Probing stops ten seconds after a sensor's last echo, and starts again once it says hello and echoes.
- A catch that would certainly be later than its own arrival gets `retry … future`. If it's sent
  again once that time has come, it's acknowledged but refused in reports. An oar remembers its last
  4,096 such catches.
- A catch is *recent* if its probe is still kept, if it's newer than the oldest that is, or if it was
  first acknowledged since that one was sent. A *fault* is a probe that contradicts a kept one, or
  one that timed a recent catch that stands. It drops all of that boot's earlier probes, and its
  recent catches are refused from then on. Older catches stand, as do another boot's.
- A fault casts doubt from the sending of the oldest probe that it drops, or else of the oldest that's
  kept, to the arrival of the echo that showed it. A stroke overlaps that time if the lead's catch
  may be less than half a second from it. There, only a catch that stands and is certainly in the
  stroke spares the oar, so `clock moved` takes the place of any other reason.
- An oar keeps 4,096 such times. After that the oldest two are joined, along with the gap between.
- After a fault, a catch is acknowledged but refused in reports if that boot's clock could already
  have shown its reading, on either side of the jump. This reaches at most a minute past the faulting
  probe's reading, and is remembered for as long as any of that boot's probes is kept.
- Strokes are counted back through the lead's catches that have arrived, so a lost one isn't counted.
- A report's heading gives the stroke's estimated age, which can be below zero by up to the lead's
  uncertainty.
- A malformed `report`, `call`, `start`, `stop` or `summary` gets its usage line. Any other
  malformed datagram gets no reply, and nor does one that's oversized or isn't UTF-8.
- The server exits with 2 for a bad option, 1 if it can't use the socket, and 0 on SIGTERM.
