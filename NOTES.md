# Notes

## Open questions

- **What makes two catches the same stroke?** Sensors share no stroke count, and their own counts
  would slip at each missed catch or restart. So a catch belongs to the stroke whose lead catch is
  nearest in time. Lost frames can hide that catch, so we take it that nobody rows above 60 strokes
  a minute, and pair only catches that are certainly less than half a second apart.
- **What if the uncertainty equals the difference?** SPEC.md refuses when it's greater. At a tie the
  blades may have gone in together, so we refuse that too.
- **May anyone on the network act as a sensor or the coach?** SPEC.md has no sign-in, so yes. The
  server is meant for the boat's private network.

## Rules that must always hold

1. Nobody is called early or late because of clock error.
2. When the clocks are good enough to tell, the coach is told. When they aren't, the coach is told why.
3. My catch is never compared with a catch from another stroke, whatever frames are lost, repeated
   or reordered.
4. After my sensor restarts, its readings don't count until it has been synchronized again.
5. A catch that's sent twice counts once.
6. No datagram can crash the server, or make it grow without limit.
