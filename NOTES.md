# Notes

## Open questions
- **Who drives the computer cars?** SPEC.md doesn't say. The server does, with a simple model that
  follows the car ahead and takes turns at junctions.
- **What are the tolerances, and what's "nearby" or "a collision course"?** SPEC.md gives no
  numbers, so they were chosen here, and nobody has tried them with a driver in a simulator.
- **Is the acknowledged prediction the only one that counts?** A simulator may hold a correction
  whose acknowledgment was lost. If that one drifts while the acknowledged one comes right again,
  SPEC.md's rule alone would leave the simulator wrong for good. So that's corrected too.

## Rules that must always hold
1. On any tick when the prediction that my simulator acknowledged is outside its tolerance, it's
   sent a correction.
2. When the server is silent about a car, my simulator shows it within tolerance, whichever
   datagrams were lost.
3. A car that behaves as predicted costs only heartbeats.
4. A nearby car is held to tighter limits than a distant one, and one that I'm about to hit to the
   tightest.
5. A late datagram never replaces newer state.
6. A contact gets one verdict, and both drivers get the same one.
7. Nobody else can move my car, or end my session.
