# Notes

## Open questions
- **Who drives the computer cars?** SPEC.md doesn't say. The server does, with a simple model that
  follows the car ahead and takes turns at junctions.
- **What are the tolerances, and what's "nearby" or "a collision course"?** SPEC.md gives no
  numbers, so those in README.md were chosen here. Nobody has tried them with a driver in a simulator.
- **Is the acknowledged prediction the only one that counts?** A simulator may hold a correction
  whose acknowledgment was lost. If that one drifts while the acknowledged one comes right again,
  SPEC.md's rule alone would leave the simulator wrong for good. So that's corrected too.
- **Should a car that was kept off the road for 256 unacknowledged verdicts come back by itself?** It
  comes back with its driver's next report, so a simulator that reports only changes may stay unseen.
- **Should a simulator that acknowledges heartbeats, but no cars, lose its session?** It keeps it, and
  rule 1 has it sent every car on every tick. With enough of them, the traffic slows for everyone.
- **Should a collision course use a computer car's real turn?** It uses the prediction, which takes the
  first lane at a fork. So a car that's about to turn toward a driver has the tightest limits only once
  it has turned.
- **Should a contact wait for late reports?** It's ruled at once. So if a driver's reports are lost, a
  crash can be ruled that they avoided, or one missed. Waiting would delay every verdict.
- **May computer cars lock up for good?** They enter a junction even if the lane beyond it is full. On a
  grid of 80 m blocks with a car for each 29 m, 95 of 100 had stopped for good within 17 minutes.
- **Should tokens under 16 bytes be refused?** They get a warning. But guesses from forged addresses can
  lock out a simulator that has one.

## Rules that must always hold
1. On any tick when the prediction that my simulator acknowledged is outside its tolerance, it's
   sent a correction.
2. When the server is silent about a car, my simulator shows it within tolerance, whichever
   datagrams were lost.
3. A car that behaves as predicted costs only heartbeats.
4. A nearby car is held to tighter limits than a distant one, and one that I'm about to hit to the
   tightest.
5. A late datagram never replaces newer state.
6. A contact gets one verdict, and both drivers get the same one.
7. Nobody else can move my car, or end my session.

## Other rules
- Every car is 4.5 m by 1.8 m, and points along its lane. The map is flat, so a bridge over another
  lane would count as a crossing.
- Computer cars are numbered from 0 in the order of their lanes. The drivers' cars follow, with their
  names from TOKENS in sorted order. So adding a name can change other drivers' numbers.
- Any address, public or private, gets 30 wrong guesses at a token under 16 bytes, and then one every
  2 s. Past 20,000 addresses, new ones share their limits. Longer tokens aren't limited, so guesses
  can't lock out a simulator that has one.
- A simulator that hasn't reported has no car. It's sent all of the traffic, at the far tolerance.
- Contacts are judged on the server's picture, in which a driver's last report is carried on. A report
  that arrives afterward doesn't overturn a verdict, and a car hits nothing on the way if a report
  makes it jump.
- Two cars are in the same contact until they've been apart for more than a second.
- A verdict names who was driving into whom, and not who's to blame. A motion has no sideways speed, so
  a sideswipe names neither.
- Verdicts go only to the drivers involved, and to the log. Those that aren't acknowledged are lost if
  the server stops.
- After a contact a computer car brakes hard, and drives on 5 s later. A driver's car goes on as its
  simulator reports.
- Computer cars never change lanes, always take the same turn at a given fork, and stay at a dead end.
  They look out only for cars on their own route or at the same junction, and not for a driver who is
  over 2.3 m from the center of the lane that was reported.
- If the server falls up to a second behind, it runs ticks back to back, with the reports that were
  sent for them. After a longer stall, the traffic goes on from where it was.
