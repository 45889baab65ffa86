# Notes

## Rules that must always hold
1. On any tick when the prediction that my simulator acknowledged is outside its tolerance, it's
   sent a correction.
2. When the server is silent about a car, my simulator shows it within tolerance, whichever
   datagrams were lost.
3. A car that behaves as predicted costs only heartbeats.
4. A nearby car is held to tighter limits than a distant one, and one that I'm about to hit to the
   tightest.
5. A late datagram never replaces newer state.
6. A contact gets one verdict, and both drivers get the same one.
7. Nobody else can move my car, or end my session.
8. A computer car that's first in line at a junction, and has room, gets its turn, unless a driver is
   in the way.
9. Computer cars that take turns at a junction never hit each other there.
10. A computer car starts a lane change only into a safe gap, and never slides into another car.
11. Computer cars never hit each other, or lock up, because of a lane change.
12. Rules 1 to 9 also hold during a lane change.
13. A waiting car isn't left standing while computer cars that could let it in go by.
14. Until a car is waiting, letting in changes nothing about how the traffic moves.
15. On any road that's accepted, computer cars that keep to lanes side by side never touch each other.
16. A computer car that has room to stop never drives into a standing driver who is partly in its junction, or
    reported a lane on or beside its route.
17. With no drivers, looking out for them changes nothing about how the traffic moves.

## Other rules
- The server drives the computer cars, and the tolerances are those in README.md.
- A correction that may have arrived, but isn't acknowledged, is corrected too if it drifts.
- A simulator that acknowledges heartbeats, but no cars, keeps its session, and is sent every car on
  every tick.
- A collision course uses the prediction, and not a computer car's real turn. So a car that's about to
  turn toward a driver has the tightest limits only once it has turned.
- Every car is 4.5 m by 1.8 m, and points along its lane. The map is flat, so a bridge over another
  lane would count as a crossing.
- A road is also refused if cars in lanes side by side would clear each other by under about 2 cm, or if such
  lanes loop round and cross each other. The error names the two lanes that the cars would be in.
- Computer cars are numbered from 0 in the order of their lanes. The drivers' cars follow, with their
  names from TOKENS in sorted order. So adding a name can change other drivers' numbers.
- A hello with a wrong token gets refusal 1, however often it's sent and whatever its bytes.
- A simulator that hasn't reported has no car. It's sent all of the traffic, at the far tolerance.
- Contacts are judged on the server's picture, in which a driver's last report is carried on. A verdict
  doesn't wait for late reports, and none overturns it. A car hits nothing on the way if a report makes
  it jump.
- Between two ticks, a car that's going forward with offset 0 hits nothing by cutting a corner of its lane.
- A car that was kept off the road for its verdicts comes back with its driver's next report.
- Two cars are in the same contact until they've been apart for more than a second.
- A verdict names who was driving into whom, and not who's to blame. A motion has no sideways speed, so
  a sideswipe names neither.
- Verdicts go only to the drivers involved, and to the log. Those that aren't acknowledged are lost if
  the server stops.
- After a contact a computer car brakes hard, and drives on 5 s later, unless it's still touching a standing
  driver whose center is ahead of its own. A driver's car goes on as its simulator reports.
- Computer cars stay at a dead end, unless they can change lanes. Each has a usual turn at every fork. They
  look out only for cars on their own route, at the same junction, in a lane that they'd change into, or
  waiting to be let in, and for standing drivers.
- A driver is in the lane that was reported if its center line is within 2.3 m of the car's center. On lanes
  side by side, a driver is in every one that's so near. That goes for junctions' rules too.
- A driver can be in only the reported lane and those that `left` joins to it, whatever the offset.
- A driver counts as standing at under 3 m/s.
- A computer car stops for any standing driver whom it would touch, whatever lane that driver reported.
- A standing driver is in a computer car's way if, by keeping to its route, it would come within about 2 cm on
  the map. The car sees that from 300 m, in a junction too, and stops 2 m short of touching.
- One who is in its way from outside its lane counts as a car that stands there: for room beyond a junction, for
  holding it up, and for the safe gap ahead in a lane that it would change into.
- One who is in its lane is followed as any car is. If another car hides that driver, it brakes at 9 m/s² at its
  last chance to stop.
- A computer car enters a junction only if it has room: it could stop wholly clear of it, behind the cars
  that are in the lane beyond or on their way into it. Drivers' cars count, and an empty lane always has
  room. Otherwise it waits short of the junction, and holds up only the cars behind it.
- Room is 6.5 m for each car. One that's moving is expected to close up to the queue, unless it's a driver
  who is beyond the junction and under 3 m/s. A car that stands in the junction leaves no room behind it.
- A computer car stops 2 m short of a car or a line, but goes closer if that gets it out of a junction.
- Once a computer car has stood at a junction for 10 s with no room for its usual turn, it takes the first
  turn in its lane's `next` that has room. If the usual one gets room before it moves off, it takes that,
  and the 10 s start again.
- Junctions with no lane between them are crossed in one go. A way through that stops dead inside the
  junction, or takes some 200 lanes, never has room.
- Computer cars that have stopped at a junction, and have room, go in the order in which they stopped, and
  a tie goes to the lower number. Those that haven't stopped come next, nearest first. One goes out of
  turn only if it can no longer stop, which means at 9 m/s². So it may stop sharply for one that waited.
- A computer car has the junction until its tail is out. Only cars that are behind it, and going the same
  way, may follow it in.
- A car has stopped at a junction once it stands, at under 0.1 m/s, with its center within 6.75 m of it.
- A computer car gives way to a driver who is nearer to the junction, or in it, on another of its lanes.
- A driver is coming up to every junction that's within 300 m by any turns, and is as near to it as the shortest
  way there. A driver has turned off once the car's center is in a lane that doesn't lead there.
- A driver is in a junction until the tail is out, 2.25 m along the next lane. A car that's bound for that lane
  may follow, if it has room.
- A computer car is held up if the nearest car ahead is within 150 m, center to center, and at least 2 m/s
  slower than it would like to go in that lane. A dead end counts as a standing car, centered on the end.
- If it's held up, it wants a neighboring lane where it wouldn't be, or where what holds it up is at least
  2 m/s faster. It tries left, and then right. If it isn't, it wants the lane on its right, unless it would
  be held up there. It never wants a lane with no `next`, unless its own has none.
- It starts as soon as it wants to and the gap is safe, to the car ahead in the new lane and from the one
  behind. Bumper to bumper, that's 2 m, plus 1 s at the follower's speed, plus what a faster follower would
  close while braking at 2 m/s² to the other's speed. It looks 300 m each way, across joints. Drivers count,
  and so do cars that are changing into that lane. Of two that want one gap on a tick, the lower number gets it.
- On lanes side by side, a driver doesn't hide a computer car. One that follows a driver also follows the
  next computer car. And none changes into a gap where it and the computer car beyond a driver couldn't stop
  2 m apart, at 9 m/s².
- If lanes fork or merge between a gap and the nearest car behind it, the gap has to be safe from every car
  within 300 m that could come that way.
- It slides sideways at 1 m/s, even from a stand, as an offset in its old lane, and ends in the new one with
  offset 0. Until then it counts in both lanes, and follows the cars ahead in both.
- The slide pauses while a car is alongside in the new lane, which is with 0.5 m or less between their
  bumpers, and during the halt after a contact. It pauses too if the rest of it would come within 0.25 m of a
  driver in any lane. None starts when it would be paused.
- If its offset would swing it into a standing driver at a corner, it brakes at 9 m/s², at the last moment. If
  that wouldn't be enough, the slide pauses too.
- Where lanes are over 4.6 m apart, a driver can be between them and in neither. To a car that's changing into
  either, that driver counts for the safe gap, and is followed.
- Within 7 m of a sharp corner, a car that's changing lanes counts as longer at each end, by as much as the
  two lanes differ in length there, less 1 m. It doesn't start until it has that room in its own lane too.
- A change may cross a joint where both lanes go on side by side, by the car's usual turns. It must be over
  before any other, and doesn't start if it couldn't be. If its slide pauses, the car stops short of that
  joint, and doesn't queue for a junction there.
- "Couldn't be over" means at the car's present speed, with room left to stop at 9 m/s². A car doesn't brake
  so as to fit a change in.
- None starts with the car's center within 30 m of a junction, before or after it, or within 5 s of the end
  of that car's last.
- A computer car is waiting if it has stood, at under 0.1 m/s, for at least 10 s on end, wants a neighboring
  lane, and hasn't started its change. If it wants both, it's waiting for the left one.
- Nobody stops for a car that may not pull out, however large the gap was: near a junction, with its
  bumper over a joint where the lanes part, or with no room in its own lane at a sharp corner. If that only
  rules out the left lane, it's let into the right one.
- One computer car in that lane lets it in. That's the nearest behind it, within 300 m center to center and
  across joints, that could stop 5 m short of its rear bumper by braking at 3 m/s². Nearer ones go by. It's
  decided on every tick, so a nearer car that becomes able to stop takes over.
- Only a car whose route passes the waiting one counts. Where lanes merge, the nearest car on each way in lets
  it in. A car that's changing lanes counts in both, so it hands over to the next once its change is over.
- That car slows so as to stop there, and brakes no harder than 3 m/s² to do so. At a sharp corner, the 5 m are
  beyond the extra length that either car counts as having. It stays until the other has started its change, or
  is no longer waiting, even if a driver is what keeps that from starting. It may be letting in several at once.
- A driver is never slowed to let a car in, and nobody stops to let a driver in.
- If the server falls up to a second behind, it runs ticks back to back, with the reports that were
  sent for them. After a longer stall, the traffic goes on from where it was.
