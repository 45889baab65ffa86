# Notes

There are no open questions.

## Rules that must always hold
1. On any tick when the prediction that my simulator acknowledged is outside its tolerance, it's
   sent a correction.
2. When the server is silent about a car, my simulator shows it within tolerance, whichever
   datagrams were lost.
3. A car that behaves as predicted costs only heartbeats.
4. A nearby car is held to tighter limits than a distant one, and one that I'm about to hit to the
   tightest.
5. A late datagram never replaces newer state.
6. A contact gets one verdict, and both drivers get the same one.
7. Nobody else can move my car, or end my session.
8. A computer car that's first in line at a junction, and has room, gets its turn, unless a driver is
   in the way.
9. On any road that's accepted, computer cars never hit each other as they take turns at a junction,
   keep to lanes side by side, or change lanes.
10. A computer car starts a lane change only into a safe gap, never slides into another car, and never
    locks up the traffic by changing lanes.
11. A waiting car isn't left standing while computer cars that could let it in go by.
12. A computer car that has room to stop never drives into a standing driver, whatever lane that driver
    reported.

## Other rules
These are the ones that SPEC.md and README.md don't give.

### Sessions and corrections
- Computer cars are numbered from 0 in the order of their lanes. The drivers' cars follow, with their
  names from TOKENS in sorted order. So adding a name can change other drivers' numbers.
- A hello with a wrong token gets refusal 1, however often it's sent and whatever its bytes.
- A simulator that hasn't reported has no car. It's sent all of the traffic, at the far tolerance.
- A simulator that acknowledges heartbeats, but no cars, keeps its session, and is sent every car on
  every tick.
- If the server falls up to a second behind, it runs ticks back to back, with the reports that were
  sent for them. After a longer stall, the traffic goes on from where it was.

### Contacts
- Every car is 4.5 m by 1.8 m, and points along its lane.
- Contacts are judged on the server's picture. A verdict doesn't wait for late reports, and none overturns it.
- A car hits nothing on the way if a report makes it jump. Nor does one that's going forward with offset 0 hit
  anything by cutting a corner of its lane between two ticks.
- Two cars are in the same contact until they've been apart for more than a second.
- A verdict names who was driving into whom, and not who's to blame. A motion has no sideways speed, so
  a sideswipe names neither.
- A car that was kept off the road for its verdicts comes back with its driver's next report.
- After a contact a computer car brakes hard, and drives on 5 s later, unless it's still touching a standing
  driver whose center is ahead of its own. A driver's car goes on as its simulator reports.

### What a computer car sees
- It looks out only for cars on its own route, at the same junction, in a lane that it would change into, or
  waiting to be let in, and for standing drivers. It sees 300 m, center to center and across joints.
- It stops 2 m short of a car or a line, but goes closer if that gets it out of a junction. It stands once it's
  under 0.1 m/s.
- A driver is in each lane whose center line is within 2.3 m of the car's center, out of the one that was reported
  and those that `left` joins to it. That goes for junctions' rules too.
- Where lanes are over 4.6 m apart, a driver can be between them and in neither. To a car that's changing into
  either, that driver counts for the safe gap, and is followed.
- On lanes side by side, a driver doesn't hide a computer car. One that follows a driver also follows the
  next computer car. And none changes into a gap where it and the computer car beyond a driver couldn't stop
  2 m apart, at 9 m/s².

### Standing drivers
- A driver counts as standing at under 3 m/s.
- A computer car stops for any standing driver whom it would touch, even one who reported an oncoming lane or a
  bridge. That's if it would come within about 2 cm on the map, by keeping to its route. It stops 2 m short of
  touching, in a junction too.
- One who is in its way from outside its lane counts as a car that stands there: for room beyond a junction, for
  holding it up, and for the safe gap ahead in a lane that it would change into.
- One who is in its lane is followed as any car is. If another car hides that driver, it brakes at 9 m/s² at its
  last chance to stop.
- If its offset in a lane change would take it into one at a corner, it brakes at 9 m/s², at the last moment. If
  that wouldn't be enough, the slide pauses too.

### Room beyond a junction
- A computer car has room if it could stop wholly clear of the junction, behind the cars that are in the lane
  beyond or on their way into it. Drivers' cars count, and an empty lane always has room. With no room it waits
  short of the junction, and holds up only the cars behind it.
- Room is 6.5 m for each car. One that's moving is expected to close up to the queue, unless it's a driver
  who is beyond the junction and under 3 m/s. A car that stands in the junction leaves no room behind it.
- Once a computer car has stood at a junction for 10 s with no room for its usual turn, it takes the first
  turn in its lane's `next` that has room. If the usual one gets room before it moves off, it takes that,
  and the 10 s start again.
- Junctions with no lane between them are crossed in one go. A way through that stops dead inside the
  junction, or takes some 200 lanes, never has room.

### Taking turns, and giving way
- A car has stopped at a junction once it stands with its center within 6.75 m of it.
- Computer cars that have stopped at a junction, and have room, go in the order in which they stopped, and
  a tie goes to the lower number. Those that haven't stopped come next, nearest first. One goes out of
  turn only if it can no longer stop, which means at 9 m/s². So it may stop sharply for one that waited.
- A car is in a junction until its tail is out, 2.25 m along the next lane. Only cars that are behind a computer
  car, and going the same way, may follow it in. If only a driver's tail is in it, a car that's bound for that
  driver's lane may follow, if it has room.
- A computer car gives way to a driver who is nearer to the junction, or in it, on another of its lanes.
- A driver is coming up to every junction that's within 300 m by any turns, and is as near to it as the shortest
  way there. A driver has turned off once the car's center is in a lane that doesn't lead there.

### Starting a lane change
- A computer car is held up if the nearest car ahead is within 150 m, center to center, and at least 2 m/s
  slower than it would like to go in that lane. A dead end counts as a standing car, centered on the end.
- If it's held up, it wants a neighboring lane where it wouldn't be, or where what holds it up is at least
  2 m/s faster. It tries left, and then right. If it isn't, it wants the lane on its right, unless it would
  be held up there. It never wants a lane with no `next`, unless its own has none.
- It starts as soon as it wants to and the gap is safe, to the car ahead in the new lane and from the one
  behind. Bumper to bumper, that's 2 m, plus 1 s at the follower's speed, plus what a faster follower would
  close while braking at 2 m/s² to the other's speed. Drivers count, and so do cars that are changing into that
  lane. Of two that want one gap on a tick, the lower number gets it.
- If lanes fork or merge between a gap and the nearest car behind it, the gap has to be safe from every car
  in sight that could come that way.
- None starts with the car's center within 30 m of a junction, before or after it, or within 5 s of the end
  of that car's last, or when its slide would be paused.
- A change may cross a joint where both lanes go on side by side, by the car's usual turns. It must be over
  before any other. It doesn't start unless it would be at the car's present speed, with room left to stop at
  9 m/s². A car doesn't brake so as to fit a change in.
- Within 7 m of a sharp corner, a car that's changing lanes counts as longer at each end, by as much as the
  two lanes differ in length there, less 1 m. It doesn't start until it has that room in its own lane too.

### During a lane change
- The car slides sideways at 1 m/s, even from a stand, as an offset in its old lane, and ends in the new one with
  offset 0. Until then it counts in both lanes, and follows the cars ahead in both.
- The slide pauses while a car is alongside in the new lane, which is with 0.5 m or less between their
  bumpers, and during the halt after a contact. It pauses too if the rest of it would come within 0.25 m of a
  driver in any lane.
- While it's paused, the car stops short of a joint that the change can't cross, and doesn't queue for a junction
  there.

### Letting a car in
- A computer car is waiting if it has stood for at least 10 s on end, wants a neighboring lane, and hasn't started
  its change. If it wants both, it's waiting for the left one.
- Nobody stops for a car that may not pull out, however large the gap was. If that only rules out the left lane,
  it's let into the right one.
- One computer car in that lane lets it in. That's the nearest in sight behind it that could stop 5 m short of its
  rear bumper by braking at 3 m/s². Nearer ones go by. It's decided on every tick, so a nearer car that becomes
  able to stop takes over.
- Only a car whose route passes the waiting one counts. Where lanes merge, the nearest car on each way in lets
  it in. A car that's changing lanes counts in both, so it hands over to the next once its change is over.
- That car slows so as to stop there, and brakes no harder than 3 m/s² to do so. At a sharp corner, the 5 m are
  beyond the extra length that either car counts as having. It stays until the other has started its change, or
  is no longer waiting. It may be letting in several at once.
